#!/bin/sh
# Adds the package to a new program, as README.md says to, and checks what that program gets.
set -eu

package=$PWD
folder=$(mktemp -d)
trap 'rm -rf "$folder"' EXIT
stet new "$folder/app" tool empty
cd "$folder/app"
stet add "$package" local/finitefield

# A file that nothing imports isn't copied, and `stet prove deps` would pass without its claims.
for file in $(cd "$package" && ls src/*.stet src/*/*.stet); do
  test -f "deps/local.finitefield/$file" || { echo "an importer doesn't get $file"; exit 1; }
done
