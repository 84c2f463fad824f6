#!/bin/sh
# Adds the package to a new program, as README.md says to, and checks what that program gets.
set -eu

package=$PWD
folder=$(mktemp -d)
trap 'rm -rf "$folder"' EXIT
stet new "$folder/app" tool empty
cd "$folder/app"
stet add "$package" local/finitefield

# A file that nothing imports isn't copied, and `stet prove deps` would pass without its claims.
for file in $(cd "$package" && ls src/*.stet src/*/*.stet); do
  test -f "deps/local.finitefield/$file" || { echo "an importer doesn't get $file"; exit 1; }
done

# Each of README.md's examples prints what the comments on its `Console.print` lines say.
count=$(grep -c '^```stet' "$package/README.md")
for example in $(seq "$count"); do
  awk -v wanted="$example" '/^```/ { inside = /stet/ && ++seen == wanted; next } inside' \
    "$package/README.md" > src/main.stet
  sed -n 's|.*Console\.print.*  // ||p' src/main.stet > "$folder/expected"
  test -s "$folder/expected"
  stet run > "$folder/printed"
  diff "$folder/expected" "$folder/printed"
done
