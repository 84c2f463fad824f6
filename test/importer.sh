#!/bin/sh
# Adds the package to a new program, as README.md says to, and checks what that program gets.
set -eu

package=$PWD
folder=$(mktemp -d)
trap 'rm -rf "$folder"' EXIT
stet new "$folder/app" tool empty
cd "$folder/app"
stet add "$package" local/finitefield

test -f deps/local.finitefield/src/field_laws.stet
