#!/bin/sh
# Runs each example in README.md, which has to print what the comments on its print lines say.
set -eu

package=$PWD
folder=$(mktemp -d)
trap 'rm -rf "$folder"' EXIT
cd "$folder"
awk '/^```$/ { file = "" } file { print > file } /^```stet$/ { file = "example" ++count }' \
  "$package/README.md"
stet new reader tool empty
cd reader
stet add "$package" markup/plaintext

for example in ../example*; do
  cp "$example" src/main.stet
  stet run src/main.stet > printed
  sed -n 's|.*Console.print.*  // ||p' "$example" | diff - printed
done
