#!/bin/sh
# Follows README.md from an empty folder, and checks that each example prints what's shown below it.
set -eu

package=$PWD
folder=$(mktemp -d)
trap 'rm -rf "$folder"' EXIT
cd "$folder"

# Each block goes in a file that's named for its language, such as 1.sh, 1.stet or 1.text.
awk '
  /^```./ { kind = substr($0, 4); file = ++count[kind] "." kind; next }
  /^```/ { file = "" }
  file != "" { print > file }
' "$package/README.md"

mkdir program
cd program
sed 's|PATH/TO/usage|"$1"|' ../1.sh | sh -es "$package"
for example in ../*.stet; do
  cp "$example" src/main.stet
  stet run > ../printed
  diff "${example%.stet}.text" ../printed
done
