#!/bin/sh
# Runs each example in README.md as a program that imports the package, and checks that it prints
# what the comments after its `Console.print` calls say.
set -e

package=$PWD
work=$(mktemp -d)
trap 'rm -rf "$work"' EXIT

awk -v work="$work" '
  /^```stet$/ { file = work "/example-" ++count; next }
  /^```/ { file = "" }
  file { print > file }
' README.md

stet new "$work/app" tool empty > /dev/null
cd "$work/app"
stet add "$package" you/replicated > /dev/null
for example in "$work"/example-*; do
  cp "$example" src/main.stet
  stet run src/main.stet > "$work/printed"
  sed -n 's|.*Console\.print.*  // ||p' "$example" | diff - "$work/printed"
done
