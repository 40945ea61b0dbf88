#!/bin/sh
# Runs each example in README.md as a program that imports the package, and checks that it prints
# what the comments after its `Console.print` calls say.
set -e
. test/scratch_app.sh

# People copy these examples, so each page has to read its JSON strictly, unless that's a summary.
a_read='json\.[a-z_]+<[A-Za-z]+'  # As in json.decode<Summary.
for page in README.md demo/main.stet; do
  readers=$(grep -Eo "$a_read" $page | grep -v '<Summary$' | cut -d '<' -f 1 | sort -u)
  if [ "$readers" != json.decode_strict ]; then
    echo "$page has to read deltas and saves by json.decode_strict alone, and has: $readers" >&2
    exit 1
  fi
done

awk -v work="$work" '
  /^```stet$/ { file = work "/example-" ++count; next }
  /^```/ { file = "" }
  file { print > file }
' README.md

enter_scratch_app
for example in "$work"/example-*; do
  cp "$example" src/main.stet
  stet needs --fix > /dev/null  # An example may use a file.
  stet run src/main.stet > "$work/printed"
  sed -n 's|.*Console\.print.*  // ||p' "$example" | diff - "$work/printed"
done
