#!/bin/sh
# Runs each example in README.md as a program that imports the package, and checks that it prints
# what the comments after its `Console.print` calls say.
set -e
. test/scratch_app.sh

# People copy these examples, so each page has to read a delta strictly, and never in another way.
reads_a_delta='json\.[a-z_]+<(Map|Plain)?Delta<'
for page in README.md demo/main.stet; do
  readers=$(grep -Eo "$reads_a_delta" $page | cut -d '<' -f 1 | sort -u)
  if [ "$readers" != json.decode_strict ]; then
    echo "$page has to read deltas by json.decode_strict alone, and has: $readers" >&2
    exit 1
  fi
done

awk -v work="$work" '
  /^```stet$/ { file = work "/example-" ++count; next }
  /^```/ { file = "" }
  file { print > file }
' README.md

enter_scratch_app
for example in "$work"/example-*; do
  cp "$example" src/main.stet
  stet run src/main.stet > "$work/printed"
  sed -n 's|.*Console\.print.*  // ||p' "$example" | diff - "$work/printed"
done
