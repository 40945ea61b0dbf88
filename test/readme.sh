#!/bin/sh
# Runs each example in README.md as a program that imports the package, and checks that it prints
# what the comments after its `Console.print` calls say.
set -e

package=$PWD
work=$(mktemp -d)
trap 'rm -rf "$work"' EXIT

# People copy these examples, so they have to read a delta by the call that the tests vouch for.
readers() { grep -Eho 'json\.[a-z_]+<(Map|Plain)?Delta<' "$@" | cut -d '<' -f 1 | sort -u; }
readers tests/older_app.tests > "$work/tested"
for page in README.md demo/main.stet; do readers $page | diff "$work/tested" -; done

awk -v work="$work" '
  /^```stet$/ { file = work "/example-" ++count; next }
  /^```/ { file = "" }
  file { print > file }
' README.md

stet new "$work/app" tool empty > /dev/null
cd "$work/app"
stet add "$package" you/replicated > /dev/null
for example in "$work"/example-*; do
  cp "$example" src/main.stet
  stet run src/main.stet > "$work/printed"
  sed -n 's|.*Console\.print.*  // ||p' "$example" | diff - "$work/printed"
done
