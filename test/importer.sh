#!/bin/sh
# Checks that a program which imports the package can prove claims of its own. That proves the
# package's claims over again, at the program's types, so proving the package alone doesn't show it.
# To stay quick, this only adds to a map and goes back, which also relies on most of what a set does.
# slow/importer.sh tries every call.
set -e

package=$PWD
work=$(mktemp -d)
trap 'rm -rf "$work"' EXIT

# A proof that's left over from an earlier run would hide one that has become hard to find.
export STET_CACHE="$work/cache"

stet new "$work/app" tool empty > /dev/null
cd "$work/app"
stet add "$package" you/replicated > /dev/null
cat > src/main.stet <<END
import you/replicated { NestedMap }

pub fn enroll_and_undo(edit groups: NestedMap<Text, Int>, path: List<Text>, member: Int) -> Bool {
  claim if succeeds { result and groups.has(path, member) == (old groups).has(path, member) }

  save = groups.snapshot()
  _ = groups.add(path, member)
  was_enrolled = groups.has(path, member)
  _ = groups.go_back_to(save)
  was_enrolled
}

fn main() {}
END

# Without --thorough, so that this fails before an importer's release would.
stet prove --time-limit none
