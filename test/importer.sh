#!/bin/sh
# Checks that a program which imports the package can prove a claim of its own. That proves the
# package's claims over again, at the program's types, so proving the package alone doesn't show it.
set -e

package=$PWD
work=$(mktemp -d)
trap 'rm -rf "$work"' EXIT

# A proof that's left over from an earlier run would hide one that has become hard to find.
export STET_CACHE="$work/cache"

stet new "$work/app" tool empty > /dev/null
cd "$work/app"
stet add "$package" you/replicated > /dev/null
cat > src/main.stet <<END
import you/replicated { NestedMap }

pub fn enroll(edit groups: NestedMap<Text, Int>, path: List<Text>, member: Int) {
  claim if succeeds { groups.has(path, member) }

  _ = groups.add(path, member)
}

fn main() {}
END

stet prove --thorough
