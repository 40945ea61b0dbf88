#!/bin/sh
# Checks that a program which imports the package can prove claims of its own. To stay quick, this
# only adds to a map and goes back, which also relies on most of what a set does.
# slow/prove_every_call.sh tries the rest.
set -e
. test/scratch_app.sh

prove_as_importer <<END
import you/replicated { NestedMap }

pub fn enroll_and_undo(edit groups: NestedMap<Text, Int>, path: List<Text>, member: Int) -> Bool {
  claim if succeeds { result and groups.has(path, member) == (old groups).has(path, member) }

  save = groups.snapshot()
  _ = groups.add(path, member)
  was_enrolled = groups.has(path, member)
  _ = groups.go_back_to(save)
  was_enrolled
}

fn main() {}
END
