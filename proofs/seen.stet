// Lemmas about runs that are apart.

part of seen

// Only one of a replica's runs can start at 1, so each of its others follows a gap.
pub proof fn first_runs_are_few(runs: [Run]) {
  require are_apart(runs)

  claim runs.size
    <= SpecSet.of(runs.map(run => run.replica)).size() + runs.count(run => run.first > 1)

  if runs.size > 0 {
    spec earlier = runs[..runs.size - 1]
    spec last = runs[runs.size - 1]
    first_runs_are_few(earlier)
    prove every run in earlier { run.is_well_before(last) }
    prove last.first > 1 or not earlier.map(run => run.replica).has(last.replica)
    prove SpecSet.of(runs.map(run => run.replica))
      == SpecSet.of(earlier.map(run => run.replica)).with_key(last.replica)
  }
}

pub proof fn nothing_touches(runs: [Run], run: Run) {
  require are_apart(runs), runs.has(run)

  claim not cover(runs, Tag { replica: run.replica, counter: run.first - 1 })
  claim if run.last < Int.max_value() {
    not cover(runs, Tag { replica: run.replica, counter: run.last + 1 })
  }
}

pub spec fn cover(runs: [Run], tag: Tag) -> Bool {
  any run in runs { run.has(tag) }
}

pub spec fn cover_the_same(one: [Run], other: [Run]) -> Bool {
  every tag: Tag { cover(one, tag) == cover(other, tag) }
}

pub proof fn fewest_runs_are_unique(one: [Run], other: [Run]) {
  require are_apart(one), are_apart(other), cover_the_same(one, other)

  claim one == other

  // Each list has all of the other's runs, and both are in order.
  prove every run in one { other.has(run) } by { run_is_shared(one, other, run) }
  prove every run in other { one.has(run) } by { run_is_shared(other, one, run) }
}

// The run in `other` that has this one's first tag can't be longer or shorter at either end.
proof fn run_is_shared(one: [Run], other: [Run], run: Run) {
  require are_apart(one), are_apart(other), cover_the_same(one, other), one.has(run)

  claim other.has(run)

  spec start = Tag { replica: run.replica, counter: run.first }
  if other.first_where(each => each.has(start)) is some(twin) {
    nothing_touches(one, run)
    nothing_touches(other, twin)
  }
}
