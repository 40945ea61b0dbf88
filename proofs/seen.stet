// Lemmas about runs that are apart.

part of seen

// Only one of a replica's runs can start at 1, so each of its others follows a gap.
proof fn first_runs_are_few(runs: [Run]) {
  require are_apart(runs)

  claim runs.size
    <= SpecSet.of(runs.map(run => run.replica)).size() + runs.count(run => run.first > 1)

  if runs.size > 0 {
    spec earlier = runs[..runs.size - 1]
    spec last = runs[runs.size - 1]
    first_runs_are_few(earlier)
    prove every run in earlier { run.is_well_before(last) }
    prove last.first > 1 or not earlier.map(run => run.replica).has(last.replica)
    prove SpecSet.of(runs.map(run => run.replica))
      == SpecSet.of(earlier.map(run => run.replica)).with_key(last.replica)
  }
}

proof fn Seen.runs_show_replicas(self, runs: [Run]) {
  require every tag: Tag { @covers(tag) == cover(runs, tag) }

  claim @replicas().size() == SpecSet.of(runs.map(run => run.replica)).size()

  prove every run in runs { @covers(run.start()) }
  prove @replicas() == SpecSet.of(runs.map(run => run.replica))
}

proof fn Seen.runs_show_gaps(self, runs: [Run]) {
  require are_apart(runs), every tag: Tag { @covers(tag) == cover(runs, tag) }

  claim @gaps().size() == runs.count(run => run.first > 1)

  // The tag before a run is always missing.
  prove every run in runs { @ends_a_gap(run.start()) == (run.first > 1) } by {
    // Any run that held it would touch this one.
    nothing_touches(runs, run)
  }

  prove @gaps() == late_starts(runs)

  late_starts_differ(runs)
}

spec fn Run.start(self) -> Tag { Tag { replica: @replica, counter: @first } }

// The first tags of the runs that don't start at 1.
spec fn late_starts(runs: [Run]) -> SpecSet<Tag> {
  claim every tag: Tag {
    result.has(tag) == (tag.counter > 1 and any run in runs { run.start() == tag })
  }

  last = runs.last() else return SpecSet<Tag>()
  earlier = late_starts(runs[..runs.size - 1])
  if last.first > 1 { earlier.with_key(last.start()) } else { earlier }
}

proof fn late_starts_differ(runs: [Run]) {
  require are_apart(runs)

  claim late_starts(runs).size() == runs.count(run => run.first > 1)

  if runs.size > 0 {
    spec earlier = runs[..runs.size - 1]
    late_starts_differ(earlier)
  }
}

proof fn nothing_touches(runs: [Run], run: Run) {
  require are_apart(runs), runs.has(run)

  claim not cover(runs, Tag { replica: run.replica, counter: run.first - 1 })
  claim if run.last < Int.max_value() {
    not cover(runs, Tag { replica: run.replica, counter: run.last + 1 })
  }
}

pub spec fn cover_the_same(one: [Run], other: [Run]) -> Bool {
  every tag: Tag { cover(one, tag) == cover(other, tag) }
}

pub proof fn fewest_runs_are_unique(one: [Run], other: [Run]) {
  require are_apart(one), are_apart(other), cover_the_same(one, other)

  claim one == other

  // Each list has all of the other's runs, and both are in order.
  prove every run in one { other.has(run) } by {
    // The same lemma serves both ways round.
    run_is_shared(one, other, run)
  }

  prove every run in other { one.has(run) } by { run_is_shared(other, one, run) }
}

// The run in `other` that has this one's first tag can't be longer or shorter at either end.
proof fn run_is_shared(one: [Run], other: [Run], run: Run) {
  require are_apart(one), are_apart(other), cover_the_same(one, other), one.has(run)

  claim other.has(run)

  if other.first_where(each => each.has(run.start())) is some(twin) {
    nothing_touches(one, run)
    nothing_touches(other, twin)
  }
}
