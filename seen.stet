// Tags, and the compact record of those that have been seen, which stands in for tombstones.

part proofs/seen

import sorted { SortedMap }
import ./room

// Names one addition. Each replica counts its own additions, from 1.
pub data Tag { replica: Text, counter: Int }
Tag is Ordered

// All of a replica's tags from `first` to `last`, inclusive.
pub data Run { replica: Text, first: Int, last: Int }
  where 1 <= first <= last, "must have 1 <= first <= last"

// Makes a run from numbers that may be bad. It returns none where `Run { … }` would panic.
pub fn Run.of(replica: Str, first: Int, last: Int) -> Run? {
  if 1 <= first <= last { Run { replica, first, last } } else { none }
}

pub fn Run.has(self, tag: Tag) -> Bool {
  tag.replica == @replica and @first <= tag.counter <= @last
}

// Whether a tag is in one of the runs.
pub spec fn cover(runs: [Run], tag: Tag) -> Bool {
  any run in runs { run.has(tag) }
}

// A set of tags, kept as the fewest runs that cover it. So a replica costs one run, and each gap in
// its tags costs another.
pub type Seen {
  // Maps each run's last tag to its first counter.
  starts: SortedMap<Tag, Int> = SortedMap.new(),
}
  claim @starts.is_valid()
  claim every run in @starts.entries() { 1 <= run.value <= run.key.counter }

  // Runs never overlap or touch, so there's always a missing tag between two of them.
  claim every a in @starts.entries() {
    every b in @starts.entries() {
      if a.key.replica == b.key.replica and a.key.counter < b.key.counter {
        a.key.counter + 1 < b.value
      }
    }
  }

pub fn Seen.new() -> Seen {
  claim every tag: Tag { not result.covers(tag) }

  Seen {}
}

pub spec fn Seen.covers(self, tag: Tag) -> Bool {
  opaque
  any run in @starts.entries() {
    run.key.replica == tag.replica and run.value <= tag.counter <= run.key.counter
  }
}

pub spec fn Seen.run_count(self) -> Int { @starts.size }

// The identities that some tag has been seen from.
pub spec fn Seen.replicas(self) -> SpecSet<Text> {
  opaque

  claim every replica: Text {
    result.has(replica) == any tag: Tag { tag.replica == replica and @covers(tag) }
  }

  prove every run in @starts.entries() { @covers(run.key) }

  SpecSet.of(@starts.entries().map(run => run.key.replica))
}

// Names each gap by the tag that comes straight after it.
pub spec fn Seen.gaps(self) -> SpecSet<Tag> {
  opaque

  claim every tag: Tag { result.has(tag) == @ends_a_gap(tag) }

  SpecSet.of(@starts.entries().map(run => Tag { replica: run.key.replica, counter: run.value }))
    .filter(tag => tag.counter > 1)
}

pub spec fn Seen.ends_a_gap(self, tag: Tag) -> Bool {
  @covers(tag)
    and tag.counter > 1
    and not @covers(Tag { replica: tag.replica, counter: tag.counter - 1 })
}

// Whether the runs are in order of replica and then of counter, and no two overlap or touch.
pub spec fn are_apart(runs: [Run]) -> Bool {
  every later in 0..runs.size {
    every earlier in 0..later { runs[earlier].is_well_before(runs[later]) }
  }
}

pub spec fn Run.is_well_before(self, other: Run) -> Bool {
  @replica < other.replica or (@replica == other.replica and @last + 1 < other.first)
}

pub fn Seen.has(self, tag: Tag) -> Bool {
  claim result == @covers(tag)

  run = @starts.iter().at_least(tag).first() else return false
  run.key.replica == tag.replica and run.value <= tag.counter
}

// Returns the highest counter that has been seen from a replica, or 0 if none has.
pub fn Seen.last_counter(self, replica: Str) -> Int {
  claim result >= 0
  claim every tag: Tag {
    if tag.replica == replica and @covers(tag) { tag.counter <= result }
  }

  claim result == 0 or @covers(Tag { replica, counter: result })

  highest = Tag { replica, counter: Int.max_value() }
  run = @starts.iter().at_most(highest).descending().first() else return 0
  if run.key.replica == replica { run.key.counter } else { 0 }
}

// Returns the runs in order of replica, and then of counter.
pub fn Seen.runs(self) -> List<Run> {
  claim every tag: Tag { @covers(tag) == cover(result, tag) }

  claim are_apart(result) and result.size == @run_count()

  proof @starts.is_ascending_when_valid()
  @starts.iter().map((end, first) => Run { replica: end.replica, first, last: end.counter })
}

// Returns the numbers of replicas and of gaps, which together account for every run.
pub fn Seen.count_replicas_and_gaps(self) -> (Int, Int) {
  claim result.0 == @replicas().size()
  claim result.1 == @gaps().size()
  claim @run_count() <= result.0 + result.1

  runs = @runs()
  proof first_runs_are_few(runs)
  proof @runs_show_replicas(runs)
  proof @runs_show_gaps(runs)
  (count_different(runs.map(run => run.replica)), runs.count(run => run.first > 1))
}

fn count_different(names: [Text]) -> Int {
  claim result == SpecSet.of(names).size()

  different = Set.of(names)
  prove SpecSet.of(different.keys()) == SpecSet.of(names)
  different.size
}

// Adds a run's tags, and joins it to every run that it overlaps or touches.
pub fn Seen.add(edit self, run: Run) {
  claim every tag: Tag { @covers(tag) == ((old self).covers(tag) or run.has(tag)) }

  joined = @take_joined(run)
  _ = room.put(edit @starts, Tag { replica: joined.replica, counter: joined.last }, joined.first)
}

pub fn Seen.add_all(edit self, runs: [Run]) {
  claim every tag: Tag { @covers(tag) == ((old self).covers(tag) or cover(runs, tag)) }

  for run in runs { @add(run) }
}

pub fn Seen.remove_all(edit self, runs: [Run]) {
  claim every tag: Tag {
    @covers(tag) == ((old self).covers(tag) and not cover(runs, tag))
  }

  for run in runs { @remove(run) }
}

// Takes out a run's tags, which may shorten or split the runs that it overlaps.
fn Seen.remove(edit self, run: Run) {
  claim every tag: Tag {
    @covers(tag) == ((old self).covers(tag) and not run.has(tag))
  }

  joined = @take_joined(run)
  if joined.first < run.first { @add(Run { ..joined, last: run.first - 1 }) }
  if run.last < joined.last { @add(Run { ..joined, first: run.last + 1 }) }
}

// Removes every run that overlaps or touches the given one, and returns them all joined to it.
fn Seen.take_joined(edit self, run: Run) -> Run {
  claim result.replica == run.replica and result.first <= run.first and run.last <= result.last
  claim @is_clear_of(result)
  claim every tag: Tag {
    (@covers(tag) or result.has(tag)) == ((old self).covers(tag) or run.has(tag))
  }

  var joined = run
  while @take_neighbor(joined) is some(neighbor) {
    // The joined run only grows.
    invariant joined.replica == run.replica
      and joined.first <= run.first
      and run.last <= joined.last

    // Tags move from the table into it, and none is lost or made up.
    invariant every tag: Tag {
      (@covers(tag) or joined.has(tag)) == ((old self).covers(tag) or run.has(tag))
    }

    decreases @starts.size

    joined = Run {
      replica: run.replica,
      first: min(joined.first, neighbor.first),
      last: max(joined.last, neighbor.last),
    }
  }

  joined
}

// Whether no run overlaps or touches the given one.
spec fn Seen.is_clear_of(self, run: Run) -> Bool {
  every other in @starts.entries() {
    other.key.replica != run.replica
      or other.key.counter + 1 < run.first
      or run.last + 1 < other.value
  }
}

// Removes and returns a run that overlaps or touches the given one, if there is one.
fn Seen.take_neighbor(edit self, run: Run) -> Run? {
  claim if result is some(found) {
    found.replica == run.replica
      and found.first - 1 <= run.last
      and run.first - 1 <= found.last
      and @starts.size < old @starts.size
      and every tag: Tag { (old self).covers(tag) == (@covers(tag) or found.has(tag)) }
  } else {
    identical(self, old self) and @is_clear_of(run)
  }

  next = try @starts.iter().at_least(Tag { replica: run.replica, counter: run.first - 1 }).first()
  if next.key.replica != run.replica or next.value - 1 > run.last { return none }
  found = Run { replica: run.replica, first: next.value, last: next.key.counter }
  _ = @starts.remove(Tag { replica: found.replica, counter: found.last })
  found
}
