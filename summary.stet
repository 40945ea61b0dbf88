// Summaries, which say what a replica has, so that another can work out what it lacks.

part plain_summary, proofs/summary

import bytes { Bytes }
import json { Json }
import sorted { SortedMap }
import ./counters { Counters, Span, are_apart, is_in, span_of }
import ./room
import ./seen { Run, Tag, cover }

// Says which tags have been seen, and which of those are live. It holds no keys or elements.
pub type Summary { replicas: SortedMap<Text, Known> }
  claim @replicas.is_valid()
  claim every entry in @replicas.entries() { not entry.value.seen.is_empty() }

// What's known of one replica's tags.
type Known { seen: Counters, live: Counters }
  claim every counter: Int {
    if @live.covers(counter) { @seen.covers(counter) }
  }

// Where one side stands to another. It's `ahead` if only the other lacks something, `behind` if
// only it does, and `apart` if both do.
pub type Standing = same | ahead | behind | apart

// Returns a summary in which the tags of `live` are live, and the rest of `seen` are removed.
internal fn Summary.of(seen: [Run], live: [Run]) -> Summary {
  claim every tag: Tag {
    result.has_seen(tag) == (cover(seen, tag) or cover(live, tag))
      and result.has_live(tag) == cover(live, tag)
  }

  var summary = Summary { replicas: SortedMap.new() }
  for at, run in seen {
    invariant every tag: Tag {
      summary.has_seen(tag) == cover(seen[..at], tag) and not summary.has_live(tag)
    }

    summary.add(run.replica, seen: [span_of(run)], live: [])
  }

  for at, run in live {
    invariant every tag: Tag {
      summary.has_seen(tag) == (cover(seen, tag) or cover(live[..at], tag))
        and summary.has_live(tag) == cover(live[..at], tag)
    }

    summary.add(run.replica, seen: [], live: [span_of(run)])
  }

  summary
}

// Adds some of a replica's counters. Those that are live count as seen too.
fn Summary.add(edit self, replica: Text, seen: [Span], live: [Span]) {
  claim every tag: Tag {
    is_seen = tag.replica == replica and is_in(tag.counter, seen)
    is_live = tag.replica == replica and is_in(tag.counter, live)
    @has_seen(tag) == ((old self).has_seen(tag) or is_seen or is_live)
      and @has_live(tag) == ((old self).has_live(tag) or is_live)
  }

  var known = @replicas.remove(replica) else Known { seen: Counters.new(), live: Counters.new() }
  known.seen.add_all(seen)
  known.seen.add_all(live)
  known.live.add_all(live)
  if not known.seen.is_empty() { _ = room.put(edit @replicas, replica, known) }
}

// This is `has_seen` for code, which can't call a spec function.
internal fn Summary.lists_as_seen(self, tag: Tag) -> Bool {
  claim result == @has_seen(tag)

  @replicas.get(tag.replica) is some(known) and known.seen.has(tag.counter)
}

// Returns the tags that are removed here, and that `other` holds live or hasn't seen.
internal fn Summary.removals_missing_from(self, other: Summary) -> List<Run> {
  claim every tag: Tag {
    cover(result, tag) == (@has_removed(tag) and not other.has_removed(tag))
  }

  @identities().flat_map(replica => @removals_of(replica, other))
}

// Returns those of `removals_missing_from` that are one replica's tags.
fn Summary.removals_of(self, replica: Text, other: Summary) -> List<Run> {
  claim every tag: Tag {
    cover(result, tag)
      == (tag.replica == replica and @has_removed(tag) and not other.has_removed(tag))
  }

  @removed(replica).without(other.removed(replica)).runs(replica)
}

internal fn Summary.standing(self, other: Summary) -> Standing {
  claim result.says(@knows_more_than(other), other.knows_more_than(self))

  match (@has_news_for(other), other.has_news_for(self)) {
    (false, false) => :same
    (true, false) => :ahead
    (false, true) => :behind
    (true, true) => :apart
  }
}

// This doesn't list the runs, since each would have a copy of an identity that came from outside.
fn Summary.has_news_for(self, other: Summary) -> Bool {
  claim result == @knows_more_than(other)

  @identities().any(replica => @has_news_of(replica, other))
}

fn Summary.has_news_of(self, replica: Text, other: Summary) -> Bool {
  claim result == any tag: Tag { tag.replica == replica and @knows_more_of(tag, other) }

  unseen = @seen(replica).without(other.seen(replica))
  unremoved = @removed(replica).without(other.removed(replica))
  prove every counter: Int {
    if unseen.covers(counter) or unremoved.covers(counter) {
      @knows_more_of(Tag { replica, counter }, other)
    }
  }

  not unseen.is_empty() or not unremoved.is_empty()
}

fn Summary.identities(self) -> List<Text> {
  claim every tag: Tag {
    if @has_seen(tag) { result.has(tag.replica) }
  }

  @replicas.keys()
}

fn Summary.seen(self, replica: Text) -> Counters {
  claim every tag: Tag {
    if tag.replica == replica { result.covers(tag.counter) == @has_seen(tag) }
  }

  known = @replicas.get(replica) else return Counters.new()
  known.seen
}

fn Summary.removed(self, replica: Text) -> Counters {
  claim every tag: Tag {
    if tag.replica == replica { result.covers(tag.counter) == @has_removed(tag) }
  }

  known = @replicas.get(replica) else return Counters.new()
  known.seen.without(known.live)
}

// The package's claims are written in these terms.

pub spec fn Summary.has_seen(self, tag: Tag) -> Bool {
  opaque
  @replicas.value_of(tag.replica) is some(known) and known.seen.covers(tag.counter)
}

pub spec fn Summary.has_live(self, tag: Tag) -> Bool {
  opaque

  claim if result { @has_seen(tag) }

  @replicas.value_of(tag.replica) is some(known) and known.live.covers(tag.counter)
}

pub spec fn Summary.has_removed(self, tag: Tag) -> Bool { @has_seen(tag) and not @has_live(tag) }

// Whether `knows_more_of` holds for any tag.
internal spec fn Summary.knows_more_than(self, other: Summary) -> Bool {
  any tag: Tag { @knows_more_of(tag, other) }
}

// Whether a tag has gone further here than in `other`, on its way from unseen to live to removed.
internal spec fn Summary.knows_more_of(self, tag: Tag, other: Summary) -> Bool {
  (@has_seen(tag) and not other.has_seen(tag)) or (@has_removed(tag) and not other.has_removed(tag))
}

pub spec fn Standing.says(self, other_lacks: Bool, this_lacks: Bool) -> Bool {
  other_lacks == (self is :ahead | :apart) and this_lacks == (self is :behind | :apart)
}
