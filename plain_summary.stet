// The plain data form of a summary, for sending.

part of summary

pub data PlainSummary { replicas: List<ReplicaSummary> }
pub PlainSummary is Json
pub PlainSummary is Bytes

// The counters that have been seen from one replica, and those of them that are live.
pub data ReplicaSummary { replica: Text, seen: List<Span>, live: List<Span> }

// Returns the summary as plain data. Identities and runs are in ascending order, the runs are as
// few as can be, and an identity with nothing seen is left out.
pub fn Summary.to_plain(self) -> PlainSummary {
  claim result.describes(self) and result.is_tidy()

  plain = PlainSummary {
    replicas: @replicas.iter().map((replica, known) => known.to_plain(replica)),
  }

  proof listing_describes(plain, self)
  proof listing_is_tidy(plain, self)
  plain
}

fn Known.to_plain(self, replica: Str) -> ReplicaSummary {
  claim result.shows(replica, self)

  ReplicaSummary { replica, seen: @seen.spans(), live: @live.spans() }
}

// Reads a summary from plain data, which may be unsorted, overlap or repeat an identity. A tag in
// any live run is live, and counts as seen.
pub fn Summary.from_plain(plain: PlainSummary) -> Summary {
  claim plain.describes(result)

  var summary = Summary { replicas: SortedMap.new() }
  for listed in plain.replicas { summary.add(listed.replica, listed.seen, listed.live) }
  summary
}

// This lets every format, such as JSON, write and read a Summary as its plain form.
pub Summary is StandIn {
  fn stand_in(self) -> PlainSummary {
    claim result.describes(self)

    @to_plain()
  }

  fn from_stand_in(take plain: PlainSummary) -> Summary? {
    claim result is some(summary) and (old plain).describes(summary)

    Summary.from_plain(plain)
  }
}

pub spec fn PlainSummary.describes(self, summary: Summary) -> Bool {
  every tag: Tag {
    summary.has_seen(tag) == (any listed in @replicas { listed.has_seen(tag) })
      and summary.has_live(tag) == any listed in @replicas { listed.has_live(tag) }
  }
}

// Whether all is in order, with no identity that's repeated or empty, and no runs that could be
// joined.
pub spec fn PlainSummary.is_tidy(self) -> Bool {
  (every listed in @replicas { listed.is_tidy() }) and every later in 0..@replicas.size {
    every earlier in 0..later { @replicas[earlier].replica < @replicas[later].replica }
  }
}

pub spec fn ReplicaSummary.is_tidy(self) -> Bool {
  @seen.size > 0 and are_apart(@seen) and are_apart(@live) and every counter: Int {
    if is_in(counter, @live) { is_in(counter, @seen) }
  }
}

pub spec fn ReplicaSummary.has_seen(self, tag: Tag) -> Bool {
  tag.replica == @replica and (is_in(tag.counter, @seen) or is_in(tag.counter, @live))
}

pub spec fn ReplicaSummary.has_live(self, tag: Tag) -> Bool {
  tag.replica == @replica and is_in(tag.counter, @live)
}
