// How much a replica is keeping track of.

part of delta

// Counts all that a replica keeps track of. A gap is a stretch of one replica's tags that's missing
// though a later tag has arrived. Losing a removal, or a replica's latest delta, leaves no gap.
pub data Bookkeeping { live_tags: Int, replicas: Int, gaps: Int }

internal fn Delta.bookkeeping(self) -> Bookkeeping {
  claim result.counts(self)

  (replicas, gaps) = @seen.count_replicas_and_gaps()
  Bookkeeping { live_tags: @live.size, replicas, gaps }
}

// Whether these counts are exact, and account for all that a delta holds.
pub spec fn Bookkeeping.counts<Item: Equal + Copy + Owned>(self, delta: Delta<Item>) -> Bool {
  delta.live.size == @live_tags
    and delta.seen.replicas().size() == @replicas
    and delta.seen.gaps().size() == @gaps
    and delta.seen.run_count() <= @replicas + @gaps
    and (@gaps == 0) == delta.has_no_gaps()
}
