// Why a summary's plain form is tidy, and means the same as the summary.

part of summary

spec fn ReplicaSummary.shows(self, replica: Str, known: Known) -> Bool {
  opaque
  @replica == replica and are_apart(@seen) and are_apart(@live) and every counter: Int {
    is_in(counter, @seen) == known.seen.covers(counter)
      and is_in(counter, @live) == known.live.covers(counter)
  }
}

// Whether a plain form has an item for each of a summary's identities, in the same order.
spec fn PlainSummary.lists(self, summary: Summary) -> Bool {
  all = summary.replicas.entries()
  @replicas.size == all.size
    and every at in 0..all.size { @replicas[at].shows(all[at].key, all[at].value) }
}

proof fn listing_describes(plain: PlainSummary, summary: Summary) {
  require plain.lists(summary)

  claim plain.describes(summary)
}

proof fn listing_is_tidy(plain: PlainSummary, summary: Summary) {
  require plain.lists(summary)

  claim plain.is_tidy()

  summary.replicas.is_ascending_when_valid()
}
