// How one side catches up on just what it missed. Sets and maps make these calls on their states.

part of delta

// Returns which tags have been seen here, and which of those are live, for another side to answer.
pub fn Delta.summary(self) -> Summary {
  claim @is_summarized_by(result)

  Summary.of(@seen.runs(), @live_runs())
}

// Returns runs that cover just the live tags.
fn Delta.live_runs(self) -> List<Run> {
  claim every tag: Tag { cover(result, tag) == (@item_at(tag) is not none) }

  var runs = List<Run>()
  for entry in @live.iter() { push_tag(edit runs, entry.key) }
  runs
}

// Adds a tag to the last run if it comes straight after it, and otherwise as a new run.
fn push_tag(edit runs: List<Run>, tag: Tag) {
  require tag.counter >= 1

  claim every other: Tag {
    cover(runs, other) == (cover(old runs, other) or other == tag)
  }

  if runs.last() is some(run) and run.replica == tag.replica and run.last == tag.counter - 1 {
    runs[runs.size - 1].last = tag.counter
  } else {
    runs.push(run_of(tag))
  }
}

pub spec fn Delta.is_summarized_by(self, summary: Summary) -> Bool {
  every tag: Tag {
    summary.has_seen(tag) == @has_seen(tag) and summary.has_live(tag) == (@item_at(tag) is not none)
  }
}
