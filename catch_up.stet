// How one side catches up on just what it missed. Sets and maps make these calls on their states.

part of delta

// Returns which tags have been seen here, and which of those are live, for another side to answer.
pub fn Delta.summary(self) -> Summary {
  claim @is_summarized_by(result)

  Summary.of(@seen.runs(), @live_runs())
}

// Returns just what the maker of a summary lacks: each addition that's live here and that it hasn't
// seen, and each tag that's removed here and that it holds live or hasn't seen.
pub fn Delta.answer(self, asker: Summary) -> Delta<Item> {
  claim result.is_answer_of(self, asker)

  var answer = Delta<Item>.new()
  answer.seen.add_all(@summary().removals_missing_from(asker))
  answer.record(@unseen_additions(tag => asker.lists_as_seen(tag)))
  answer
}

// Returns where this side stands to the maker of a summary.
pub fn Delta.standing(self, other: Summary) -> Standing {
  claim @stands(result, other)

  @summary().standing(other)
}

// Returns runs that cover just the live tags.
fn Delta.live_runs(self) -> List<Run> {
  claim every tag: Tag { cover(result, tag) == (@item_at(tag) is not none) }

  var runs = List<Run>()
  spec all = @live.entries()
  for at, entry in @live.iter() {
    invariant identical(_rest.remaining(), all[at..])
    invariant every tag: Tag {
      cover(runs, tag) == any done in all[..at] { done.key == tag }
    }

    push_tag(edit runs, entry.key)
  }

  runs
}

// Adds a tag to the last run if it comes straight after it, and otherwise as a new run. `Seen.add`
// joins runs too, but takes them in any order, and so searches a table for each. These tags come in
// order, and using a Seen for them made catching up about four times as slow.
fn push_tag(edit runs: List<Run>, tag: Tag) {
  require tag.counter >= 1

  claim every other: Tag {
    cover(runs, other) == (cover(old runs, other) or other == tag)
  }

  if runs.last() is some(run) and run.replica == tag.replica and run.last == tag.counter - 1 {
    runs[runs.size - 1].last = tag.counter
  } else {
    runs.push(run_of(tag))
  }
}

pub spec fn Delta.is_summarized_by(self, summary: Summary) -> Bool {
  every tag: Tag {
    summary.has_seen(tag) == @has_seen(tag) and summary.has_live(tag) == (@item_at(tag) is not none)
  }
}

// Whether a tag has gone further here than in a summary, on its way from unseen to live to removed.
pub spec fn Delta.is_news_to(self, asker: Summary, tag: Tag) -> Bool {
  (@item_at(tag) is not none and not asker.has_seen(tag))
    or (@has_removed(tag) and (asker.has_live(tag) or not asker.has_seen(tag)))
}

// An answer says what the answerer knows of the tags that are news, and mentions no other tag.
pub spec fn Delta.is_answer_of(self, answerer: Delta<Item>, asker: Summary) -> Bool {
  every tag: Tag {
    @has_seen(tag) == answerer.is_news_to(asker, tag)
      and if @has_seen(tag) { @item_at(tag) == answerer.item_at(tag) }
  }
}

// Whether the maker of a summary would mention a tag in its answer to this side.
pub spec fn Delta.lacks(self, tag: Tag, other: Summary) -> Bool {
  (other.has_live(tag) and not @has_seen(tag)) or (other.has_removed(tag) and not @has_removed(tag))
}

pub spec fn Delta.stands(self, standing: Standing, other: Summary) -> Bool {
  standing.says(any tag: Tag { @is_news_to(other, tag) }, any tag: Tag { @lacks(tag, other) })
}
