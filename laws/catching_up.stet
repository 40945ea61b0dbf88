// What summaries and answers do for the replicas that swap them.

part of proved

// An asker may edit and apply while it waits. Each of those is a merge, so it still includes the
// state that it summarized, which is all that the next three laws ask of it.
pub proof fn waiting_loses_nothing(
  asked: Delta<Text>,
  before: Delta<Text>,
  delta: Delta<Text>,
  after: Delta<Text>,
) {
  require includes(before, asked), after.is_merge_of(before, delta)

  claim includes(after, asked)
}

// An answer leaves the asker just as the answerer's snapshot would, however late it comes.
pub fn set_answer_is_enough(asked: Words, edit asker: Words, edit twin: Words, answerer: Words) {
  proved require includes(asker.snapshot(), asked.snapshot())
  proved require twin.snapshot().means_the_same_as(asker.snapshot())

  claim fails == (old twin).snapshot().conflicts_with(answerer.snapshot())
  claim if succeeds { asker.snapshot().means_the_same_as(twin.snapshot()) }

  twin.apply(answerer.snapshot())
  asker.apply(answerer.answer(asked.summary()))
}

pub fn map_answer_is_enough(asked: Lists, edit asker: Lists, edit twin: Lists, answerer: Lists) {
  proved require includes(asker.snapshot(), asked.snapshot())
  proved require twin.snapshot().means_the_same_as(asker.snapshot())

  claim fails == (old twin).snapshot().conflicts_with(answerer.snapshot())
  claim if succeeds { asker.snapshot().means_the_same_as(twin.snapshot()) }

  twin.apply(answerer.snapshot())
  asker.apply(answerer.answer(asked.summary()))
}

pub fn relay_answer_is_enough(asked: Delta<Text>, edit asker: Delta<Text>, answerer: Delta<Text>) {
  proved require includes(asker, asked), not asker.conflicts_with(answerer)

  claim succeeds and asker.is_merge_of(old asker, answerer)

  asker.merge(answerer.answer(asked.summary()))
}

// Two replicas that swap summaries and answers then stand the same.
pub fn sets_swap(edit one: Words, edit other: Words) -> Standing {
  claim succeeds and result == :same

  answer = one.answer(other.summary())
  one.apply(other.answer(one.summary()))
  other.apply(answer)
  one.standing(other.summary())
}

pub fn maps_swap(edit one: Lists, edit other: Lists) -> Standing {
  claim succeeds and result == :same

  answer = one.answer(other.summary())
  one.apply(other.answer(one.summary()))
  other.apply(answer)
  one.standing(other.summary())
}

// Nobody is told that they lack nothing while the other's snapshot would change them, or is sent to
// fetch what they already have.
pub fn standing_misleads_nobody(
  one: Delta<Text>,
  other: Delta<Text>,
  both: Delta<Text>,
) -> Standing {
  proved require both.is_merge_of(one, other), not one.conflicts_with(other)

  claim (result is :same | :ahead) == one.means_the_same_as(both)
  claim (result is :same | :behind) == other.means_the_same_as(both)

  one.standing(other.summary())
}

// The only thing that an answer says of a tag that the asker had seen is that a live one is gone.
pub fn answer_repeats_nothing(asker: Delta<Text>, answerer: Delta<Text>) -> Delta<Text> {
  claim every tag: Tag {
    if result.has_seen(tag) and asker.has_seen(tag) {
      result.has_removed(tag) and not asker.has_removed(tag)
    }
  }

  answerer.answer(asker.summary())
}

// Even a forged summary can't get an answer that removes what the answerer hadn't, from anyone.
pub fn answer_harms_nobody(edit anyone: Delta<Text>, answerer: Delta<Text>, summary: Summary) {
  claim every tag: Tag {
    if anyone.has_removed(tag) { (old anyone).has_removed(tag) or answerer.has_removed(tag) }
  }

  claim every tag: Tag {
    if (old anyone).has_seen(tag) and not answerer.has_removed(tag) {
      anyone.item_at(tag) == (old anyone).item_at(tag)
    }
  }

  anyone.merge(answerer.answer(summary))
}
