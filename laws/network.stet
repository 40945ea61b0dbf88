// What's true of the deltas that a group of replicas has sent, and why each step keeps it true.

part of proved

// Whether all that a state says of each tag was said by some delta that was sent.
spec fn is_drawn_from<Item: Equal + Copy + Owned>(state: Delta<Item>, sent: [Delta<Item>]) -> Bool {
  opaque
  every tag: Tag {
    if state.has_seen(tag) {
      any delta in sent {
        delta.has_seen(tag) and delta.item_at(tag) == state.item_at(tag)
      }
    }
  }
}

spec fn was_sent<Item: Equal + Copy + Owned>(tag: Tag, sent: [Delta<Item>]) -> Bool {
  any delta in sent { delta.has_seen(tag) }
}

// Whether no tag was sent on two items, and no replica has skipped a counter.
spec fn is_sound<Item: Equal + Copy + Owned>(sent: [Delta<Item>]) -> Bool {
  opaque
  are_consistent(sent) and every tag: Tag {
    if was_sent(tag, sent) and tag.counter > 1 {
      was_sent(Tag { replica: tag.replica, counter: tag.counter - 1 }, sent)
    }
  }
}

spec fn knows_own_tags<Item: Equal + Copy + Owned>(
  replica: Str,
  state: Delta<Item>,
  sent: [Delta<Item>],
) -> Bool {
  opaque
  every tag: Tag {
    if tag.replica == replica and was_sent(tag, sent) { state.has_seen(tag) }
  }
}

spec fn is_in_step<Item: Equal + Copy + Owned>(
  replica: Str,
  state: Delta<Item>,
  sent: [Delta<Item>],
) -> Bool {
  is_drawn_from(state, sent) and knows_own_tags(replica, state, sent)
}

// Whether a delta only removes tags that a state has seen, and only adds its replica's next tags.
spec fn is_edit_of<Item: Equal + Copy + Owned>(
  delta: Delta<Item>,
  replica: Str,
  state: Delta<Item>,
) -> Bool {
  opaque
  every tag: Tag {
    if delta.has_removed(tag) {
      state.has_seen(tag)
    } else if delta.has_seen(tag) {
      tag.replica == replica
        and not state.has_seen(tag)
        and not (state.has_gap_before(tag) and delta.has_gap_before(tag))
    }
  }
}

proof fn edit_is_sound<Item: Equal + Copy + Owned>(
  replica: Str,
  before: Delta<Item>,
  delta: Delta<Item>,
  after: Delta<Item>,
  sent: [Delta<Item>],
) {
  require is_sound(sent), is_drawn_from(before, sent), knows_own_tags(replica, before, sent)
  require is_edit_of(delta, replica, before), after.is_merge_of(before, delta)

  claim is_sound(sent + [delta])
  claim every tag: Tag {
    if delta.item_at(tag) is not none { not was_sent(tag, sent) }
  }

  claim is_drawn_from(after, sent + [delta])
  claim knows_own_tags(replica, after, sent + [delta])
  claim every tag: Tag {
    if delta.has_seen(tag) and tag.replica != replica { was_sent(tag, sent) }
  }

  // A new tag is one of its own that the replica hasn't seen, and it has seen all that were sent.
  prove every tag: Tag {
    if delta.item_at(tag) is not none { not was_sent(tag, sent) }
  }
}

// An item that's live under a tag was sent under that tag, and no tag was sent on two items.
proof fn nothing_conflicts<Item: Equal + Copy + Owned>(
  one: Delta<Item>,
  other: Delta<Item>,
  sent: [Delta<Item>],
) {
  require is_sound(sent), is_drawn_from(one, sent), is_drawn_from(other, sent)

  claim not one.conflicts_with(other)
}

proof fn merge_is_drawn<Item: Equal + Copy + Owned>(
  both: Delta<Item>,
  one: Delta<Item>,
  other: Delta<Item>,
  sent: [Delta<Item>],
) {
  require is_drawn_from(one, sent), is_drawn_from(other, sent), both.is_merge_of(one, other)

  claim is_drawn_from(both, sent)
}

proof fn more_was_sent<Item: Equal + Copy + Owned>(
  replica: Str,
  state: Delta<Item>,
  delta: Delta<Item>,
  sent: [Delta<Item>],
) {
  require is_drawn_from(state, sent), knows_own_tags(replica, state, sent)
  require every tag: Tag {
    if delta.has_seen(tag) and tag.replica == replica { was_sent(tag, sent) }
  }

  claim is_drawn_from(state, sent + [delta]) and knows_own_tags(replica, state, sent + [delta])
}

proof fn restored_is_in_step<Item: Equal + Copy + Owned>(
  replica: Str,
  state: Delta<Item>,
  save: Delta<Item>,
  sent: [Delta<Item>],
) {
  require any each in sent { identical(each, save) }
  require state.means_the_same_as(save), knows_own_tags(replica, save, sent)

  claim is_in_step(replica, state, sent)
}
