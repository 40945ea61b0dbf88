// The terms and lemmas that more than one file of laws uses.

part of proved

// Whether a state is what these deltas add up to. Nothing here depends on their order or repeats.
spec fn is_sum_of<Item: Equal + Copy + Owned>(state: Delta<Item>, deltas: [Delta<Item>]) -> Bool {
  every tag: Tag {
    state.has_seen(tag) == (any delta in deltas { delta.has_seen(tag) })
      and state.has_removed(tag) == (any delta in deltas { delta.has_removed(tag) })
      and every delta in deltas {
        if delta.has_seen(tag) and not state.has_removed(tag) {
          delta.item_at(tag) == state.item_at(tag)
        }
      }
  }
}

spec fn are_consistent<Item: Equal + Copy + Owned>(deltas: [Delta<Item>]) -> Bool {
  every a in deltas {
    every b in deltas { not a.conflicts_with(b) }
  }
}

// Whether a state has seen all that a delta has, and removed all that it has.
spec fn includes<Item: Equal + Copy + Owned>(state: Delta<Item>, delta: Delta<Item>) -> Bool {
  every tag: Tag {
    if delta.has_seen(tag) {
      state.has_seen(tag) and (state.has_removed(tag) or not delta.has_removed(tag))
    }
  }
}

// Whether a replica knows of all of its own tags that `other` does. That's what it means for its
// identity to be unique, and for its counter never to have gone backwards. It asks more than
// `not own.is_outdated_by(other, replica)`, which overlooks a tag in a gap below the counter.
spec fn knows_own_tags_in<Item: Equal + Copy + Owned>(
  replica: Str,
  own: Delta<Item>,
  other: Delta<Item>,
) -> Bool {
  every tag: Tag {
    if tag.replica == replica and other.has_seen(tag) { own.has_seen(tag) }
  }
}

proof fn order_is_unique<T: Ordered>(one: [T], other: [T]) {
  require is_ascending(one), is_ascending(other), every item: T { one.has(item) == other.has(item) }

  claim one == other
}

proof fn entry_order_is_unique(one: [Entry<Text, Text>], other: [Entry<Text, Text>]) {
  require are_in_order(one), are_in_order(other)
  require every entry: Entry<Text, Text> { one.has(entry) == other.has(entry) }

  claim one == other

  same_members_sorted(one, other, (a, b) => a.is_before(b))
}
