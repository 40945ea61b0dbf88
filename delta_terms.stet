// The terms in which claims speak of a delta. An importing program's claims can use the `pub` ones.
// Those that are just about catching up, going back or a plain form are beside that code.

part of delta

pub spec fn Delta.has_seen(self, tag: Tag) -> Bool { @seen.covers(tag) }

// The item that a tag is on, if the tag is live.
pub spec fn Delta.item_at(self, tag: Tag) -> Item? { @live.value_of(tag) }

pub spec fn Delta.has_live(self, addition: Addition<Item>) -> Bool {
  @item_at(addition.tag) == some(addition.item)
}

pub spec fn Delta.has_removed(self, tag: Tag) -> Bool { @has_seen(tag) and @item_at(tag) is none }

pub spec fn Delta.has_item(self, item: Item) -> Bool {
  any tag: Tag { @item_at(tag) == some(item) }
}

pub spec fn Delta.is_exhausted(self, replica: Str) -> Bool {
  @has_seen(Tag { replica, counter: Int.max_value() })
}

// Whether a tag is a replica's own, and comes straight after the highest that has been seen from
// it.
pub spec fn Delta.is_next_tag(self, replica: Str, next: Tag) -> Bool {
  next.replica == replica and next.counter >= 1 and not @has_gap_before(next) and every tag: Tag {
    if tag.replica == replica and @has_seen(tag) { tag.counter < next.counter }
  }
}

pub spec fn Delta.has_gap_before(self, tag: Tag) -> Bool {
  tag.counter > 1 and not @has_seen(Tag { replica: tag.replica, counter: tag.counter - 1 })
}

pub spec fn Delta.has_no_gaps(self) -> Bool {
  every tag: Tag { not (@has_seen(tag) and @has_gap_before(tag)) }
}

// Whether all that's live in a delta is this item, under the replica's next tag after the state
// `before`.
pub spec fn Delta.adds_only(self, item: Item, replica: Str, before: Delta<Item>) -> Bool {
  every tag: Tag {
    if @item_at(tag) is some(added) { added == item and before.is_next_tag(replica, tag) }
  }
}

pub spec fn Delta.means_the_same_as(self, other: Delta<Item>) -> Bool {
  every tag: Tag {
    @has_seen(tag) == other.has_seen(tag) and @item_at(tag) == other.item_at(tag)
  }
}

pub spec fn Delta.conflicts_with(self, other: Delta<Item>) -> Bool {
  any tag: Tag { @conflicts_at(tag, other) }
}

spec fn Delta.conflicts_at(self, tag: Tag, other: Delta<Item>) -> Bool {
  @item_at(tag) is some(own) and other.item_at(tag) is some(theirs) and own != theirs
}

// A merge has seen what either side has, and a tag is live in it unless either side removed it.
pub spec fn Delta.is_merge_of(self, a: Delta<Item>, b: Delta<Item>) -> Bool {
  every tag: Tag {
    @has_seen(tag) == (a.has_seen(tag) or b.has_seen(tag))
      and @item_at(tag)
        == if a.has_removed(tag) or b.has_removed(tag) {
          none
        } else if a.has_seen(tag) {
          a.item_at(tag)
        } else {
          b.item_at(tag)
        }
  }
}

internal spec fn has_tag<Item>(additions: [Addition<Item>], tag: Tag) -> Bool {
  any addition in additions { addition.tag == tag }
}

internal spec fn lists<Item: Equal>(additions: [Addition<Item>], item: Item, tag: Tag) -> Bool {
  any addition in additions { addition.tag == tag and addition.item == item }
}

// Whether one tag is on two different items.
spec fn reuse_a_tag<Item: Equal>(additions: [Addition<Item>]) -> Bool {
  any a in additions {
    any b in additions { a.tag == b.tag and a.item != b.item }
  }
}
