// How a replica goes back to a snapshot. A removed tag can never be live again, so this compares
// items and not tags, and makes up the difference with a new edit.

part of delta

// Returns the edit that leaves this state with just a snapshot's items.
internal fn Delta.edit_back_to<Item: Key + Copy + Owned>(
  self,
  snapshot: Delta<Item>,
  replica: Str,
) -> Delta<Item> fails OutOfDate | CounterExhausted {
  claim fails == (@is_outdated_by(snapshot, replica) or @lacks_counters_for(snapshot, replica))
  claim (fails OutOfDate {}) == @is_outdated_by(snapshot, replica)
  claim if succeeds { result.is_difference_of(self, snapshot) }
  claim if succeeds { result.adds_under_next_tags(replica, self) }

  // Counting on from the snapshot's tags wouldn't be safe, since a peer may have later ones still.
  last = @seen.last_counter(replica)
  if snapshot.seen.last_counter(replica) > last { fail OutOfDate {} }

  wanted = snapshot.items()
  missing = wanted.difference(@items())
  proof difference_is_counted(missing, snapshot.live_items(), @live_items())
  if missing.size > Int.max_value() - last { fail CounterExhausted {} }

  var delta = Delta<Item>.removing(@tags_outside(wanted))
  delta.record(tagged_after(last, replica, missing.keys()))
  delta
}

fn Delta.items<Item: Key + Copy + Owned>(self) -> Set<Item> {
  claim every item: Item { result.has(item) == @has_item(item) }

  Set.of(@live.values())
}

// Returns the live tags that are on any item but these.
fn Delta.tags_outside<Item: Key + Copy + Owned>(self, items: Set<Item>) -> List<Tag> {
  claim every tag in result { @item_at(tag) is some(item) and not items.has(item) }
  claim every tag: Tag {
    if @item_at(tag) is some(item) and not items.has(item) { result.has(tag) }
  }

  var tags = List<Tag>()
  spec all = @live.entries()
  proof entries_are_live(@live)
  for at, entry in @live.iter() {
    invariant identical(_rest.remaining(), all[at..])
    invariant every tag in tags { @item_at(tag) is some(item) and not items.has(item) }
    invariant every done in all[..at] { items.has(done.value) or tags.has(done.key) }

    if not items.has(entry.value) { tags.push(entry.key) }
  }

  tags
}

// Gives the items the replica's counters that follow `last`.
fn tagged_after<Item: Equal + Copy + Owned>(
  last: Int,
  replica: Str,
  take items: List<Item>,
) -> List<Addition<Item>> {
  require 0 <= last <= Int.max_value() - items.size

  spec given = old items

  claim not reuse_a_tag(result)
  claim every tag: Tag {
    has_tag(result, tag) == (tag.replica == replica and last < tag.counter <= last + given.size)
  }

  claim every item: Item {
    given.has(item) == any addition in result { addition.item == item }
  }

  var additions = List<Addition<Item>>()
  additions.reserve(items.size)
  for at, item in take items {
    invariant additions.size == at and every done in 0..at {
      additions[done].tag == Tag { replica, counter: last + done + 1 }
        and additions[done].item == given[done]
    }

    additions.push(Addition { tag: Tag { replica, counter: last + at + 1 }, item })
  }

  additions
}

// Whether the same items are live in both, whatever their tags.
pub spec fn Delta.holds_the_same_as(self, other: Delta<Item>) -> Bool {
  every item: Item { @has_item(item) == other.has_item(item) }
}

// Whether a delta adds just the items that only the snapshot has, and removes just the additions of
// those that only the state `before` has.
pub spec fn Delta.is_difference_of(self, before: Delta<Item>, snapshot: Delta<Item>) -> Bool {
  (every item: Item {
    @has_item(item) == (snapshot.has_item(item) and not before.has_item(item))
  })
    and every tag: Tag {
      @has_removed(tag) == (before.item_at(tag) is some(item) and not snapshot.has_item(item))
    }
}

// Whether each live tag is the replica's own, is beyond its counter in `before`, and skips no
// counter.
pub spec fn Delta.adds_under_next_tags(self, replica: Str, before: Delta<Item>) -> Bool {
  every tag: Tag {
    if @item_at(tag) is not none {
      tag.replica == replica
        and tag.counter > before.seen.last_counter(replica)
        and not (@has_gap_before(tag) and before.has_gap_before(tag))
    }
  }
}

// Whether a snapshot has seen a tag of the replica's own that's beyond its counter in this state.
pub spec fn Delta.is_outdated_by(self, snapshot: Delta<Item>, replica: Str) -> Bool {
  any tag: Tag {
    tag.replica == replica and snapshot.has_seen(tag) and tag.counter > @seen.last_counter(replica)
  }
}

// Whether more of a snapshot's items are missing here than the replica has counters left.
pub spec fn Delta.lacks_counters_for<Item: Key + Copy + Owned>(
  self,
  snapshot: Delta<Item>,
  replica: Str,
) -> Bool {
  claim if @holds_the_same_as(snapshot) { not result }

  missing = snapshot.live_items().difference(@live_items())
  prove if @holds_the_same_as(snapshot) { missing == SpecSet<Item>() }
  @seen.last_counter(replica) + missing.size() > Int.max_value()
}

spec fn Delta.live_items<Item: Key + Copy + Owned>(self) -> SpecSet<Item> {
  opaque

  claim every item: Item { result.has(item) == @has_item(item) }

  proof entries_are_live(@live)

  SpecSet.of(@live.entries().map(entry => entry.value))
}
