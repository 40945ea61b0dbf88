// Deltas, and how they merge. A replica's whole state is a delta too, so merging two deltas and
// applying one to a replica are the same operation.
//
// To a delta, each tag is unseen, live or removed, and a merge only moves it forward in that order.
// A removed tag is one that's seen and isn't live, so it takes no room of its own.

part catch_up, go_back, plain, proofs/delta

import bytes { Bytes }
import json { Json }
import sorted { Iter, SortedMap }
import ./room
import ./seen { Run, Seen, Tag, are_apart, cover }
import ./summary { Standing, Summary }

// The effect of any number of edits, to a collection of Items.
pub type Delta<Item: Equal + Copy + Owned> { live: SortedMap<Tag, Item>, seen: Seen }
  claim @live.is_valid()
  claim every entry in @live.entries() { entry.key.counter >= 1 and @seen.covers(entry.key) }

// An item, with the tag that it was added under.
pub data Addition<Item> { tag: Tag, item: Item }
  where tag.counter >= 1, "must have a counter of at least 1"

// Makes an addition whose counter may be bad. It returns none where `Addition { … }` would panic.
pub fn Addition.of<Item: Owned>(take tag: Tag, take item: Item) -> Addition<Item>? {
  if tag.counter >= 1 { Addition { tag, item } } else { none }
}

// The additions that a merge took away and brought in.
internal data Changes<Item> { dropped: List<Addition<Item>>, gained: List<Addition<Item>> }

// Counts all that a replica keeps track of. A gap is a stretch of one replica's tags that's missing
// though a later tag has arrived. Losing a removal, or a replica's latest delta, leaves no gap.
pub data Bookkeeping { live_tags: Int, replicas: Int, gaps: Int }

// Two different items have the same tag. Two replicas share an identity, or one was restored from a
// snapshot that's older than a delta that it had sent, or an item was changed on its way.
pub data TagReused { tag: Tag }

TagReused is Shown {
  fn text(self) -> Text {
    "replica {@tag.replica} used counter {@tag.counter} for two items"
  }
}

// A replica's counter would pass the largest Int, which in practice takes a forged delta.
pub data CounterExhausted {}

CounterExhausted is Shown {
  fn text(self) -> Text { "the replica's counter can't go any higher" }
}

// A snapshot has seen a tag of the replica's own that's beyond the replica's counter. So the
// replica came from a save that's out of date, and has to be restored under a new identity.
pub data OutOfDate {}

OutOfDate is Shown {
  fn text(self) -> Text {
    "the replica is out of date, since the snapshot has seen its later tags"
  }
}

// Returns a delta that changes nothing, to merge others into.
pub fn Delta.new() -> Delta<Item> {
  claim every tag: Tag { not result.has_seen(tag) }

  Delta { live: SortedMap.new(), seen: Seen.new() }
}

// Returns a delta that removes the given tags, and says nothing about any other.
internal fn Delta.removing(tags: [Tag]) -> Delta<Item> {
  require every tag in tags { tag.counter >= 1 }

  claim every tag: Tag {
    result.has_seen(tag) == tags.has(tag) and result.item_at(tag) is none
  }

  var removed = Seen.new()
  for at, tag in tags {
    invariant every other: Tag { removed.covers(other) == tags[..at].has(other) }

    removed.add(run_of(tag))
  }

  Delta { live: SortedMap.new(), seen: removed }
}

// Returns a delta that removes the given tags, and makes an addition.
internal fn Delta.replacing(tags: [Tag], addition: Addition<Item>) -> Delta<Item> {
  require every tag in tags { tag.counter >= 1 }

  claim every tag: Tag {
    result.has_seen(tag) == (tag == addition.tag or tags.has(tag))
      and result.item_at(tag) == if tag == addition.tag { some(addition.item) } else { none }
  }

  var delta = Delta<Item>.removing(tags)
  delta.put(addition)
  delta
}

fn Delta.put(edit self, addition: Addition<Item>) {
  @seen.add(run_of(addition.tag))
  _ = room.put(edit @live, addition.tag, addition.item)
}

// Returns the tag for a replica's next addition. The counter comes from what has been seen, and not
// from a field of its own, so a state can't be saved without it.
internal fn Delta.next_tag(self, replica: Str) -> Tag fails CounterExhausted {
  claim fails == @is_exhausted(replica)
  claim if succeeds { @is_next_tag(replica, result) }

  counter = @seen.last_counter(replica).checked_add(1) else fail CounterExhausted {}
  Tag { replica, counter }
}

fn run_of(tag: Tag) -> Run {
  require tag.counter >= 1

  Run { replica: tag.replica, first: tag.counter, last: tag.counter }
}

internal fn Delta.bookkeeping(self) -> Bookkeeping {
  claim result.counts(self)

  (replicas, gaps) = @seen.count_replicas_and_gaps()
  Bookkeeping { live_tags: @live.size, replicas, gaps }
}

// Merges another delta into this one, which then has the effect of both. If that fails, this one is
// left as it was.
pub fn Delta.merge(edit self, other: Delta<Item>) fails TagReused {
  claim fails == (old self).conflicts_with(other)
  claim if succeeds { @is_merge_of(old self, other) } else { identical(self, old self) }

  @check_agrees_with(other)
  _ = @absorb(other)
}

// Carrying on would silently lose one of the two items, and a different one on each side.
internal fn Delta.check_agrees_with(self, other: Delta<Item>) fails TagReused {
  claim fails == @conflicts_with(other)

  spec all = other.live.entries()
  for at, entry in other.live.iter() {
    invariant identical(_rest.remaining(), all[at..])

    if @live.get(entry.key) is some(own) and own != entry.value {
      fail TagReused { tag: entry.key }
    }
  }

  // Only a tag that's live in `other` can conflict, and the loop has looked at all of those.
  prove every done in 0..all.size { not @conflicts_at(all[done].key, other) }
}

// Merges a delta that's known to agree with this one. It only visits the tags that `other` has
// seen, so a small delta is quick however large this one is.
internal fn Delta.absorb(edit self, other: Delta<Item>) -> Changes<Item> {
  claim @is_merge_of(old self, other)
  claim every item: Item {
    every tag: Tag {
      (@item_at(tag) == some(item))
        == (lists(result.gained, item, tag)
          or ((old self).item_at(tag) == some(item) and not lists(result.dropped, item, tag)))
    }
  }

  changes = Changes { dropped: @dropped_by(other), gained: @gained_from(other) }
  @seen.add_all(other.seen.runs())
  remove_each(edit @live, changes.dropped)
  put_each(edit @live, changes.gained)
  changes
}

fn remove_each<Item: Equal + Copy + Owned>(
  edit live: SortedMap<Tag, Item>,
  additions: [Addition<Item>],
) {
  proved require live.is_valid()

  claim live.is_valid()
  claim every tag: Tag {
    live.value_of(tag) == if has_tag(additions, tag) { none } else { (old live).value_of(tag) }
  }

  for addition in additions { _ = live.remove(addition.tag) }
}

fn put_each<Item: Equal + Copy + Owned>(
  edit live: SortedMap<Tag, Item>,
  additions: [Addition<Item>],
) {
  proved require live.is_valid()

  claim live.is_valid()
  claim every tag: Tag {
    if has_tag(additions, tag) {
      any addition in additions {
        addition.tag == tag and live.value_of(tag) == some(addition.item)
      }
    } else {
      live.value_of(tag) == (old live).value_of(tag)
    }
  }

  for at, addition in additions {
    invariant live.is_valid()
    invariant every tag: Tag {
      if has_tag(additions[..at], tag) {
        any done in additions[..at] { done.tag == tag and live.value_of(tag) == some(done.item) }
      } else {
        live.value_of(tag) == (old live).value_of(tag)
      }
    }

    _ = room.put(edit live, addition.tag, addition.item)
  }
}

// Returns the additions that are live here, and that `other` has removed.
fn Delta.dropped_by(self, other: Delta<Item>) -> List<Addition<Item>> {
  claim every addition in result { @has_live(addition) and other.has_removed(addition.tag) }
  claim every tag: Tag {
    if @item_at(tag) is not none and other.has_removed(tag) { has_tag(result, tag) }
  }

  other.seen.runs()
    .flat_map(run => @additions_in(run))
    .filter(addition => not other.live.has(addition.tag))
}

// Returns the live additions whose tags are in a run.
fn Delta.additions_in(self, run: Run) -> List<Addition<Item>> {
  claim every addition in result { @has_live(addition) and run.has(addition.tag) }
  claim every tag: Tag {
    if @item_at(tag) is not none and run.has(tag) { has_tag(result, tag) }
  }

  first = Tag { replica: run.replica, counter: run.first }
  last = Tag { replica: run.replica, counter: run.last }
  additions_of(@live.iter().at_least(first).at_most(last))
}

// Returns an addition for each entry, in the same order.
fn additions_of<Item: Equal + Copy + Owned>(entries: Iter<Tag, Item>) -> List<Addition<Item>> {
  proved require entries.is_valid() and not entries.is_reversed()
  proved require every entry in entries.entries() { entry.key.counter >= 1 }

  spec all = entries.entries()

  claim result.size == all.size and every at in 0..all.size {
    result[at].tag == all[at].key and result[at].item == all[at].value
  }

  entries.map((tag, item) => Addition { tag, item })
}

// Returns the additions that are live in `other`, and haven't been seen here.
fn Delta.gained_from(self, other: Delta<Item>) -> List<Addition<Item>> {
  claim every addition in result { other.has_live(addition) and not @has_seen(addition.tag) }
  claim every tag: Tag {
    if other.item_at(tag) is not none and not @has_seen(tag) { has_tag(result, tag) }
  }

  gained = other.live.iter()
    .filter_map((tag, item) => if @seen.has(tag) { none } else { Addition { tag, item } })
  prove every entry in other.live.entries() { @has_seen(entry.key) or has_tag(gained, entry.key) }
  gained
}

// The package's claims are written in these terms.

// Whether these counts are exact, and account for all that a delta holds.
pub spec fn Bookkeeping.counts<Item: Equal + Copy + Owned>(self, delta: Delta<Item>) -> Bool {
  delta.live.size == @live_tags
    and delta.seen.replicas().size() == @replicas
    and delta.seen.gaps().size() == @gaps
    and delta.seen.run_count() <= @replicas + @gaps
    and (@gaps == 0) == delta.has_no_gaps()
}

pub spec fn Delta.has_seen(self, tag: Tag) -> Bool { @seen.covers(tag) }

// The item that a tag is on, if the tag is live.
pub spec fn Delta.item_at(self, tag: Tag) -> Item? { @live.value_of(tag) }

pub spec fn Delta.has_live(self, addition: Addition<Item>) -> Bool {
  @item_at(addition.tag) == some(addition.item)
}

pub spec fn Delta.has_removed(self, tag: Tag) -> Bool { @has_seen(tag) and @item_at(tag) is none }

pub spec fn Delta.has_item(self, item: Item) -> Bool {
  any tag: Tag { @item_at(tag) == some(item) }
}

pub spec fn Delta.is_exhausted(self, replica: Str) -> Bool {
  @has_seen(Tag { replica, counter: Int.max_value() })
}

// Whether a tag is a replica's own, and comes straight after the highest that has been seen from
// it.
pub spec fn Delta.is_next_tag(self, replica: Str, next: Tag) -> Bool {
  next.replica == replica and next.counter >= 1 and not @has_gap_before(next) and every tag: Tag {
    if tag.replica == replica and @has_seen(tag) { tag.counter < next.counter }
  }
}

pub spec fn Delta.has_gap_before(self, tag: Tag) -> Bool {
  tag.counter > 1 and not @has_seen(Tag { replica: tag.replica, counter: tag.counter - 1 })
}

pub spec fn Delta.has_no_gaps(self) -> Bool {
  every tag: Tag { not (@has_seen(tag) and @has_gap_before(tag)) }
}

// Whether all that's live in a delta is this item, under the replica's next tag after the state
// `before`.
pub spec fn Delta.adds_only(self, item: Item, replica: Str, before: Delta<Item>) -> Bool {
  every tag: Tag {
    if @item_at(tag) is some(added) { added == item and before.is_next_tag(replica, tag) }
  }
}

pub spec fn Delta.means_the_same_as(self, other: Delta<Item>) -> Bool {
  every tag: Tag {
    @has_seen(tag) == other.has_seen(tag) and @item_at(tag) == other.item_at(tag)
  }
}

pub spec fn Delta.conflicts_with(self, other: Delta<Item>) -> Bool {
  any tag: Tag {
    @item_at(tag) is some(own) and other.item_at(tag) is some(theirs) and own != theirs
  }
}

// A merge has seen what either side has, and a tag is live in it unless either side removed it.
pub spec fn Delta.is_merge_of(self, a: Delta<Item>, b: Delta<Item>) -> Bool {
  every tag: Tag {
    @has_seen(tag) == (a.has_seen(tag) or b.has_seen(tag))
      and @item_at(tag)
        == if a.has_removed(tag) or b.has_removed(tag) {
          none
        } else if a.has_seen(tag) {
          a.item_at(tag)
        } else {
          b.item_at(tag)
        }
  }
}

internal spec fn has_tag<Item>(additions: [Addition<Item>], tag: Tag) -> Bool {
  any addition in additions { addition.tag == tag }
}

internal spec fn lists<Item: Equal>(additions: [Addition<Item>], item: Item, tag: Tag) -> Bool {
  any addition in additions { addition.tag == tag and addition.item == item }
}
