// Deltas, and how an edit builds one. Each other job of a delta's has a part of its own.
//
// To a delta, each tag is unseen, live or removed, and a merge only moves it forward in that order.
// A removed tag is one that's seen and isn't live, so it takes no room of its own.

part bookkeeping, catch_up, delta_terms, failures, go_back, merge, plain, proofs/delta

import bytes { Bytes }
import json { Json }
import sorted { Iter, SortedMap }
import ./room
import ./seen { Run, Seen, Tag, are_apart, cover }
import ./summary { Standing, Summary }

// The effect of any number of edits, to a collection of Items.
pub type Delta<Item: Equal + Copy + Owned> { live: SortedMap<Tag, Item>, seen: Seen }
  claim @live.is_valid()
  claim every entry in @live.entries() { entry.key.counter >= 1 and @seen.covers(entry.key) }

// An item, with the tag that it was added under.
pub data Addition<Item> { tag: Tag, item: Item }
  where tag.counter >= 1, "must have a counter of at least 1"

// Makes an addition whose counter may be bad. It returns none where `Addition { … }` would panic.
pub fn Addition.of<Item: Owned>(take tag: Tag, take item: Item) -> Addition<Item>? {
  if tag.counter >= 1 { Addition { tag, item } } else { none }
}

// Returns a delta that changes nothing, to merge others into.
pub fn Delta.new() -> Delta<Item> {
  claim every tag: Tag { not result.has_seen(tag) }

  Delta { live: SortedMap.new(), seen: Seen.new() }
}

// Returns a delta that removes the given tags, and says nothing about any other.
internal fn Delta.removing(tags: [Tag]) -> Delta<Item> {
  require every tag in tags { tag.counter >= 1 }

  claim every tag: Tag {
    result.has_seen(tag) == tags.has(tag) and result.item_at(tag) is none
  }

  var removed = Seen.new()
  for at, tag in tags {
    invariant every other: Tag { removed.covers(other) == tags[..at].has(other) }

    removed.add(run_of(tag))
  }

  Delta { live: SortedMap.new(), seen: removed }
}

// Returns a delta that removes the given tags, and makes an addition.
internal fn Delta.replacing(tags: [Tag], take addition: Addition<Item>) -> Delta<Item> {
  require every tag in tags { tag.counter >= 1 }

  claim every tag: Tag {
    result.has_seen(tag) == (tag == (old addition).tag or tags.has(tag))
      and result.item_at(tag)
        == if tag == (old addition).tag { some((old addition).item) } else { none }
  }

  var delta = Delta<Item>.removing(tags)
  delta.record([addition])
  delta
}

// Makes additions seen and live in a delta that's being built. Unlike a merge, it takes no notice
// of what the delta already says of their tags.
fn Delta.record(edit self, additions: [Addition<Item>]) {
  proved require not reuse_a_tag(additions)

  claim every addition in additions { @has_live(addition) }
  claim every tag: Tag {
    @has_seen(tag) == ((old self).has_seen(tag) or has_tag(additions, tag))
      and (has_tag(additions, tag) or @item_at(tag) == (old self).item_at(tag))
  }

  for addition in additions { @seen.add(run_of(addition.tag)) }
  put_each(edit @live, additions)
}

// This is the half of `record` that a merge needs, since that takes in whole runs of seen tags.
fn put_each<Item: Equal + Copy + Owned>(
  edit live: SortedMap<Tag, Item>,
  additions: [Addition<Item>],
) {
  proved require live.is_valid()

  claim live.is_valid()
  claim every tag: Tag {
    if has_tag(additions, tag) {
      any addition in additions {
        addition.tag == tag and live.value_of(tag) == some(addition.item)
      }
    } else {
      live.value_of(tag) == (old live).value_of(tag)
    }
  }

  for at, addition in additions {
    invariant live.is_valid()
    invariant every tag: Tag {
      if has_tag(additions[..at], tag) {
        any done in additions[..at] { done.tag == tag and live.value_of(tag) == some(done.item) }
      } else {
        live.value_of(tag) == (old live).value_of(tag)
      }
    }

    _ = room.put(edit live, addition.tag, addition.item)
  }
}

// Returns the tag for a replica's next addition. The counter comes from what has been seen, and not
// from a field of its own, so a state can't be saved without it.
internal fn Delta.next_tag(self, replica: Str) -> Tag fails CounterExhausted {
  claim fails == @is_exhausted(replica)
  claim if succeeds { @is_next_tag(replica, result) }

  counter = @seen.last_counter(replica).checked_add(1) else fail CounterExhausted {}
  Tag { replica, counter }
}

fn run_of(tag: Tag) -> Run {
  require tag.counter >= 1

  Run { replica: tag.replica, first: tag.counter, last: tag.counter }
}

// Returns an addition for each entry, in the same order.
fn additions_of<Item: Equal + Copy + Owned>(entries: Iter<Tag, Item>) -> List<Addition<Item>> {
  proved require entries.is_valid() and not entries.is_reversed()
  proved require every entry in entries.entries() { entry.key.counter >= 1 }

  spec all = entries.entries()

  claim result.size == all.size and every at in 0..all.size {
    result[at].tag == all[at].key and result[at].item == all[at].value
  }

  entries.map((tag, item) => Addition { tag, item })
}

// Returns the additions that are live here, and that another side hasn't seen.
fn Delta.unseen_additions(self, is_seen: pure fn(Tag) -> Bool) -> List<Addition<Item>> {
  claim every addition in result { @has_live(addition) and not is_seen(addition.tag) }
  claim every tag: Tag {
    if @item_at(tag) is not none and not is_seen(tag) { has_tag(result, tag) }
  }

  unseen =
    @live.iter().filter_map((tag, item) => if is_seen(tag) { none } else { Addition { tag, item } })
  prove every entry in @live.entries() { is_seen(entry.key) or has_tag(unseen, entry.key) }
  unseen
}
