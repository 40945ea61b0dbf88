// How deltas merge. A replica's whole state is a delta too, so merging two deltas and applying one
// to a replica are the same operation.

part of delta

// The additions that a merge took away and brought in.
internal data Changes<Item> { dropped: List<Addition<Item>>, gained: List<Addition<Item>> }

// Merges another delta into this one, which then has the effect of both. If that fails, this one is
// left as it was.
pub fn Delta.merge(edit self, other: Delta<Item>) fails TagReused {
  claim fails == (old self).conflicts_with(other)
  claim if succeeds { @is_merge_of(old self, other) } else { identical(self, old self) }

  @check_agrees_with(other)
  _ = @absorb(other)
}

// Carrying on would silently lose one of the two items, and a different one on each side.
internal fn Delta.check_agrees_with(self, other: Delta<Item>) fails TagReused {
  claim fails == @conflicts_with(other)

  spec all = other.live.entries()
  for at, entry in other.live.iter() {
    // The loop goes through `all` in order, which the step below it relies on.
    invariant identical(_rest.remaining(), all[at..])

    if @live.get(entry.key) is some(own) and own != entry.value {
      fail TagReused { tag: entry.key }
    }
  }

  // Only a tag that's live in `other` can conflict, and the loop has looked at all of those.
  prove every done in 0..all.size { not @conflicts_at(all[done].key, other) }
}

// Merges a delta that's known to agree with this one. It only visits the tags that `other` has
// seen, so a small delta is quick however large this one is.
internal fn Delta.absorb(edit self, other: Delta<Item>) -> Changes<Item> {
  claim @is_merge_of(old self, other)
  claim every item: Item {
    every tag: Tag {
      (@item_at(tag) == some(item))
        == (lists(result.gained, item, tag)
          or ((old self).item_at(tag) == some(item) and not lists(result.dropped, item, tag)))
    }
  }

  changes = Changes {
    dropped: @dropped_by(other),
    gained: other.unseen_additions(tag => @seen.has(tag)),
  }

  @seen.add_all(other.seen.runs())
  remove_each(edit @live, changes.dropped)
  put_each(edit @live, changes.gained)
  changes
}

fn remove_each<Item: Equal + Copy + Owned>(
  edit live: SortedMap<Tag, Item>,
  additions: [Addition<Item>],
) {
  proved require live.is_valid()

  claim live.is_valid()
  claim every tag: Tag {
    live.value_of(tag) == if has_tag(additions, tag) { none } else { (old live).value_of(tag) }
  }

  for addition in additions { _ = live.remove(addition.tag) }
}

// Returns the additions that are live here, and that `other` has removed.
fn Delta.dropped_by(self, other: Delta<Item>) -> List<Addition<Item>> {
  claim every addition in result { @has_live(addition) and other.has_removed(addition.tag) }
  claim every tag: Tag {
    if @item_at(tag) is not none and other.has_removed(tag) { has_tag(result, tag) }
  }

  other.seen.runs()
    .flat_map(run => @additions_in(run))
    .filter(addition => not other.live.has(addition.tag))
}

// Returns the live additions whose tags are in a run.
fn Delta.additions_in(self, run: Run) -> List<Addition<Item>> {
  claim every addition in result { @has_live(addition) and run.has(addition.tag) }
  claim every tag: Tag {
    if @item_at(tag) is not none and run.has(tag) { has_tag(result, tag) }
  }

  first = Tag { replica: run.replica, counter: run.first }
  last = Tag { replica: run.replica, counter: run.last }
  additions_of(@live.iter().at_least(first).at_most(last))
}
