// One replica of a nested map, which is an add-wins set of entries that each carry their whole
// path. Keys have no tags of their own, so removing one can't take an addition that it hadn't seen.

import ./delta { Addition, Bookkeeping, CounterExhausted, Delta, OutOfDate, TagReused }
import ./index { is_ascending }
import ./path_index { Entry, PathIndex, are_in_order }
import ./seen { Tag }
import ./summary { Standing, Summary }
import ./tag_index { TagIndex }

pub type MapDelta<K: Key + Ordered + Copy + Owned, Element: Key + Ordered + Copy + Owned> =
  Delta<Entry<K, Element>>

// Every path of keys can hold both a set of elements and further keys. A key exists while some
// element is at it or beneath it. The empty path is the top of the map.
//
// It can't be copied, since two copies would give the same tag to different additions.
pub unique type NestedMap<K: Key + Ordered + Copy + Owned, Element: Key + Ordered + Copy + Owned> {
  pub readonly replica: Text,
  state: MapDelta<K, Element>,
  index: PathIndex<K, Element>,
}
  claim every entry: Entry<K, Element> {
    every tag: Tag {
      @index.holds(entry, tag) == (@state.item_at(tag) == some(entry))
    }
  }

// Returns an empty map. No other replica of it may ever have had the same identity.
pub fn NestedMap.new(replica: Str) -> NestedMap<K, Element> {
  claim result.replica == replica and every tag: Tag { not result.state.has_seen(tag) }

  NestedMap { replica, state: Delta.new(), index: PathIndex.new() }
}

// Returns true if the set at a path has this element.
pub fn NestedMap.has(self, path: List<K>, element: Element) -> Bool {
  claim result == @state.has_item(Entry { path, element })

  @index.at(path) is some(place) and place.has(element)
}

// Returns true if any element is at the path or beneath it.
pub fn NestedMap.has_key(self, path: List<K>) -> Bool {
  claim result == any entry: Entry<K, Element> { entry.is_under(path) and @state.has_item(entry) }

  @index.has_any_under(path)
}

// Returns the elements that are at exactly this path, in ascending order.
pub fn NestedMap.elements(self, path: List<K>) -> List<Element> {
  claim every element: Element {
    result.has(element) == @state.has_item(Entry { path, element })
  }

  claim is_ascending(result)

  if @index.at(path) is some(place) { place.elements() } else { [] }
}

// Returns the keys that are directly beneath a path, in ascending order. It visits every path
// that's beneath this one.
pub fn NestedMap.keys(self, path: List<K>) -> List<K> {
  claim every key: K {
    result.has(key)
      == any entry: Entry<K, Element> { entry.is_under_key(path, key) and @state.has_item(entry) }
  }

  claim is_ascending(result)

  @index.keys_under(path)
}

// Returns everything at or beneath a path, in order of path and then of element.
pub fn NestedMap.entries(self, path: List<K>) -> List<Entry<K, Element>> {
  claim every entry: Entry<K, Element> {
    result.has(entry) == (entry.is_under(path) and @state.has_item(entry))
  }

  claim are_in_order(result)

  @index.entries_under(path)
}

pub fn NestedMap.is_empty(self) -> Bool {
  claim result == every entry: Entry<K, Element> { not @state.has_item(entry) }

  @index.is_empty()
}

// Adds an element to the set at a path, and returns the delta to send. Adding one that's already
// there still counts as an edit, since it protects the element from a concurrent removal.
pub fn NestedMap.add(edit self, path: List<K>, element: Element) -> MapDelta<K, Element>
    fails CounterExhausted {
  spec entry = Entry { path, element }

  claim fails == (old @state).is_exhausted(@replica)
  claim if succeeds {
    @state.is_merge_of(old @state, result) and @state.has_item(entry)
  } else {
    identical(@state, old @state)
  }

  claim if succeeds { result.adds_only(entry, @replica, old @state) }
  claim if succeeds {
    every tag: Tag {
      result.has_removed(tag) == ((old @state).item_at(tag) == some(entry))
    }
  }

  addition = Addition { tag: @state.next_tag(@replica), item: Entry { path, element } }
  delta = Delta.replacing(@tags_of(path, element), addition)
  @absorb(delta)
  delta
}

// Replaces all that this replica has seen at or beneath a path with one element, and returns the
// delta to send. If several replicas do that concurrently, the path keeps all of their elements.
pub fn NestedMap.put(edit self, path: List<K>, element: Element) -> MapDelta<K, Element>
    fails CounterExhausted {
  spec entry = Entry { path, element }

  claim fails == (old @state).is_exhausted(@replica)
  claim if succeeds {
    @state.is_merge_of(old @state, result) and @state.has_item(entry)
  } else {
    identical(@state, old @state)
  }

  claim if succeeds { result.adds_only(entry, @replica, old @state) }
  claim if succeeds {
    every tag: Tag {
      result.has_removed(tag) == is_live_under(old @state, path, tag)
    }
  }

  addition = Addition { tag: @state.next_tag(@replica), item: Entry { path, element } }
  delta = Delta.replacing(@tags_under(path), addition)
  @absorb(delta)
  delta
}

// Removes the additions of an element at a path that this replica has seen, and returns the delta
// to send.
pub fn NestedMap.remove(edit self, path: List<K>, element: Element) -> MapDelta<K, Element> {
  spec entry = Entry { path, element }

  claim @state.is_merge_of(old @state, result) and not @state.has_item(entry)
  claim every tag: Tag {
    result.item_at(tag) is none
      and result.has_seen(tag) == ((old @state).item_at(tag) == some(entry))
  }

  delta = MapDelta<K, Element>.removing(@tags_of(path, element))
  @absorb(delta)
  delta
}

// Removes all that this replica has seen at or beneath a path, and returns the delta to send. The
// empty path clears the map.
pub fn NestedMap.remove_key(edit self, path: List<K>) -> MapDelta<K, Element> {
  claim @state.is_merge_of(old @state, result)
  claim every tag: Tag {
    result.item_at(tag) is none and result.has_seen(tag) == is_live_under(old @state, path, tag)
  }

  delta = MapDelta<K, Element>.removing(@tags_under(path))
  @absorb(delta)
  delta
}

// Makes this map hold just the elements that a snapshot holds, at the same paths, and returns the
// delta to send. The snapshot may be from any replica of this map, and of any age, unless it has
// seen a tag of this replica's beyond its counter. An entry that's in both is left alone. If this
// fails, the map is left as it was.
pub fn NestedMap.go_back_to(edit self, snapshot: MapDelta<K, Element>) -> MapDelta<K, Element>
    fails OutOfDate | CounterExhausted {
  spec is_out_of_date = (old @state).is_outdated_by(snapshot, old @replica)

  claim fails == (is_out_of_date or (old @state).lacks_counters_for(snapshot, @replica))
  claim (fails OutOfDate {}) == is_out_of_date
  claim if succeeds {
    @state.is_merge_of(old @state, result) and @state.holds_the_same_as(snapshot)
  } else {
    identical(@state, old @state)
  }

  claim if succeeds { result.is_difference_of(old @state, snapshot) }
  claim if succeeds { result.adds_under_next_tags(@replica, old @state) }

  delta = @state.edit_back_to(snapshot, @replica)
  @absorb(delta)
  delta
}

// Applies a delta from any replica of this map. Deltas can come in any order, and any number of
// times. If this fails, the map is left as it was.
pub fn NestedMap.apply(edit self, delta: MapDelta<K, Element>) fails TagReused {
  claim fails == (old @state).conflicts_with(delta)
  claim if succeeds { @state.is_merge_of(old @state, delta) } else { identical(@state, old @state) }

  @state.check_agrees_with(delta)
  @absorb(delta)
}

// Returns the whole state as one delta. Save it for `restore`, or send it to a replica that's new
// or has missed some deltas. It has this replica's latest tags, so save it before you send it.
pub fn NestedMap.snapshot(self) -> MapDelta<K, Element> {
  claim identical(result, @state)

  @state
}

// Brings a replica back from its snapshot, with its counter. To keep its identity, it has to have
// every addition that it ever sent. If you can't be sure of that, give it a new identity.
pub fn NestedMap.restore(replica: Str, snapshot: MapDelta<K, Element>) -> NestedMap<K, Element> {
  claim result.replica == replica and result.state.means_the_same_as(snapshot)

  var restored = NestedMap<K, Element>.new(replica)
  restored.absorb(snapshot)
  restored
}

// Returns which tags have been seen here, and which of those are live, for another side to answer.
pub fn NestedMap.summary(self) -> Summary {
  claim @state.is_summarized_by(result)

  @state.summary()
}

// Returns just what the maker of a summary lacks, whoever made those edits. Like a snapshot, it may
// have this replica's latest tags, so save before you send it.
pub fn NestedMap.answer(self, asker: Summary) -> MapDelta<K, Element> {
  claim result.is_answer_of(@state, asker)

  @state.answer(asker)
}

// Returns where this replica stands to the maker of a summary.
pub fn NestedMap.standing(self, other: Summary) -> Standing {
  claim @state.stands(result, other)

  @state.standing(other)
}

pub fn NestedMap.bookkeeping(self) -> Bookkeeping {
  claim result.counts(@state)

  @state.bookkeeping()
}

fn NestedMap.absorb(edit self, delta: MapDelta<K, Element>) {
  claim @state.is_merge_of(old @state, delta)

  changes = @state.absorb(delta)
  @index.update(changes)
}

fn NestedMap.tags_of(self, path: List<K>, element: Element) -> List<Tag> {
  claim every tag: Tag {
    result.has(tag) == (@state.item_at(tag) == some(Entry { path, element }))
  }

  spec entry = Entry { path, element }
  prove every tag: Tag {
    @index.holds(entry, tag) == (@state.item_at(tag) == some(entry))
  }

  if @index.at(path) is some(place) { place.tags_of(element) } else { [] }
}

fn NestedMap.tags_under(self, path: List<K>) -> List<Tag> {
  claim every tag: Tag { result.has(tag) == is_live_under(@state, path, tag) }

  @index.tags_under(path)
}

spec fn is_live_under<K: Key + Ordered + Copy + Owned, Element: Key + Ordered + Copy + Owned>(
  state: MapDelta<K, Element>,
  path: [K],
  tag: Tag,
) -> Bool {
  state.item_at(tag) is some(entry) and entry.is_under(path)
}
