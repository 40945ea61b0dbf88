// Finds the live tags at or beneath a path in a nested map.

import sorted { Iter, SortedMap, has_entry, lt }
import ./delta { Changes, lists }
import ./index { Index }
import ./seen { Tag }

// An element, and the keys that lead to it from the top of a map.
pub data Entry<K, Element> { path: List<K>, element: Element }

pub spec fn Entry.is_under<K: Equal, Element>(self, path: [K]) -> Bool { path.is_prefix_of(@path) }

// Paths that start with the same keys sort next to each other, so everything beneath a key is one
// range. Unlike a tree, that needs no recursion, and so a path can be of any length.
pub type PathIndex<K: Key + Ordered + Copy + Owned, Element: Key + Ordered + Copy + Owned> {
  places: SortedMap<List<K>, Index<Element>>,
}
  claim @places.is_valid()

  // Nothing is kept for a path whose elements have all been removed.
  claim every place in @places.entries() { not place.value.is_empty() }

pub fn PathIndex.new() -> PathIndex<K, Element> {
  claim every entry: Entry<K, Element> {
    every tag: Tag { not result.holds(entry, tag) }
  }

  PathIndex { places: SortedMap.new() }
}

pub spec fn PathIndex.holds(self, entry: Entry<K, Element>, tag: Tag) -> Bool {
  @places.value_of(entry.path) is some(place) and place.holds(entry.element, tag)
}

fn PathIndex.add(edit self, entry: Entry<K, Element>, tag: Tag) {
  claim every e: Entry<K, Element> {
    every t: Tag {
      @holds(e, t) == ((old self).holds(e, t) or (e == entry and t == tag))
    }
  }

  @places.get_or_insert(entry.path, Index.new()).add(entry.element, tag)
}

fn PathIndex.remove(edit self, entry: Entry<K, Element>, tag: Tag) {
  claim every e: Entry<K, Element> {
    every t: Tag {
      @holds(e, t) == ((old self).holds(e, t) and not (e == entry and t == tag))
    }
  }

  edit place = @places.get(entry.path) else return
  place.remove(entry.element, tag)
  if place.is_empty() { _ = @places.remove(entry.path) }
}

// Follows what a merge did to the state that this is an index of.
internal fn PathIndex.update(edit self, changes: Changes<Entry<K, Element>>) {
  claim every e: Entry<K, Element> {
    every t: Tag {
      @holds(e, t)
        == (lists(changes.gained, e, t)
          or ((old self).holds(e, t) and not lists(changes.dropped, e, t)))
    }
  }

  for at, addition in changes.dropped {
    invariant every e: Entry<K, Element> {
      every t: Tag {
        @holds(e, t) == ((old self).holds(e, t) and not lists(changes.dropped[..at], e, t))
      }
    }

    @remove(addition.item, addition.tag)
  }

  spec kept = self
  for at, addition in changes.gained {
    invariant every e: Entry<K, Element> {
      every t: Tag {
        @holds(e, t) == (kept.holds(e, t) or lists(changes.gained[..at], e, t))
      }
    }

    @add(addition.item, addition.tag)
  }
}

pub fn PathIndex.is_empty(self) -> Bool { @places.is_empty() }

// Returns the index of the elements that are at exactly this path, if there are any.
pub fn PathIndex.at(self, path: List<K>) -> read Index<Element>? { @places.get(path) }

pub fn PathIndex.has_any_under(self, path: List<K>) -> Bool {
  @places.iter().at_least(path).first() is some(place) and starts_with(place.key, path)
}

pub fn PathIndex.tags_under(self, path: List<K>) -> List<Tag> {
  claim every tag: Tag {
    result.has(tag) == any entry: Entry<K, Element> { entry.is_under(path) and @holds(entry, tag) }
  }

  places = @under(path)
  spec all = places.entries()
  var tags = List<Tag>()
  for at, place in places {
    invariant identical(_rest.remaining(), all[at..])
    invariant every tag in tags {
      any entry: Entry<K, Element> { entry.is_under(path) and @holds(entry, tag) }
    }

    invariant every done in all[..at] {
      every element: Element {
        every tag: Tag {
          if done.value.holds(element, tag) { tags.has(tag) }
        }
      }
    }

    prove every element: Element {
      every tag: Tag {
        spec entry = Entry { path: place.key, element }
        if place.value.holds(element, tag) { entry.is_under(path) and @holds(entry, tag) }
      }
    }

    tags.append(place.value.all_tags())
  }

  tags
}

// Returns the entries in order of path, and then of element.
pub fn PathIndex.entries_under(self, path: List<K>) -> List<Entry<K, Element>> {
  var entries = List<Entry<K, Element>>()
  for place in @under(path) {
    for element in place.value.elements() { entries.push(Entry { path: place.key, element }) }
  }

  entries
}

// Returns each key that comes straight after the path, once and in ascending order.
pub fn PathIndex.keys_under(self, path: List<K>) -> List<K> {
  var keys = List<K>()
  for place in @under(path) {
    if place.key.get(path.size) is some(key) and keys.last() != key { keys.push(key) }
  }

  keys
}

// Returns the places that are at or beneath a path.
fn PathIndex.under(self, path: List<K>) -> Iter<List<K>, Index<Element>> {
  claim result.is_valid() and not result.is_reversed()
  claim every place in result.entries() {
    path.is_prefix_of(place.key) and has_entry(@places.entries(), place)
  }

  claim every place in @places.entries() {
    if path.is_prefix_of(place.key) { has_entry(result.entries(), place) }
  }

  onward = @places.iter().at_least(path)
  past = onward.first_where(place => not starts_with(place.key, path)) else return onward
  prove every place in @places.entries() {
    if path.is_prefix_of(place.key) { lt(place.key, past.key) }
  } by {
    extensions_are_adjacent(path, place.key, past.key)
  }

  onward.less_than(past.key)
}

fn starts_with<K: Equal>(path: [K], prefix: [K]) -> Bool {
  claim result == prefix.is_prefix_of(path)

  path.first_items(prefix.size) == prefix
}

// The paths that start with a prefix all sort before any later path that doesn't.
proof fn extensions_are_adjacent<K: Key + Ordered + Copy + Owned>(
  prefix: List<K>,
  inside: List<K>,
  past: List<K>,
) {
  require prefix.is_prefix_of(inside), not prefix.is_prefix_of(past), not lt(past, prefix)

  claim lt(inside, past)
}
