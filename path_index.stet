// Finds the live tags at or beneath a path in a nested map.

part proofs/path_index

import sorted { Iter, SortedMap, has_entry, lt }
import ./index { Index, is_ascending }
import ./room
import ./seen { Tag }
import ./tag_index { TagIndex }

// An element, and the keys that lead to it from the top of a map.
pub data Entry<K, Element> { path: List<K>, element: Element }

pub spec fn Entry.is_under<K: Equal, Element>(self, path: [K]) -> Bool { path.is_prefix_of(@path) }

// Whether the entry is at or beneath a key that comes straight after the path.
pub spec fn Entry.is_under_key<K: Equal, Element>(self, path: [K], key: K) -> Bool {
  @is_under(path) and @path.size > path.size and @path[path.size] == key
}

// Whether the entries are in order of path and then of element, with no repeats.
pub spec fn are_in_order<K: Ordered, Element: Ordered>(entries: [Entry<K, Element>]) -> Bool {
  every later in 0..entries.size {
    every earlier in 0..later { entries[earlier].is_before(entries[later]) }
  }
}

pub spec fn Entry.is_before<K: Ordered, Element: Ordered>(self, other: Entry<K, Element>) -> Bool {
  @path < other.path or (@path == other.path and @element < other.element)
}

// Paths that start with the same keys sort next to each other, so everything beneath a key is one
// range. Unlike a tree, that needs no recursion, and so a path can be of any length.
pub type PathIndex<K: Key + Ordered + Copy + Owned, Element: Key + Ordered + Copy + Owned> {
  places: SortedMap<List<K>, Index<Element>>,
}
  claim @places.is_valid()

  // Nothing is kept for a path whose elements have all been removed.
  claim every place in @places.entries() { not place.value.is_empty() }

pub fn PathIndex.new() -> PathIndex<K, Element> {
  claim every entry: Entry<K, Element> {
    every tag: Tag { not result.holds(entry, tag) }
  }

  PathIndex { places: SortedMap.new() }
}

pub PathIndex<K, Element> is TagIndex {
  spec fn holds(self, entry: Entry<K, Element>, tag: Tag) -> Bool {
    @places.value_of(entry.path) is some(place) and place.holds(entry.element, tag)
  }

  fn add(edit self, entry: Entry<K, Element>, tag: Tag) {
    claim every e: Entry<K, Element> {
      every t: Tag {
        @holds(e, t) == ((old self).holds(e, t) or (e == entry and t == tag))
      }
    }

    proof @places.is_ascending_when_valid()
    edit place = @places.get(entry.path) else {
      var first = Index<Element>.new()
      first.add(entry.element, tag)
      _ = room.put(edit @places, entry.path, first)
      return
    }

    place.add(entry.element, tag)
  }

  fn remove(edit self, entry: Entry<K, Element>, tag: Tag) {
    claim every e: Entry<K, Element> {
      every t: Tag {
        @holds(e, t) == ((old self).holds(e, t) and not (e == entry and t == tag))
      }
    }

    edit place = @places.get(entry.path) else return
    place.remove(entry.element, tag)

    // Without this step, the proof for Int keys needs a long search.
    prove @places.is_valid() by { (old @places).is_ascending_when_valid() }
    if place.is_empty() { _ = @places.remove(entry.path) }
  }
}

pub spec fn PathIndex.has(self, entry: Entry<K, Element>) -> Bool {
  any tag: Tag { @holds(entry, tag) }
}

pub fn PathIndex.is_empty(self) -> Bool {
  claim result == every entry: Entry<K, Element> { not @has(entry) }

  proof if @places.size > 0 { @has_entry_at(@places.entries()[0]) }
  @places.is_empty()
}

// Returns the index of the elements that are at exactly this path, if there are any.
pub fn PathIndex.at(self, path: List<K>) -> read Index<Element>? { @places.get(path) }

pub fn PathIndex.has_any_under(self, path: List<K>) -> Bool {
  claim result == any entry: Entry<K, Element> { entry.is_under(path) and @has(entry) }

  next = @places.iter().at_least(path).first() else return false
  proof @has_entry_at(next)
  prove every place in @places.entries() {
    if path.is_prefix_of(place.key) and not path.is_prefix_of(next.key) { lt(place.key, next.key) }
  } by {
    extensions_are_adjacent(path, place.key, next.key)
  }

  starts_with(next.key, path)
}

pub fn PathIndex.tags_under(self, path: List<K>) -> List<Tag> {
  claim every tag: Tag {
    result.has(tag) == any entry: Entry<K, Element> { entry.is_under(path) and @holds(entry, tag) }
  }

  places = @under(path)
  spec all = places.entries()
  var tags = List<Tag>()
  for at, place in places {
    invariant identical(_rest.remaining(), all[at..])
    invariant every tag in tags {
      any entry: Entry<K, Element> { entry.is_under(path) and @holds(entry, tag) }
    }

    invariant every done in all[..at] {
      every element: Element {
        every tag: Tag {
          if done.value.holds(element, tag) { tags.has(tag) }
        }
      }
    }

    prove every element: Element {
      every tag: Tag {
        spec entry = Entry { path: place.key, element }
        if place.value.holds(element, tag) { entry.is_under(path) and @holds(entry, tag) }
      }
    }

    tags.append(place.value.all_tags())
  }

  tags
}

// Returns the entries in order of path, and then of element.
pub fn PathIndex.entries_under(self, path: List<K>) -> List<Entry<K, Element>> {
  claim every entry: Entry<K, Element> {
    result.has(entry) == (entry.is_under(path) and @has(entry))
  }

  claim are_in_order(result)

  places = @under(path)
  spec all = places.entries()
  proof keys_ascend(places)
  var entries = List<Entry<K, Element>>()
  for at, place in places {
    invariant identical(_rest.remaining(), all[at..])
    invariant every entry: Entry<K, Element> {
      entries.has(entry) == (@has(entry) and any done in 0..at { all[done].key == entry.path })
    }

    invariant are_in_order(entries)

    prove identical(place, all[at])
    prove every done in 0..at { lt(all[done].key, all[at].key) }
    prove every entry in entries { entry.path < place.key }
    elements = place.value.elements()
    prove every element: Element {
      elements.has(element) == @has(Entry { path: place.key, element })
    }

    push_entries(edit entries, place.key, elements)
  }

  entries
}

fn push_entries<K: Key + Ordered + Copy + Owned, Element: Key + Ordered + Copy + Owned>(
  edit entries: List<Entry<K, Element>>,
  path: List<K>,
  elements: [Element],
) {
  claim every entry: Entry<K, Element> {
    entries.has(entry)
      == ((old entries).has(entry) or (entry.path == path and elements.has(entry.element)))
  }

  claim if are_in_order(old entries)
      and is_ascending(elements)
      and (every entry in old entries { entry.path < path }) {
    are_in_order(entries)
  }

  for element in elements { entries.push(Entry { path, element }) }
}

// Returns each key that comes straight after the path, once and in ascending order.
pub fn PathIndex.keys_under(self, path: List<K>) -> List<K> {
  claim every key: K {
    result.has(key)
      == any entry: Entry<K, Element> { entry.is_under_key(path, key) and @has(entry) }
  }

  claim is_ascending(result)

  places = @under(path)
  spec all = places.entries()
  proof keys_ascend(places)
  var keys = List<K>()
  for at, place in places {
    invariant identical(_rest.remaining(), all[at..])
    invariant every key: K {
      keys.has(key) == any done in 0..at { key_after(path, all[done].key) == some(key) }
    }

    invariant is_ascending(keys)

    prove identical(place, all[at])
    prove every done in 0..at { lt(all[done].key, all[at].key) }
    prove every done in 0..at { are_next_keys_in_order(path, all[done].key, all[at].key) } by {
      next_keys_are_in_order(path, all[done].key, all[at].key)
    }

    if place.key.get(path.size) is some(key) and keys.last() != key { keys.push(key) }
  }

  prove every place in all {
    any entry: Entry<K, Element> { entry.path == place.key and @has(entry) }
  } by {
    @has_entry_at(place)
  }

  keys
}

// Returns the places that are at or beneath a path.
fn PathIndex.under(self, path: List<K>) -> Iter<List<K>, Index<Element>> {
  claim result.is_valid() and not result.is_reversed()
  claim every place in result.entries() {
    path.is_prefix_of(place.key) and has_entry(@places.entries(), place)
  }

  claim every place in @places.entries() {
    if path.is_prefix_of(place.key) { has_entry(result.entries(), place) }
  }

  onward = @places.iter().at_least(path)
  past = onward.first_where(place => not starts_with(place.key, path)) else return onward
  prove every place in @places.entries() {
    if path.is_prefix_of(place.key) { lt(place.key, past.key) }
  } by {
    extensions_are_adjacent(path, place.key, past.key)
  }

  onward.less_than(past.key)
}

fn starts_with<K: Equal>(path: [K], prefix: [K]) -> Bool {
  claim result == prefix.is_prefix_of(path)

  path.first_items(prefix.size) == prefix
}
