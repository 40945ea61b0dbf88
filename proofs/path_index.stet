// The lemmas that path_index.stet's proofs use.

part of path_index

// The paths that start with a prefix all sort before any later path that doesn't.
proof fn extensions_are_adjacent<K: Key + Ordered + Copy + Owned>(
  prefix: List<K>,
  inside: List<K>,
  past: List<K>,
) {
  require prefix.is_prefix_of(inside), not prefix.is_prefix_of(past), not lt(past, prefix)

  claim lt(inside, past)
}

// Paths that share a prefix sort by the key that follows it.
proof fn next_keys_are_in_order<K: Key + Ordered + Copy + Owned>(
  prefix: List<K>,
  earlier: List<K>,
  later: List<K>,
) {
  require prefix.is_prefix_of(earlier), prefix.is_prefix_of(later), lt(earlier, later)

  claim are_next_keys_in_order(prefix, earlier, later)
}

spec fn are_next_keys_in_order<K: Key + Ordered + Copy + Owned>(
  prefix: [K],
  earlier: [K],
  later: [K],
) -> Bool {
  if key_after(prefix, earlier) is some(a) and key_after(prefix, later) is some(b) {
    a <= b
  } else {
    true
  }
}

spec fn key_after<K: Key + Ordered + Copy + Owned>(prefix: [K], path: [K]) -> K? {
  if path.size > prefix.size { some(path[prefix.size]) } else { none }
}

// No place is empty, so each one has an entry to show for it.
proof fn PathIndex.has_entry_at(self, place: sorted.Entry<List<K>, Index<Element>>) {
  require has_entry(@places.entries(), place)

  claim any entry: Entry<K, Element> { entry.path == place.key and @has(entry) }

  prove every element: Element {
    every tag: Tag {
      if place.value.holds(element, tag) { @has(Entry { path: place.key, element }) }
    }
  }
}

proof fn keys_ascend<K: Key + Ordered, V>(places: Iter<K, V>) {
  require places.is_valid()

  claim every later in 0..places.entries().size {
    every earlier in 0..later {
      lt(places.entries()[earlier].key, places.entries()[later].key)
    }
  }

  places.is_ascending_when_valid()
  unfold sorted.is_ascending(places.entries())
}
