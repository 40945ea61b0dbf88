// Adds to a SortedMap, which panics if it already has 2^48 entries. That's the one panic that this
// package allows, and a claim can only name it as an exception if it's in a function of ours.

import sorted { SortedMap }

pub fn put<K: Key + Ordered, V>(edit map: SortedMap<K, V>, take key: K, take value: V) -> V? {
  if map.size >= Size.max_items() { table_is_full() }
  put_with_room(edit map, key, value)
}

pub fn table_is_full() -> never { panic("a table has 2^48 entries") }

// The prover only rules out the map's own panic when the limit is a `require`.
fn put_with_room<K: Key + Ordered, V>(edit map: SortedMap<K, V>, take key: K, take value: V) -> V? {
  require map.size < Size.max_items()

  claim never panics

  map.put(key, value)
}
