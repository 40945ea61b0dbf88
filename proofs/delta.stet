// What delta.stet's proofs use.

part of delta

// Looking up an entry's tag finds that entry's item.
proof fn entries_are_live<Item: Equal + Copy + Owned>(live: SortedMap<Tag, Item>) {
  require live.is_valid()

  claim every entry in live.entries() { live.value_of(entry.key) == some(entry.value) }
}

// A set that has just the members of a difference is the same size as it.
proof fn difference_is_counted<Item: Key + Copy + Owned>(
  items: Set<Item>,
  these: SpecSet<Item>,
  those: SpecSet<Item>,
) {
  require every item: Item { items.has(item) == (these.has(item) and not those.has(item)) }

  claim items.size == these.difference(those).size()
}
