// What delta.stet's proofs use.

part of delta

// Looking up an entry's tag finds that entry's item.
proof fn entries_are_live<Item: Equal + Copy + Owned>(live: SortedMap<Tag, Item>) {
  require live.is_valid()

  claim every entry in live.entries() { live.value_of(entry.key) == some(entry.value) }
}

spec fn Delta.conflicts_at(self, tag: Tag, other: Delta<Item>) -> Bool {
  opaque
  @item_at(tag) is some(own) and other.item_at(tag) is some(theirs) and own != theirs
}
