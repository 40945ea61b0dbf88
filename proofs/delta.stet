// The lemmas that delta.stet's proofs use.

part of delta

// Looking up an entry's tag finds that entry's item.
proof fn entries_are_live<Item: Equal + Copy + Owned>(live: SortedMap<Tag, Item>) {
  require live.is_valid()

  claim every entry in live.entries() { live.value_of(entry.key) == some(entry.value) }

  live.is_ascending_when_valid()
}

spec fn Delta.conflicts_at(self, tag: Tag, other: Delta<Item>) -> Bool {
  opaque
  @item_at(tag) is some(own) and other.item_at(tag) is some(theirs) and own != theirs
}

// To find a conflict, it's enough to look at the tags that are live in one of the two deltas.
proof fn Delta.conflict_is_at_an_entry(self, other: Delta<Item>) {
  spec all = other.live.entries()

  claim if @conflicts_with(other) {
    any at in 0..all.size { @conflicts_at(all[at].key, other) }
  }

  prove every tag: Tag {
    if other.item_at(tag) is not none {
      any at in 0..all.size { all[at].key == tag }
    }
  }

  prove if @conflicts_with(other) {
    any tag: Tag { @conflicts_at(tag, other) and other.item_at(tag) is not none }
  }
}

// If `within` is just the entries whose tags are in a run, its additions are the run's live ones.
proof fn additions_cover_run<Item: Equal + Copy + Owned>(
  live: SortedMap<Tag, Item>,
  run: Run,
  within: [sorted.Entry<Tag, Item>],
  additions: [Addition<Item>],
) {
  require live.is_valid(), additions.size == within.size
  require every at in 0..within.size {
    additions[at].tag == within[at].key and additions[at].item == within[at].value
  }

  require every entry in within { run.has(entry.key) and has_entry(live.entries(), entry) }
  require every entry in live.entries() {
    if run.has(entry.key) { has_entry(within, entry) }
  }

  claim every addition in additions {
    live.value_of(addition.tag) == some(addition.item) and run.has(addition.tag)
  }

  claim every tag: Tag {
    if live.value_of(tag) is not none and run.has(tag) { has_tag(additions, tag) }
  }

  prove every entry in live.entries() {
    if run.has(entry.key) { has_tag(additions, entry.key) }
  }
}
