// What going back to a snapshot does for a replica, and for the others.

part of proved

// A replica that goes back holds what one restored from the snapshot would. So does a twin that
// stood the same, once it applies the delta.
pub fn sets_go_back(
  edit set: Words,
  edit twin: Words,
  summary: Summary,
  save: Delta<Text>,
) -> Bool {
  proved require set.snapshot().is_summarized_by(summary), twin.snapshot().stands(:same, summary)
  proved require not twin.snapshot().conflicts_with(set.snapshot())

  claim fails
    == ((old set).snapshot().is_outdated_by(save, old set.replica)
      or (old set).snapshot().lacks_counters_for(save, old set.replica))
  claim if succeeds { result and twin.snapshot().means_the_same_as(set.snapshot()) }

  twin.apply(set.go_back_to(save))
  prove twin.snapshot().means_the_same_as(set.snapshot())
  restored = Words.restore("restored", save)
  proof order_is_unique(set.elements(), restored.elements())
  proof order_is_unique(twin.elements(), set.elements())
  set.elements() == restored.elements() and twin.elements() == restored.elements()
}

pub fn maps_go_back(
  edit map: Lists,
  edit twin: Lists,
  summary: Summary,
  save: MapDelta<Text, Text>,
  path: List<Text>,
) -> Bool {
  proved require map.snapshot().is_summarized_by(summary), twin.snapshot().stands(:same, summary)
  proved require not twin.snapshot().conflicts_with(map.snapshot())

  claim fails
    == ((old map).snapshot().is_outdated_by(save, old map.replica)
      or (old map).snapshot().lacks_counters_for(save, old map.replica))
  claim if succeeds { result and twin.snapshot().means_the_same_as(map.snapshot()) }

  twin.apply(map.go_back_to(save))
  prove twin.snapshot().means_the_same_as(map.snapshot())
  restored = Lists.restore("restored", save)
  proof entry_order_is_unique(map.entries(path), restored.entries(path))
  proof entry_order_is_unique(twin.entries(path), map.entries(path))
  map.entries(path) == restored.entries(path) and twin.entries(path) == restored.entries(path)
}

// Going back to what's already held changes nothing. It returns an empty delta, unless the replica
// is out of date.
pub fn set_stays_put(edit set: Words, save: Delta<Text>) -> Delta<Text> {
  proved require set.snapshot().holds_the_same_as(save)

  claim fails == (old set).snapshot().is_outdated_by(save, old set.replica)
  claim set.snapshot().means_the_same_as((old set).snapshot())
  claim if succeeds {
    every tag: Tag { not result.has_seen(tag) }
  }

  delta = set.go_back_to(save)
  proof no_difference_is_empty(delta, (old set).snapshot(), save)
  delta
}

pub fn map_stays_put(edit map: Lists, save: MapDelta<Text, Text>) -> MapDelta<Text, Text> {
  proved require map.snapshot().holds_the_same_as(save)

  claim fails == (old map).snapshot().is_outdated_by(save, old map.replica)
  claim map.snapshot().means_the_same_as((old map).snapshot())
  claim if succeeds {
    every tag: Tag { not result.has_seen(tag) }
  }

  map.go_back_to(save)
}

// Without this lemma, the proof of `set_stays_put` needs a long search.
proof fn no_difference_is_empty<Item: Equal + Copy + Owned>(
  delta: Delta<Item>,
  before: Delta<Item>,
  save: Delta<Item>,
) {
  require before.holds_the_same_as(save), delta.is_difference_of(before, save)

  claim every tag: Tag { not delta.has_seen(tag) }

  prove every tag: Tag {
    if delta.item_at(tag) is some(item) { delta.has_item(item) }
  }
}

// Wherever the delta is applied, nobody loses an addition of an element that the snapshot holds, or
// one that the replica hadn't seen.
pub fn set_going_back_harms_nobody(
  edit set: Words,
  edit anyone: Words,
  save: Delta<Text>,
  tag: Tag,
) {
  proved require not anyone.snapshot().conflicts_with(set.snapshot())

  claim if (old anyone).snapshot().item_at(tag) is some(element)
      and (save.has_item(element) or not (old set).snapshot().has_seen(tag)) {
    anyone.snapshot().item_at(tag) == some(element)
  }

  anyone.apply(set.go_back_to(save))
}

pub fn map_going_back_harms_nobody(
  edit map: Lists,
  edit anyone: Lists,
  save: MapDelta<Text, Text>,
  tag: Tag,
) {
  proved require not anyone.snapshot().conflicts_with(map.snapshot())

  claim if (old anyone).snapshot().item_at(tag) is some(entry)
      and (save.has_item(entry) or not (old map).snapshot().has_seen(tag)) {
    anyone.snapshot().item_at(tag) == some(entry)
  }

  anyone.apply(map.go_back_to(save))
}

// Once a replica has gone back to a peer's snapshot, that peer takes in its next addition.
// Nothing is asked of either, so the replica may come from a save that's out of date.
pub fn set_is_heard_after_going_back(edit set: Words, edit peer: Words, element: Text) {
  claim never fails TagReused
  claim if succeeds { peer.has(element) }

  _ = set.go_back_to(peer.snapshot())
  peer.apply(set.add(element))
}

pub fn map_is_heard_after_going_back(
  edit map: Lists,
  edit peer: Lists,
  path: List<Text>,
  element: Text,
) {
  claim never fails TagReused
  claim if succeeds { peer.has(path, element) }

  _ = map.go_back_to(peer.snapshot())
  peer.apply(map.add(path, element))
}

// Whatever the snapshot, going back opens no gap in any replica's counters.
pub fn set_going_back_skips_nothing(edit set: Words, save: Delta<Text>, tag: Tag) {
  claim if set.snapshot().has_seen(tag) and set.snapshot().has_gap_before(tag) {
    (old set).snapshot().has_seen(tag)
  }

  _ = set.go_back_to(save)
}

pub fn map_going_back_skips_nothing(edit map: Lists, save: MapDelta<Text, Text>, tag: Tag) {
  claim if map.snapshot().has_seen(tag) and map.snapshot().has_gap_before(tag) {
    (old map).snapshot().has_seen(tag)
  }

  _ = map.go_back_to(save)
}
