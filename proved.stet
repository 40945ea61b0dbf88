// The laws that span several calls. Each is a function that makes those calls, with a claim about
// the outcome. This file is only here for its proofs, and the package's users can't import it.

import ./replicated { AddWinsSet, Delta, MapDelta, NestedMap, Tag }

type Words = AddWinsSet<Text>
type Lists = NestedMap<Text, Text>

// Whether a state is what these deltas add up to. Nothing here depends on their order or repeats.
spec fn is_sum_of<Item: Equal + Copy + Owned>(state: Delta<Item>, deltas: [Delta<Item>]) -> Bool {
  every tag: Tag {
    state.has_seen(tag) == (any delta in deltas { delta.has_seen(tag) })
      and state.has_removed(tag) == (any delta in deltas { delta.has_removed(tag) })
      and every delta in deltas {
        if delta.has_seen(tag) and not state.has_removed(tag) {
          delta.item_at(tag) == state.item_at(tag)
        }
      }
  }
}

spec fn are_consistent<Item: Equal + Copy + Owned>(deltas: [Delta<Item>]) -> Bool {
  every a in deltas {
    every b in deltas { not a.conflicts_with(b) }
  }
}

spec fn are_all_in<Item: Equal + Copy + Owned>(these: [Delta<Item>], those: [Delta<Item>]) -> Bool {
  every a in these {
    any b in those { identical(a, b) }
  }
}

pub fn set_after(deltas: [Delta<Text>]) -> Words {
  claim if are_consistent(deltas) { succeeds }
  claim if succeeds { is_sum_of(result.snapshot(), deltas) }

  var set = Words.new("receiver")
  for at, delta in deltas {
    invariant is_sum_of(set.snapshot(), deltas[..at])

    set.apply(delta)
  }

  set
}

pub fn map_after(deltas: [MapDelta<Text, Text>]) -> Lists {
  claim if are_consistent(deltas) { succeeds }
  claim if succeeds { is_sum_of(result.snapshot(), deltas) }

  var map = Lists.new("receiver")
  for at, delta in deltas {
    invariant is_sum_of(map.snapshot(), deltas[..at])

    map.apply(delta)
  }

  map
}

// Replicas that get the same deltas agree, whatever the order and however often each one comes.
pub fn sets_converge(first: [Delta<Text>], second: [Delta<Text>], element: Text) -> Bool {
  proved require are_all_in(first, second), are_all_in(second, first), are_consistent(first)

  claim succeeds and result

  set_after(first).has(element) == set_after(second).has(element)
}

pub fn maps_converge(
  first: [MapDelta<Text, Text>],
  second: [MapDelta<Text, Text>],
  path: List<Text>,
  element: Text,
) -> Bool {
  proved require are_all_in(first, second), are_all_in(second, first), are_consistent(first)

  claim succeeds and result

  map_after(first).has(path, element) == map_after(second).has(path, element)
}

fn merged<Item: Equal + Copy + Owned>(deltas: [Delta<Item>]) -> Delta<Item> {
  claim if are_consistent(deltas) { succeeds }
  claim if succeeds { is_sum_of(result, deltas) }

  var all = Delta<Item>.new()
  for at, delta in deltas {
    invariant is_sum_of(all, deltas[..at])

    all.merge(delta)
  }

  all
}

// Merging a batch first does the same as applying its deltas one by one, after any earlier ones.
pub fn set_batch_is_the_same(
  earlier: [Delta<Text>],
  batch: [Delta<Text>],
) -> (Delta<Text>, Delta<Text>) {
  proved require are_consistent(earlier + batch)

  claim succeeds and result.0.means_the_same_as(result.1)

  var set = set_after(earlier)
  set.apply(merged(batch))
  (set.snapshot(), set_after(earlier + batch).snapshot())
}

pub fn map_batch_is_the_same(
  earlier: [MapDelta<Text, Text>],
  batch: [MapDelta<Text, Text>],
) -> (MapDelta<Text, Text>, MapDelta<Text, Text>) {
  proved require are_consistent(earlier + batch)

  claim succeeds and result.0.means_the_same_as(result.1)

  var map = map_after(earlier)
  map.apply(merged(batch))
  (map.snapshot(), map_after(earlier + batch).snapshot())
}
