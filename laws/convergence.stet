// Replicas that get the same deltas agree, whatever their order, repeats or batches.

part of proved

spec fn are_all_in<Item: Equal + Copy + Owned>(these: [Delta<Item>], those: [Delta<Item>]) -> Bool {
  every a in these {
    any b in those { identical(a, b) }
  }
}

pub fn set_after(deltas: [Delta<Text>]) -> Words {
  claim if are_consistent(deltas) { succeeds }
  claim if succeeds { is_sum_of(result.snapshot(), deltas) }

  var set = Words.new("receiver")
  for at, delta in deltas {
    invariant is_sum_of(set.snapshot(), deltas[..at])

    set.apply(delta)
  }

  set
}

pub fn map_after(deltas: [MapDelta<Text, Text>]) -> Lists {
  claim if are_consistent(deltas) { succeeds }
  claim if succeeds { is_sum_of(result.snapshot(), deltas) }

  var map = Lists.new("receiver")
  for at, delta in deltas {
    invariant is_sum_of(map.snapshot(), deltas[..at])

    map.apply(delta)
  }

  map
}

// Replicas that get the same deltas agree, whatever the order and however often each one comes.
pub fn sets_converge(first: [Delta<Text>], second: [Delta<Text>], element: Text) -> Bool {
  proved require are_all_in(first, second), are_all_in(second, first), are_consistent(first)

  claim succeeds and result

  one = set_after(first)
  other = set_after(second)
  prove one.snapshot().means_the_same_as(other.snapshot())
  proof order_is_unique(one.elements(), other.elements())
  one.has(element) == other.has(element)
    and one.elements() == other.elements()
    and one.size() == other.size()
    and one.is_empty() == other.is_empty()
}

pub fn maps_converge(
  first: [MapDelta<Text, Text>],
  second: [MapDelta<Text, Text>],
  path: List<Text>,
  element: Text,
) -> Bool {
  proved require are_all_in(first, second), are_all_in(second, first), are_consistent(first)

  claim succeeds and result

  one = map_after(first)
  other = map_after(second)
  prove one.snapshot().means_the_same_as(other.snapshot())
  proof order_is_unique(one.elements(path), other.elements(path))
  proof order_is_unique(one.keys(path), other.keys(path))
  proof entry_order_is_unique(one.entries(path), other.entries(path))
  one.has(path, element) == other.has(path, element)
    and one.has_key(path) == other.has_key(path)
    and one.elements(path) == other.elements(path)
    and one.keys(path) == other.keys(path)
    and one.entries(path) == other.entries(path)
    and one.is_empty() == other.is_empty()
}

fn merged<Item: Equal + Copy + Owned>(deltas: [Delta<Item>]) -> Delta<Item> {
  claim if are_consistent(deltas) { succeeds }
  claim if succeeds { is_sum_of(result, deltas) }

  var all = Delta<Item>.new()
  for at, delta in deltas {
    invariant is_sum_of(all, deltas[..at])

    all.merge(delta)
  }

  all
}

// Merging a batch first does the same as applying its deltas one by one, after any earlier ones.
pub fn set_batch_is_the_same(
  earlier: [Delta<Text>],
  batch: [Delta<Text>],
) -> (Delta<Text>, Delta<Text>) {
  proved require are_consistent(earlier + batch)

  claim succeeds and result.0.means_the_same_as(result.1) and is_sum_of(result.0, earlier + batch)

  var set = set_after(earlier)
  set.apply(merged(batch))
  (set.snapshot(), set_after(earlier + batch).snapshot())
}

pub fn map_batch_is_the_same(
  earlier: [MapDelta<Text, Text>],
  batch: [MapDelta<Text, Text>],
) -> (MapDelta<Text, Text>, MapDelta<Text, Text>) {
  proved require are_consistent(earlier + batch)

  claim succeeds and result.0.means_the_same_as(result.1) and is_sum_of(result.0, earlier + batch)

  var map = map_after(earlier)
  map.apply(merged(batch))
  (map.snapshot(), map_after(earlier + batch).snapshot())
}
