import bytes
import replicated { AddWinsSet, Bookkeeping, Delta, MapDelta, NestedMap, Run }

test "removed items leave nothing behind, in a replica or in a merged delta" {
  var ann = NestedMap<Int, Int>.new("ann"), bo = NestedMap<Int, Int>.new("bo")
  var batch = MapDelta<Int, Int>.new()
  for n in 0..1000 {
    for delta in [ann.add([n, n], n), ann.remove_key([n])] {
      bo.apply(delta)
      batch.merge(delta)
    }
  }

  expect bo.bookkeeping() == Bookkeeping { live_tags: 0, replicas: 1, gaps: 0 }
  for delta in [ann.snapshot(), bo.snapshot(), batch] {
    expect delta.to_plain().added.is_empty()
    expect delta.to_plain().seen == [Run { replica: "ann", first: 1, last: 1000 }]
  }
}

test "adding an element again replaces its tags" {
  var ann = AddWinsSet<Text>.new("ann"), bo = AddWinsSet<Text>.new("bo")
  _ = ann.add("milk")
  ann.apply(bo.add("milk"))
  expect ann.bookkeeping().live_tags == 2
  for _ in 0..100 { _ = ann.add("milk") }
  expect ann.bookkeeping() == Bookkeeping { live_tags: 1, replicas: 2, gaps: 0 }
}

test "gaps close as the missing deltas arrive" {
  var ann = AddWinsSet<Int>.new("ann"), bo = AddWinsSet<Int>.new("bo")
  var deltas = List<Delta<Int>>(), gaps = List<Int>()
  for n in 0..6 { deltas.push(ann.add(n)) }
  for at in [5, 1, 3, 4, 0, 2] {
    bo.apply(deltas[at])
    gaps.push(bo.bookkeeping().gaps)
  }

  expect gaps == [1, 2, 3, 2, 1, 0]
}

test "an edit's delta stays small in a large set" {
  var ann = AddWinsSet<Int>.new("ann")
  for n in 0..1000 { _ = ann.add(n) }
  addition = ann.add(-1).to_plain()
  expect addition.added.size == 1
  expect addition.seen == [Run { replica: "ann", first: 1001, last: 1001 }]
  expect ann.remove(499).to_plain().seen == [Run { replica: "ann", first: 500, last: 500 }]
}

// Returns the bytes that a set, a map and a merged delta hold once `count` items have come and gone
// in each way that one can. `bookkeeping` and the claims only know of the fields that they name.
fn bytes_left_after(count: Int) -> List<Int> {
  var set = AddWinsSet<Int>.new("ann"), other_set = AddWinsSet<Int>.new("bo")
  var map = NestedMap<Int, Int>.new("ann"), other_map = NestedMap<Int, Int>.new("bo")
  var set_deltas = List<Delta<Int>>(), map_deltas = List<MapDelta<Int, Int>>()
  for n in 0..count {
    set_deltas.extend([set.add(n), set.add(n), set.add(count + n), set.remove(n)])
    map_deltas.extend([map.add([n, n], n), map.add([n, n], n), map.put([n], n)])
    map_deltas.extend([map.add([n, 0], n), map.remove([n], n)])
  }

  set_deltas.push(set.clear())
  map_deltas.push(map.remove_key([]))

  // Delivering them backwards opens gaps, and has each removal overtake its addition.
  var batch = Delta<Int>.new()
  for delta in reverse set_deltas {
    other_set.apply(delta)
    batch.merge(delta)
  }

  for delta in reverse map_deltas { other_map.apply(delta) }

  [bytes_in(set), bytes_in(other_set), bytes_in(map), bytes_in(other_map), bytes_in(batch)]
}

fn bytes_in<T: Owned>(value: T) -> Int {
  bytes.memory_size(value) else panic("replicas and deltas can be measured")
}

test "the memory that's left doesn't depend on how many items were removed" {
  expect bytes_left_after(2000) == bytes_left_after(1)
}
