// Lets one driver run both sets and maps, by putting their calls in the model's terms.

import json { Json }
import replicated {
  AddWinsSet, CounterExhausted, Delta, Entry, MapDelta, NestedMap, OutOfDate, Standing, Summary,
  TagReused,
}
import ./history { Edit, History, is_under }
import ./names { Names }

pub trait Replica: Owned {
  type Item: Equal + Copy + Owned + Json

  // Returns another replica with this one's identity.
  restored_from(self, snapshot: Delta<Self.Item>) -> Self

  snapshot(self) -> Delta<Self.Item>
  summary(self) -> Summary
  answer(self, asker: Summary) -> Delta<Self.Item>
  standing(self, other: Summary) -> Standing
  make(edit self, change: Edit) -> Delta<Self.Item> fails CounterExhausted
  apply(edit self, delta: Delta<Self.Item>) fails TagReused

  go_back_to(edit self, snapshot: Delta<Self.Item>) -> Delta<Self.Item>
    fails OutOfDate | CounterExhausted

  // Checks each way of reading the replica against its model.
  expect_agrees(self, model: History)
}

pub data SetReplica<K: Copy + Owned, Element: Key + Ordered + Copy + Owned + Json> {
  set: AddWinsSet<Element>,
  names: Names<K, Element>,
}

pub SetReplica<K, Element> is Replica {
  fn restored_from(self, snapshot: Delta<Element>) -> SetReplica<K, Element> {
    SetReplica { set: AddWinsSet.restore(@set.replica, snapshot), names: @names }
  }

  fn snapshot(self) -> Delta<Element> { @set.snapshot() }
  fn summary(self) -> Summary { @set.summary() }
  fn answer(self, asker: Summary) -> Delta<Element> { @set.answer(asker) }
  fn standing(self, other: Summary) -> Standing { @set.standing(other) }
  fn apply(edit self, delta: Delta<Element>) { @set.apply(delta) }
  fn go_back_to(edit self, snapshot: Delta<Element>) -> Delta<Element> { @set.go_back_to(snapshot) }

  fn make(edit self, change: Edit) -> Delta<Element> {
    match change {
      :add(entry) => @set.add(@names.elements[entry.element])
      :put(_) => panic("a set has no put")
      :remove(entry) => @set.remove(@names.elements[entry.element])
      :remove_key(_) => @set.clear()
    }
  }

  fn expect_agrees(self, model: History) {
    elements = model.contents().map(entry => @names.elements[entry.element])
    expect @set.elements() == elements
    for element in @names.elements { expect @set.has(element) == elements.has(element) }
    expect @set.size() == elements.size and @set.is_empty() == elements.is_empty()
    expect @set.bookkeeping() == model.bookkeeping()
  }
}

pub data MapReplica<K: Key + Ordered + Copy + Owned + Json, Element: Key + Ordered + Copy + Owned + Json> {
  map: NestedMap<K, Element>,
  names: Names<K, Element>,
}

const probes: List<List<Int>> = [[], [0], [1], [0, 0], [0, 1], [1, 0], [1, 1], [0, 1, 0], [2]]

pub MapReplica<K, Element> is Replica {
  fn restored_from(self, snapshot: MapDelta<K, Element>) -> MapReplica<K, Element> {
    MapReplica { map: NestedMap.restore(@map.replica, snapshot), names: @names }
  }

  fn snapshot(self) -> MapDelta<K, Element> { @map.snapshot() }
  fn summary(self) -> Summary { @map.summary() }
  fn answer(self, asker: Summary) -> MapDelta<K, Element> { @map.answer(asker) }
  fn standing(self, other: Summary) -> Standing { @map.standing(other) }
  fn apply(edit self, delta: MapDelta<K, Element>) { @map.apply(delta) }

  fn go_back_to(edit self, snapshot: MapDelta<K, Element>) -> MapDelta<K, Element> {
    @map.go_back_to(snapshot)
  }

  fn make(edit self, change: Edit) -> MapDelta<K, Element> {
    match change {
      :add(entry) => @map.add(@names.path(entry.path), @names.elements[entry.element])
      :put(entry) => @map.put(@names.path(entry.path), @names.elements[entry.element])
      :remove(entry) => @map.remove(@names.path(entry.path), @names.elements[entry.element])
      :remove_key(path) => @map.remove_key(@names.path(path))
    }
  }

  fn expect_agrees(self, model: History) {
    contents = model.contents()
    expect @map.bookkeeping() == model.bookkeeping()
    expect @map.is_empty() == contents.is_empty()
    for path in probes {
      under = contents.filter(entry => is_under(entry, path))
      elements = under.filter(entry => entry.path == path).map(entry => entry.element)
      real_path = @names.path(path)
      expect @map.entries(real_path)
        == under.map(e => Entry { path: @names.path(e.path), element: @names.elements[e.element] })
      expect @map.has_key(real_path) == not under.is_empty()
      expect @map.elements(real_path) == elements.map(element => @names.elements[element])
      for at, element in @names.elements { expect @map.has(real_path, element) == elements.has(at) }

      var keys = List<K>()
      for at, key in @names.keys {
        if under.any(entry => is_under(entry, path + [at])) { keys.push(key) }
      }

      expect @map.keys(real_path) == keys
    }
  }
}
