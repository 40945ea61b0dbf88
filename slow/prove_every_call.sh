#!/bin/sh
# Checks that a program which imports the package can prove claims of its own about every call. Two
# arguments choose other types of key and element. Run it from the project's top. It takes over a
# minute, so the gate has test/prove_add_and_go_back.sh instead.
set -e
. test/scratch_app.sh

key=${1:-Text}
element=${2:-Int}

prove_as_importer <<END
import you/replicated {
  AddWinsSet, Addition, Delta, MapDelta, NestedMap, OutOfDate, Run, Standing, Summary, Tag,
}

pub data Product { name: Text, grams: Int }
Product is Ordered

type K = $key
type Element = $element

pub fn use_set(edit set: AddWinsSet<Element>, element: Element, delta: Delta<Element>) {
  claim if succeeds { set.has(element) and set.elements().has(element) }
  claim if succeeds { set.size() == set.elements().size and set.size() > 0 and not set.is_empty() }
  claim set.bookkeeping().counts(set.snapshot())

  var batch = set.snapshot()
  batch.merge(delta)
  set = AddWinsSet.restore("ann", batch)
  set.apply(delta)
  _ = set.remove(element)
  _ = set.clear()
  _ = set.add(element)
}

pub fn use_map(
  edit map: NestedMap<K, Element>,
  path: List<K>,
  element: Element,
  delta: MapDelta<K, Element>,
) {
  claim if succeeds { map.has(path, element) and map.elements(path).has(element) }
  claim if succeeds { map.has_key(path) and not map.is_empty() }
  claim map.bookkeeping().counts(map.snapshot())
  claim every key: K {
    map.keys(path).has(key) == any entry in map.entries(path) { entry.is_under_key(path, key) }
  }

  var batch = map.snapshot()
  batch.merge(delta)
  map = NestedMap.restore("ann", batch)
  map.apply(delta)
  _ = map.remove(path, element)
  _ = map.remove_key(path)
  _ = map.put(path, element)
  _ = map.add(path, element)
}

pub fn relay(
  of_set: Delta<Element>,
  of_map: MapDelta<K, Element>,
) -> (Delta<Element>, MapDelta<K, Element>) {
  claim succeeds and result.0.means_the_same_as(of_set) and result.1.means_the_same_as(of_map)

  (Delta.from_plain(of_set.to_plain()), Delta.from_plain(of_map.to_plain()))
}

pub fn catch_up_set(edit set: AddWinsSet<Element>, peer: AddWinsSet<Element>) -> Standing {
  claim succeeds and result is :same | :ahead

  set.apply(peer.answer(Summary.from_plain(set.summary().to_plain())))
  set.standing(peer.summary())
}

pub fn catch_up_map(edit map: NestedMap<K, Element>, peer: NestedMap<K, Element>) -> Standing {
  claim succeeds and result is :same | :ahead

  map.apply(peer.answer(map.summary()))
  map.standing(peer.summary())
}

pub fn undo_set(edit set: AddWinsSet<Element>, mistake: Delta<Element>, element: Element) {
  claim if succeeds { set.has(element) == (old set).has(element) }

  save = set.snapshot()
  set.apply(mistake)
  _ = set.go_back_to(save)
}

pub fn undo_map(
  edit map: NestedMap<K, Element>,
  mistake: MapDelta<K, Element>,
  path: List<K>,
  element: Element,
) {
  claim if succeeds { map.has(path, element) == (old map).has(path, element) }

  save = map.snapshot()
  map.apply(mistake)
  _ = map.go_back_to(save)
}

pub fn undo_addition(edit set: AddWinsSet<Element>, element: Element) {
  claim never fails OutOfDate

  save = set.snapshot()
  _ = set.add(element)
  _ = set.go_back_to(save)
}

pub fn is_good_row(tag: Tag, element: Element) -> Bool {
  claim never panics
  claim result == (tag.counter >= 1)

  Addition.of(tag, element) is not none and Run.of(tag.replica, 1, tag.counter) is not none
}

fn main() {}
END
