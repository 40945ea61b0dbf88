// What a replica does once its counter can't go any higher. tests/go_back.tests has going back.

import replicated { AddWinsSet, CounterExhausted, NestedMap }
import ./helpers { removal_of }

test "a run of every counter is applied without counting through it" {
  var ann = AddWinsSet<Text>.new("ann")
  _ = ann.add("milk")
  ann.apply(removal_of("ann", 1, Int.max_value()))
  expect ann.add("tea") fails CounterExhausted {}
  expect ann.is_empty()
}

test "a map's counter doesn't wrap around, and it can still remove" {
  var ann = NestedMap<Text, Text>.new("ann")
  _ = ann.add(["shop"], "milk")
  ann.apply(removal_of("ann", 2, Int.max_value()))
  expect ann.add(["shop"], "tea") fails CounterExhausted {}
  expect ann.put(["shop"], "tea") fails CounterExhausted {}
  expect ann.elements(["shop"]) == ["milk"]
  _ = ann.remove_key(["shop"])
  expect ann.is_empty()
}
