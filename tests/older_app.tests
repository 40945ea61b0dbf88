// Ann and Cy have an app whose products have a count. Bo has an older one, whose products don't.

import bytes { Bytes }
import json { Json }
import replicated { AddWinsSet, Delta, Entry, NestedMap }

data Product is Json, Bytes { name: Text, count: Int = 1 }
Product is Ordered

data OldProduct is Json, Bytes { name: Text }
OldProduct is Ordered

// This is how README.md says to read a delta.
fn read<Item: Equal + Copy + Owned + Json>(message: Str) -> Delta<Item> {
  json.decode_strict<Delta<Item>>(message)
}

fn receive<Element: Key + Ordered + Copy + Owned + Json>(
  edit set: AddWinsSet<Element>,
  message: Str,
) {
  set.apply(read<Element>(message))
}

test "an older app refuses an element that has a field which it lacks" {
  var ann = AddWinsSet<Product>.new("ann"), cy = AddWinsSet<Product>.new("cy")
  var bo = AddWinsSet<OldProduct>.new("bo")
  delta = ann.add(Product { name: "eggs", count: 12 })
  message = json.encode(delta)
  expect message
    == `{"added":[{"tag":{"replica":"ann","counter":1},"item":{"name":"eggs","count":12}}],`
      + `"seen":[{"replica":"ann","first":1,"last":1}]}`

  expect receive(edit bo, message) fails json.Error { .. }
  expect bytes.try_decode<Delta<OldProduct>>(bytes.encode(delta)) is none
  expect bo.is_empty()

  // Cy gets nothing from Bo, and so can still get the real thing.
  receive(edit cy, json.encode(bo.answer(cy.summary())))
  receive(edit cy, message)
  expect cy.elements() == [Product { name: "eggs", count: 12 }]
}

test "it refuses that field in a map's key or element, however deep, and whatever its value" (
  product: Product,
) {
  var by_key = NestedMap<Product, Text>.new("ann")
  message = json.encode(by_key.add([product], "fridge"))
  expect read<Entry<OldProduct, Text>>(message) fails json.Error { .. }
  expect json.encode(read<Entry<Product, Text>>(message)) == message

  var by_element = NestedMap<Text, (Int, List<Product>)>.new("ann")
  nested = json.encode(by_element.add(["orders"], (7, [product])))
  expect read<Entry<Text, (Int, List<OldProduct>)>>(nested) fails json.Error { .. }
  expect json.encode(read<Entry<Text, (Int, List<Product>)>>(nested)) == nested
}

test "a newer app fills in a default, and the older one then refuses its own element back" {
  var bo = AddWinsSet<OldProduct>.new("bo"), cy = AddWinsSet<Product>.new("cy")
  receive(edit cy, json.encode(bo.add(OldProduct { name: "tea" })))
  expect cy.elements() == [Product { name: "tea", count: 1 }]
  expect receive(edit bo, json.encode(cy.snapshot())) fails json.Error { .. }
}
