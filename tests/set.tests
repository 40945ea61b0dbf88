import replicated { AddWinsSet, TagReused }

test "a set lists each element once, in order" {
  var ann = AddWinsSet<Text>.new("ann"), bo = AddWinsSet<Text>.new("bo")
  expect ann.is_empty()
  for item in ["tea", "milk", "tea"] { _ = ann.add(item) }
  ann.apply(bo.add("milk"))
  expect ann.elements() == ["milk", "tea"] and ann.size() == 2

  _ = ann.remove("milk")
  expect ann.has("tea") and not ann.has("milk") and ann.size() == 1
}

test "an addition survives a removal that hadn't seen it" {
  var ann = AddWinsSet<Text>.new("ann"), bo = AddWinsSet<Text>.new("bo")
  bo.apply(ann.add("milk"))
  bo.apply(ann.add("tea"))

  removal = if each(true, false) { ann.remove("milk") } else { ann.clear() }
  ann.apply(bo.add("milk"))
  bo.apply(removal)
  expect ann.has("milk") and bo.elements() == ann.elements()
}

test "a removal that overtakes its addition still removes it" {
  var ann = AddWinsSet<Text>.new("ann"), bo = AddWinsSet<Text>.new("bo")
  addition = ann.add("milk")
  bo.apply(ann.remove("milk"))
  bo.apply(addition)
  bo.apply(addition)
  expect bo.is_empty()
}

test "removing what isn't there doesn't block a later addition" {
  var ann = AddWinsSet<Text>.new("ann"), bo = AddWinsSet<Text>.new("bo")
  addition = ann.add("milk")
  ann.apply(bo.remove("milk"))
  bo.apply(addition)
  expect ann.has("milk") and bo.has("milk")
}

test "two replicas with one identity are reported" {
  var ann = AddWinsSet<Text>.new("ann"), twin = AddWinsSet<Text>.new("ann")
  _ = ann.add("milk")
  expect ann.apply(twin.add("tea")) fails TagReused { .. }
  expect ann.elements() == ["milk"]
}
