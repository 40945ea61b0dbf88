import replicated { Entry, NestedMap, TagReused }

type Lists = NestedMap<Text, Text>

test "a path holds both elements and further keys" {
  var ann = Lists.new("ann")
  _ = ann.add(["shop", "fruit"], "pears")
  _ = ann.add(["shop", "dairy"], "milk")
  _ = ann.add(["shop", "dairy"], "butter")
  _ = ann.add(["shop"], "bags")
  expect ann.keys([]) == ["shop"] and ann.keys(["shop"]) == ["dairy", "fruit"]
  expect ann.elements(["shop"]) == ["bags"]
  expect ann.elements(["shop", "dairy"]) == ["butter", "milk"]
  expect ann.has(["shop", "fruit"], "pears") and not ann.has(["shop"], "pears")
  expect ann.entries(["shop", "fruit"]) == [Entry { path: ["shop", "fruit"], element: "pears" }]
}

test "a key goes with its last element" {
  var ann = Lists.new("ann")
  _ = ann.add(["shop", "dairy"], "milk")
  expect ann.has_key(["shop"])
  _ = ann.remove(["shop", "dairy"], "milk")
  expect not ann.has_key(["shop"]) and ann.is_empty()
}

test "removing a key leaves its parent and its neighbors" {
  var ann = Lists.new("ann")
  paths: List<List<Text>> = [[], ["sho"], ["shop"], ["shop", ""], ["shop", "a", "b"], ["shops"]]
  for path in paths { _ = ann.add(path, "x") }
  _ = ann.remove_key(["shop"])
  expect ann.keys([]) == ["sho", "shops"] and ann.has([], "x")
}

test "a concurrent addition survives beneath a removed key, and nothing else does" {
  var ann = Lists.new("ann"), bo = Lists.new("bo")
  bo.apply(ann.add(["shop", "dairy"], "milk"))
  bo.apply(ann.add(["shop", "fruit"], "pears"))

  removal = ann.remove_key(["shop"])
  ann.apply(bo.add(["shop", "dairy"], "butter"))
  bo.apply(removal)
  expect ann.entries([]) == [Entry { path: ["shop", "dairy"], element: "butter" }]
  expect bo.entries([]) == ann.entries([])
}

test "concurrent puts are all kept, until a later one replaces them" {
  var ann = Lists.new("ann"), bo = Lists.new("bo")
  bo.apply(ann.add(["day", "note"], "undecided"))
  monday = ann.put(["day"], "Monday")
  ann.apply(bo.put(["day"], "Friday"))
  bo.apply(monday)
  expect bo.elements(["day"]) == ["Friday", "Monday"] and bo.keys(["day"]).is_empty()

  ann.apply(bo.put(["day"], "Sunday"))
  expect ann.elements(["day"]) == ["Sunday"]
}

test "a snapshot from a map with the same identity is refused, and nothing of it is taken in" {
  var east = NestedMap<Text, Int>.new("east"), twin = NestedMap<Text, Int>.new("east")
  var west = NestedMap<Text, Int>.new("west")
  _ = (east.add(["admins"], 7), twin.add(["guests"], 7))
  twin.apply(west.add(["staff"], 9))

  var refusal = ""
  east.apply(twin.snapshot()) catch TagReused(reused) { refusal = "{reused}" }
  expect refusal == "replica east used counter 1 for two items"
  expect east.keys([]) == ["admins"] and east.bookkeeping().replicas == 1
}

test "a path can be very long" {
  var ann = NestedMap<Int, Int>.new("ann"), bo = NestedMap<Int, Int>.new("bo")
  bo.apply(ann.add(List.filled(100_000, 7), 1))
  expect bo.keys([7, 7]) == [7]
  ann.apply(bo.remove_key([7]))
  expect ann.is_empty()
}
