import bytes
import codec
import json
import replicated { AddWinsSet, Delta, NestedMap, Summary }

test "a set's snapshot and summary have these bytes, and such a save still opens" {
  save = codec.from_hex(
    "82c35d2f96a102deac64bc4465676773828f42e8900243616e6ea103c090e890f8bb0143616e6e02"
  ) else panic("it's hex")
  message = codec.from_hex("81844ea1035f10e8902f966162020243616e6e61620102") else panic("it's hex")

  var ann = AddWinsSet<Text>.new("ann")
  _ = (ann.add("milk"), ann.add("eggs"), ann.remove("milk"))
  expect bytes.encode(ann.snapshot()) == save and bytes.encode(ann.summary()) == message

  snapshot = bytes.try_decode<Delta<Text>>(save) else panic("the save was refused")
  summary = bytes.try_decode<Summary>(message) else panic("the summary was refused")
  restored = AddWinsSet.restore("ann", snapshot)
  expect restored.elements() == ["eggs"] and restored.standing(summary) == :same
}

test "a restored replica doesn't reuse the tag of something that it had removed" {
  var ann = AddWinsSet<Text>.new("ann"), bo = AddWinsSet<Text>.new("bo")
  bo.apply(ann.add("milk"))
  bo.apply(ann.remove("milk"))
  saved = json.encode(ann.snapshot())

  var restored = AddWinsSet.restore("ann", json.decode_strict<Delta<Text>>(saved))
  bo.apply(restored.add("tea"))
  expect bo.elements() == ["tea"]
}

test "a replica can be restored from an old snapshot and the deltas that it has sent since" {
  var ann = AddWinsSet<Text>.new("ann"), bo = AddWinsSet<Text>.new("bo")
  saved = ann.snapshot()
  sent = ann.add("milk")
  bo.apply(sent)

  var restored = AddWinsSet.restore("ann", saved)
  restored.apply(sent)
  bo.apply(restored.add("tea"))
  expect bo.elements() == ["milk", "tea"]
}

test "a crash that loses edits only needs a new identity if they were sent" {
  var ann = AddWinsSet<Text>.new("ann"), bo = AddWinsSet<Text>.new("bo")
  bo.apply(ann.add("eggs"))
  saved = ann.snapshot()
  _ = ann.add("milk")
  _ = ann.remove("milk")

  // A snapshot gives the milk's tag away, though neither delta was sent.
  is_sent = each(false, true)
  if is_sent { bo.apply(ann.snapshot()) }

  ann = AddWinsSet.restore(if is_sent { "ann-2" } else { "ann" }, saved)
  bo.apply(ann.add("tea"))
  ann.apply(bo.snapshot())
  expect ann.elements() == ["eggs", "tea"] and bo.elements() == ["eggs", "tea"]
}

test "a snapshot makes up for lost deltas, and keeps the receiver's own edits" {
  var ann = NestedMap<Text, Text>.new("ann")
  _ = ann.add(["shop"], "milk")
  var bo = NestedMap.restore("bo", ann.snapshot())

  _ = ann.remove_key(["shop"])
  _ = ann.add(["shop"], "tea")
  _ = bo.add(["shop"], "eggs")
  bo.apply(ann.snapshot())
  expect bo.elements(["shop"]) == ["eggs", "tea"]
}

// README.md gives this as a limit, since the damaged save is also one that Ann could truly have.
test "a damaged save can't be told from a true one, and loses a peer's later additions" {
  var bo = AddWinsSet<Text>.new("bo")
  damaged = json.encode(bo.add("milk")).replace(`"last":1`, `"last":9`)
  var busier_bo = AddWinsSet.restore("bo", bo.snapshot())
  for _ in 2..=9 { _ = (busier_bo.add("tea"), busier_bo.remove("tea")) }
  expect json.encode(busier_bo.snapshot()) == damaged

  var ann = AddWinsSet.restore("ann-2", json.decode_strict<Delta<Text>>(damaged))
  ann.apply(bo.add("eggs"))
  bo.apply(ann.answer(bo.summary()))
  expect ann.elements() == ["milk"] and bo.elements() == ["milk"]
}
