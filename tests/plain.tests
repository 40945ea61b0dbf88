import bytes
import codec
import json
import replicated { AddWinsSet, Delta, Entry, MapDelta, NestedMap, PlainDelta }

// README.md asks for the strict reader. Programs that use `json.decode` still have to work, so this
// file tries that too.
fn read(text: Str) -> Delta<Text> {
  if each(true, false) {
    json.decode_strict<Delta<Text>>(text)
  } else {
    json.decode<Delta<Text>>(text)
  }
}

test "a set's deltas have this JSON" {
  var ann = AddWinsSet<Text>.new("ann")
  expect json.encode(ann.add("milk"))
    == `{"added":[{"tag":{"replica":"ann","counter":1},"item":"milk"}],`
      + `"seen":[{"replica":"ann","first":1,"last":1}]}`
  expect json.encode(ann.remove("milk"))
    == `{"added":[],"seen":[{"replica":"ann","first":1,"last":1}]}`
}

test "a map's delta has this JSON, and reads back from it and from bytes" {
  var ann = NestedMap<Text, Int>.new("ann")
  _ = ann.put(["shop", "eggs"], 6)
  delta = ann.put(["shop", "eggs"], 12)
  text =
    `{"added":[{"tag":{"replica":"ann","counter":2},"item":{"path":["shop","eggs"],"element":12}}],`
      + `"seen":[{"replica":"ann","first":1,"last":2}]}`
  expect json.encode(delta) == text
  expect json.decode<MapDelta<Text, Int>>(text).to_plain() == delta.to_plain()
  expect bytes.try_decode<MapDelta<Text, Int>>(bytes.encode(delta))?.to_plain() == delta.to_plain()
}

test "a map's delta has these bytes" {
  message = codec.from_hex(
    "82c35d2f96a102deac64bc82ba74b1c90c614465676773828f42e8900143616e6ea103c090e890f8bb0143616e6e01"
  ) else panic("it's hex")

  var ann = NestedMap<Text, Int>.new("ann"), bo = NestedMap<Text, Int>.new("bo")
  expect bytes.encode(ann.add(["eggs"], 12)) == message
  bo.apply(bytes.try_decode<MapDelta<Text, Int>>(message) else panic("it was refused"))
  expect bo.entries([]) == [Entry { path: ["eggs"], element: 12 }]
}

test "untidy plain data is accepted, and tidied" {
  tea = `{"tag":{"replica":"a","counter":6},"item":"tea"}`
  runs = `{"replica":"a","first":3,"last":5},{"replica":"a","first":1,"last":4}`
  expect json.encode(read("\{\"added\":[{tea},{tea}],\"seen\":[{runs}]}"))
    == "\{\"added\":[{tea}]," + `"seen":[{"replica":"a","first":1,"last":6}]}`
}

test "a run that ends at the largest counter reads back" {
  all = `{"added":[],"seen":[{"replica":"ann","first":1,"last":9223372036854775807}]}`
  expect json.encode(read(all)) == all
}

test "plain data that has no meaning is refused" {
  text = each(
    `{}`,
    `{"seen":[{"replica":"a","first":1,"last":2}]}`,
    `{"added":[],"seen":[{"replica":"a","first":0,"last":2}]}`,
    `{"added":[],"seen":[{"replica":"a","first":3,"last":2}]}`,
    `{"added":[{"tag":{"replica":"a","counter":0},"item":"x"}],"seen":[]}`,
    `{"added":[{"tag":{"replica":"a","counter":1},"item":"x"},`
      + `{"tag":{"replica":"a","counter":1},"item":"y"}],"seen":[]}`,
  )

  expect read(text) fails json.Error { .. }
}

test "the strict reader refuses an unknown field outside the items, and a counter of 3.0" {
  text = each(
    `{"added":[],"seen":[],"note":1}`,
    `{"added":[],"seen":[{"replica":"a","first":1,"last":3.0}]}`,
  )

  expect json.decode_strict<Delta<Text>>(text) fails json.Error { .. }
}

test "any plain delta that's accepted reads back the same" (plain: PlainDelta<Bool>) {
  delta = Delta.from_plain(plain) catch replicated.TagReused(_) { return }
  expect Delta.from_plain(delta.to_plain()).to_plain() == delta.to_plain()
}

// The formats are only proved for a PlainDelta, and not for a Delta that it stands in for.
test "any delta reads back the same from JSON and from bytes" (
  plain: PlainDelta<Entry<Text, Int>>,
) {
  delta = Delta.from_plain(plain) catch replicated.TagReused(_) { return }
  expect json.decode<MapDelta<Text, Int>>(json.encode(delta)).to_plain() == delta.to_plain()
  expect json.decode_strict<MapDelta<Text, Int>>(json.encode(delta)).to_plain() == delta.to_plain()
  expect bytes.try_decode<MapDelta<Text, Int>>(bytes.encode(delta))?.to_plain() == delta.to_plain()
}

// These needn't be deltas that any replica would make, and their counters go up to the largest Int.
test "any two plain deltas apply in either order, or are refused in both" (
  first: PlainDelta<Entry<Bool, Bool>>,
  second: PlainDelta<Entry<Bool, Bool>>,
) {
  one = Delta.from_plain(first) catch replicated.TagReused(_) { return }
  other = Delta.from_plain(second) catch replicated.TagReused(_) { return }
  var ann = NestedMap.restore("ann", one), bo = NestedMap.restore("bo", other)
  ann.apply(other) catch replicated.TagReused(_) {
    expect bo.apply(one) fails replicated.TagReused { .. }
    expect ann.snapshot().to_plain() == one.to_plain()
    return
  }

  bo.apply(one)
  expect ann.entries([]) == bo.entries([]) and ann.bookkeeping() == bo.bookkeeping()
}

test "a delta's bytes are refused if they're cut short, and are safe to apply if they're altered" {
  var ann = NestedMap<Text, Int>.new("ann")
  _ = ann.put(["shop", "eggs"], 6)
  message = bytes.encode(ann.put(["shop", "eggs"], 12))
  for at in 0..message.size {
    expect bytes.try_decode<MapDelta<Text, Int>>(message[..at]) is none
    for byte in [u8(0), 1, 127, 128, 255] {
      var altered = copy message, bo = NestedMap<Text, Int>.new("bo")
      altered[at] = byte
      if bytes.try_decode<MapDelta<Text, Int>>(altered) is some(delta) {
        bo.apply(delta)
        expect bo.snapshot().to_plain() == delta.to_plain()
      }
    }
  }
}
