import bytes
import json
import replicated { AddWinsSet, NestedMap, PlainSummary, Summary }

fn read(text: Str) -> Summary { json.decode<Summary>(text) }

test "a summary has runs of the seen and the live tags, and no keys or elements" {
  var set = AddWinsSet<Text>.new("ann"), map = NestedMap<Text, Int>.new("ann")
  for summary in [set.summary(), map.summary()] { expect json.encode(summary) == `{"replicas":[]}` }

  for name in ["milk", "eggs", "tea"] { _ = (set.add(name), map.add([name], 1)) }
  _ = (set.remove("eggs"), map.remove_key(["eggs"]))
  for summary in [set.summary(), map.summary(), set.snapshot().summary()] {
    expect json.encode(summary)
      == `{"replicas":[{"replica":"ann","seen":[[1,3]],"live":[[1,1],[3,3]]}]}`
  }
}

test "an untidy summary is accepted, and tidied" {
  summary = read(
    `{"replicas":[{"replica":"b","seen":[[4,5],[1,2]],"live":[[3,3]]},`
      + `{"replica":"a","seen":[],"live":[]},{"replica":"b","seen":[[2,4]],"live":[[4,4]]}]}`
  )
  expect json.encode(summary) == `{"replicas":[{"replica":"b","seen":[[1,5]],"live":[[3,4]]}]}`
}

test "a summary's unknown field is accepted, and left out" {
  expect json.encode(read(`{"replicas":[],"note":1}`)) == `{"replicas":[]}`
}

test "a bad run is refused in either list" {
  run = each("[0,1]", "[2,1]", "[1]", "[]", "[1,2,3]", "[-1,1]", "[1,9223372036854775808]", "1")
  text = each(
    `{"replicas":[{"replica":"b","seen":[RUN],"live":[]}]}`,
    `{"replicas":[{"replica":"b","seen":[],"live":[RUN]}]}`,
  )

  _ = read(text.replace("RUN", "[1,1]"))
  expect read(text.replace("RUN", run)) fails json.Error { .. }
}

test "a summary that lacks a field is refused" {
  text = each(
    `{}`,
    `{"replicas":[{"replica":"b","seen":[[1,1]]}]}`,
    `{"replicas":[{"replica":"b","seen":[[1,1]],"live":null}]}`,
    `{"replicas":[{"replica":"b","live":[[1,1]]}]}`,
    `{"replicas":[{"seen":[[1,1]],"live":[]}]}`,
  )

  expect read(text) fails json.Error { .. }
}

test "a delta isn't taken for a summary" {
  var ann = AddWinsSet<Text>.new("ann")
  delta = ann.add("milk")
  expect read(json.encode(delta)) fails json.Error { .. }
  expect bytes.try_decode<Summary>(bytes.encode(delta)) is none
}

test "any summary reads back the same from JSON and from bytes" (plain: PlainSummary) {
  summary = Summary.from_plain(plain)
  expect read(json.encode(summary)).to_plain() == summary.to_plain()
  expect bytes.try_decode<Summary>(bytes.encode(summary))?.to_plain() == summary.to_plain()
}

test "a summary's bytes are refused if they're cut short, and give no bad run if they're altered" {
  message = bytes.encode(read(`{"replicas":[{"replica":"a","seen":[[2,9]],"live":[[3,4]]}]}`))
  for at in 0..message.size {
    expect bytes.try_decode<Summary>(message[..at]) is none
    for byte in [u8(0), 1, 127, 128, 255] {
      var altered = copy message
      altered[at] = byte
      summary = bytes.try_decode<Summary>(altered) else continue
      for listed in summary.to_plain().replicas {
        expect (listed.seen + listed.live).all(span => 1 <= span.0 <= span.1)
      }
    }
  }
}

test "a long identity with many runs doesn't take memory for a copy in each" {
  runs = List.filled_by(1000, n => "[{2 * n + 1},{2 * n + 1}]").join(",")
  text = `{"replicas":[{"replica":"NAME","seen":[],"live":[RUNS]}]}`
    .replace("NAME", "a".repeat(20_000))
    .replace("RUNS", runs)
  expect bytes.memory_size(read(text)) is some(size) and size < 10 * text.size
}
