// A program that keeps deltas and summaries as database rows, and builds the plain data from them
// as README.md shows.

import json
import replicated {
  Addition, Delta, PlainDelta, PlainSummary, ReplicaSummary, Run, Span, Summary, Tag,
}

data BadRow {}

// Each row is a run of "a", or the counter of its addition of milk.
fn delta_from(runs: [(Int, Int)], counters: [Int]) -> Delta<Text> {
  var plain = PlainDelta<Text> { added: [], seen: [] }
  for (first, last) in runs {
    plain.seen.push(Run.of("a", first, last) else fail BadRow {})
  }

  for counter in counters {
    plain.added.push(Addition.of(Tag { replica: "a", counter }, "milk") else fail BadRow {})
  }

  Delta.from_plain(plain)
}

fn summary_from(seen: [(Int, Int)], live: [(Int, Int)]) -> Summary {
  listed = ReplicaSummary { replica: "a", seen: spans_from(seen), live: spans_from(live) }
  Summary.from_plain(PlainSummary { replicas: [listed] })
}

fn spans_from(runs: [(Int, Int)]) -> List<Span> {
  runs.map(run => Span.of(run) else fail BadRow {})
}

test "a bad run is refused, in a delta and in either list of a summary" {
  run = each((0, 2), (3, 2), (-1, -1), (Int.min_value(), Int.max_value()))
  expect summary_from([run], []) fails BadRow {}
  expect summary_from([], [run]) fails BadRow {}
  expect delta_from([(1, 1), run], []) fails BadRow {}
}

test "an addition with a counter below 1 is refused" {
  expect delta_from([], [1, each(0, -1, Int.min_value())]) fails BadRow {}
}

test "good numbers are accepted, up to the largest" {
  expect json.encode(delta_from([(1, 2)], []))
    == `{"added":[],"seen":[{"replica":"a","first":1,"last":2}]}`

  all = (1, Int.max_value())
  expect json.encode(delta_from([all], [Int.max_value()]))
    == `{"added":[{"tag":{"replica":"a","counter":9223372036854775807},"item":"milk"}],`
      + `"seen":[{"replica":"a","first":1,"last":9223372036854775807}]}`
  expect json.encode(summary_from([all], [(1, 2)]))
    == `{"replicas":[{"replica":"a","seen":[[1,9223372036854775807]],"live":[[1,2]]}]}`
}
