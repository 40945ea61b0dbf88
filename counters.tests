fn counters(spans: [Span]) -> Counters {
  var all = Counters.new()
  all.add_all(spans)
  all
}

test "taking counters out splits a span, right up to the highest counter" {
  highest = Int.max_value()
  all = counters([(1, highest)])
  expect all.without(counters([(3, 4)])).spans() == [(1, 2), (5, highest)]
  expect all.without(counters([(1, 1), (highest, highest)])).spans() == [(2, highest - 1)]
  expect all.without(all).spans().is_empty()
}

type Small = Int where 1 <= it <= 30

fn short_span(first: Small) -> Span { (first, first + first % 4) }

test "a difference agrees with looking at each counter" (kept: List<Small>, taken: List<Small>) {
  these = kept.map(short_span)
  those = taken.map(short_span)
  rest = counters(these).without(counters(those))
  var starts = 0
  for n in 0..=35 {
    expect rest.has(n) == (these.any(s => s.0 <= n <= s.1) and not those.any(s => s.0 <= n <= s.1))
    if rest.has(n) and not rest.has(n - 1) { starts += 1 }
  }

  expect rest.spans().size == starts
}
