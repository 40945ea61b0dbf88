fn run(replica: Str, first: Int, last: Int) -> Run { Run { replica, first, last } }

test "a gap costs a run until its missing tags arrive" {
  var seen = Seen.new()
  for counter in [5, 1, 3] { seen.add(run("a", counter, counter)) }
  expect seen.runs() == [run("a", 1, 1), run("a", 3, 3), run("a", 5, 5)]
  seen.add(run("a", 4, 4))
  expect seen.runs() == [run("a", 1, 1), run("a", 3, 5)]
  seen.add(run("a", 2, 2))
  expect seen.runs() == [run("a", 1, 5)]
}

test "the highest counter doesn't overflow, or run into the next replica's" {
  highest = Int.max_value()
  var seen = Seen.new()
  seen.add(run("a", highest, highest))
  seen.add(run("b", 1, 1))
  seen.add(run("a", 1, highest - 1))
  expect seen.runs() == [run("a", 1, highest), run("b", 1, 1)]
  expect seen.last_counter("a") == highest
}

type Name = a | b | c
type Small = Int where 1 <= it <= 12

test "it agrees with a plain Set of tags" (additions: List<(Name, Small, Small)>) {
  var seen = Seen.new(), model = Set<Tag>()
  for (name, x, y) in additions {
    seen.add(run(name.name, min(x, y), max(x, y)))
    for counter in min(x, y)..=max(x, y) { _ = model.add(Tag { replica: name.name, counter }) }
  }

  for name in Name.all {
    var last = 0
    for counter in 0..=13 {
      tag = Tag { replica: name.name, counter }
      expect seen.has(tag) == model.has(tag)
      if model.has(tag) { last = counter }
    }

    expect seen.last_counter(name.name) == last
  }

  expect seen.runs().size
    == model.count(tag => not model.has(Tag { ..tag, counter: tag.counter - 1 }))
}
