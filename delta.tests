import ./tests/helpers { merged }

fn tag(replica: Str, counter: Int) -> Tag { Tag { replica, counter } }

fn first_addition(replica: Str, item: Str) -> Delta<Text> {
  Delta<Text>.replacing([], Addition { tag: tag(replica, 1), item })
}

test "a removal takes only its own tags, whether it comes early or late" {
  ann = first_addition("ann", "milk")
  bo = first_addition("bo", "milk")
  removal = Delta<Text>.removing([tag("ann", 1)])
  all = merged<Text>(each([ann, bo, removal], [removal, bo, ann], [ann, removal, bo, ann, bo]))
  expect all.live.keys() == [tag("bo", 1)]
}

test "a replica's next tag follows the highest that was seen, even across a gap" {
  state = Delta<Text>.removing([tag("ann", 2), tag("ann", 7), tag("bo", 9)])
  expect state.next_tag("ann") == tag("ann", 8)
  expect state.next_tag("cy") == tag("cy", 1)
}

test "a counter doesn't wrap around" {
  state = Delta<Text>.removing([tag("ann", Int.max_value())])
  expect state.next_tag("ann") fails CounterExhausted {}
}

test "failures say what went wrong" {
  expect "{TagReused { tag: tag("bo", 4) }}" == "replica bo used counter 4 for two items"
  expect "{CounterExhausted {}}" == "the replica's counter can't go any higher"
  expect "{OutOfDate {}}"
    == "the replica is out of date, since the snapshot has seen its later tags"
}

test "a tag on two items is refused, and nothing of that delta is merged" {
  var state = first_addition("bo", "milk")
  clash = merged([first_addition("ann", "eggs"), first_addition("bo", "tea")])
  expect state.merge(clash) fails TagReused { tag: Tag { replica: "bo", counter: 1 } }
  expect state.live.values() == ["milk"] and not state.seen.has(tag("ann", 1))
}
