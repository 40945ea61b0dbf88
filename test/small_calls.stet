// Checks that each small call is about as quick in a large replica as in a small one. It compares
// the best of several rounds at each size, so a slow or busy machine doesn't fail it.
import replicated { AddWinsSet, Addition, Delta, Entry, MapDelta, NestedMap, PlainDelta, Tag }
import /tests/helpers { removal_of }

// A call that visited the whole replica would slow down by 200 times. Most slow down by under 2.
const small_size = 1000
const large_size = 200_000
const allowed_slowdown = 10

// A round of the quickest calls is too short to time, so this much is never held against one.
const allowed_noise = 100us

const rounds = 9
const calls_per_round = 100

type Times { best: Map<Text, Duration> = Map() }

// Each call gets a number that no earlier one had, and says whether its answer was right.
fn Times.measure<E>(edit self, title: Str, call: fn(Int) -> Bool fails E) fails E {
  for round in 0..rounds {
    start = Clock.monotonic()
    for n in round * calls_per_round..(round + 1) * calls_per_round {
      if not call(n) { panic("{title} gave a wrong answer") }
    }

    taken = Clock.monotonic() - start
    @best[title] = min(taken, @best.get(title) else taken)
  }
}

// Returns a state that's large in each way that one can be. It has `size` gaps in the tags of
// "ann", `size` other replicas, and `size` tags on one item.
fn large_state<Item: Equal + Copy + Owned>(
  size: Int,
  own_item: fn(Int) -> Item,
  other_item: fn(Int) -> Item,
  popular: Item,
) -> Delta<Item> {
  var added = List<Addition<Item>>()
  for n in 0..size {
    added.push(Addition { tag: Tag { replica: "ann", counter: 2 * n + 2 }, item: own_item(n) })
    added.push(Addition { tag: Tag { replica: "member-{n}", counter: 1 }, item: other_item(n) })
    added.push(Addition { tag: Tag { replica: "fan", counter: n + 1 }, item: popular })
  }

  Delta.from_plain(PlainDelta { added, seen: [] })
}

// Returns a delta that removes just one of the popular item's tags.
fn fan_removal<Item: Equal + Copy + Owned>(n: Int) -> Delta<Item> {
  removal_of("fan", n + 1, n + 1)
}

fn time_set(edit times: Times, size: Int) {
  var batch = large_state(size, n => 2 * n, n => 2 * n + 1, -1)
  var ann = AddWinsSet.restore("ann", batch), bo = AddWinsSet<Int>.new("bo")
  times.measure("set: has", n => ann.has(size + n) and ann.has(-1))
  times.measure("set: size and is_empty", _ => ann.size() == 2 * size + 1 and not ann.is_empty())
  times.measure("set: add", n => ann.add(size + n).to_plain().added.size == 1)
  times.measure("set: remove", n => ann.remove(size + n).to_plain().seen.size == 1)
  times.measure("set: apply", n => {
    for delta in [bo.add(size + n), bo.remove(size + n), fan_removal<Int>(n)] {
      ann.apply(delta)
      ann.apply(delta)
    }

    not ann.has(size + n)
  })

  times.measure("merge", n => {
    batch.merge(bo.add(n))
    batch.merge(bo.remove(n))
    true
  })
}

// Key 0 has many paths beneath it, key 1 has many elements, and key 2 has the popular item.
fn time_map(edit times: Times, size: Int) {
  state = large_state(
    size,
    n => Entry { path: [0, n].list(), element: n },
    n => Entry { path: [1].list(), element: n },
    Entry { path: [2].list(), element: 0 },
  )

  var ann = NestedMap<Int, Int>.restore("ann", state), bo = NestedMap<Int, Int>.new("bo")
  times.measure("map: has", n => ann.has([1], n) and ann.has([2], 0) and not ann.is_empty())
  times.measure("map: has_key", n => ann.has_key([0]) and not ann.has_key([0, n, 0]))
  times.measure("map: elements", n => ann.elements([0, n]) == [n] and ann.elements([0]).is_empty())
  times.measure("map: keys", n => ann.keys([0, n]).is_empty() and ann.keys([1]).is_empty())
  times.measure("map: entries", n => ann.entries([0, n]).size == 1)
  times.measure("map: add", n => ann.add([1], n).to_plain().added.size == 1)
  times.measure("map: remove", n => ann.remove([1], n).to_plain().seen.size == 1)
  times.measure("map: put", n => ann.put([0, n], -1).to_plain().added.size == 1)
  times.measure("map: remove_key", n => ann.remove_key([0, n]).to_plain().seen.size == 1)
  times.measure("map: apply", n => {
    deltas: List<MapDelta<Int, Int>> = [
      bo.add([0, n], n),
      bo.add([1], n),
      bo.remove_key([]),
      fan_removal<Entry<Int, Int>>(n),
    ]
    for delta in deltas {
      ann.apply(delta)
      ann.apply(delta)
    }

    not ann.has_key([0, n])
  })
}

fn times_at(size: Int) -> Times {
  var times = Times {}
  time_set(edit times, size)
  time_map(edit times, size)
  times
}

fn main() -> u8 {
  small = times_at(small_size)
  large = times_at(large_size)
  var code: u8 = 0
  for title, before in small.best {
    after = large.best.get(title) else panic("both sizes make the same calls")
    is_quick = after <= before * allowed_slowdown + allowed_noise
    Console.print(
      "{title}: {before}, then {after}{if is_quick { "" } else { ", which is TOO SLOW" }}"
    )
    if not is_quick { code = 1 }
  }

  code
}
