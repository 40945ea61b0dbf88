// Runs the orders of delivery that would show work growing with the size of a replica, and prints
// how long each took. An argument sets the number of items.
import json
import random
import replicated { AddWinsSet, Bookkeeping, Delta, MapDelta, NestedMap }

fn timed<E>(title: Str, work: fn() fails E) fails E {
  start = Clock.monotonic()
  work()
  Console.print("{title}: {(Clock.monotonic() - start).ms()} ms")
}

fn verify(holds: Bool, what: Str) {
  if not holds { panic("expected {what}") }
}

fn shuffled_set(count: Int) {
  var ann = AddWinsSet<Int>.new("ann"), bo = AddWinsSet<Int>.new("bo")
  var deltas = List<Delta<Int>>(), rng = random.new(1)
  timed("set: add", () => for n in 0..count { deltas.push(ann.add(n)) })
  rng.shuffle(edit deltas)
  timed("set: apply, shuffled", () => for delta in deltas { bo.apply(delta) })
  verify(bo.bookkeeping() == Bookkeeping { live_tags: count, replicas: 1, gaps: 0 }, "no gaps")

  var batch = Delta<Int>.new()
  timed("set: merge, shuffled", () => for delta in deltas { batch.merge(delta) })
  timed("set: snapshot through JSON", () => {
    restored = AddWinsSet.restore("cy", json.decode<Delta<Int>>(json.encode(bo.snapshot())))
    verify(restored.elements() == ann.elements(), "the same elements")
  })

  timed("set: remove and apply", () => for n in 0..count { bo.apply(ann.remove(n)) })
  bo.apply(batch)
  verify(bo.is_empty() and bo.snapshot().to_plain().seen.size == 1, "one run to be left")
}

// Every addition of one element arrives before any of the removals between them.
fn late_removals(count: Int) {
  var ann = AddWinsSet<Int>.new("ann"), bo = AddWinsSet<Int>.new("bo")
  var removals = List<Delta<Int>>()
  timed("set: many tags on one element", () => {
    for _ in 0..count {
      bo.apply(ann.add(0))
      removals.push(ann.remove(0))
    }

    for removal in removals { bo.apply(removal) }
  })

  verify(bo.is_empty(), "an empty set")
}

fn many_replicas(count: Int) {
  var hub = AddWinsSet<Int>.new("hub")
  timed(
    "set: a replica for each element",
    () => for n in 0..count {
      var member = AddWinsSet<Int>.new("member-{n}")
      hub.apply(member.add(n))
    },
  )

  verify(hub.bookkeeping().replicas == count, "every replica")
}

fn shuffled_map(count: Int) {
  var ann = NestedMap<Int, Int>.new("ann"), bo = NestedMap<Int, Int>.new("bo")
  var deltas = List<MapDelta<Int, Int>>(), rng = random.new(2)
  timed("map: put", () => for n in 0..count { deltas.push(ann.put([n % 1000, n], n)) })
  rng.shuffle(edit deltas)
  timed("map: apply, shuffled", () => for delta in deltas { bo.apply(delta) })
  timed("map: list", () => verify(bo.entries([]).size == count, "every entry"))
  timed(
    "map: remove keys and apply",
    () => for key in ann.keys([]) { bo.apply(ann.remove_key([key])) },
  )
  verify(bo.is_empty() and bo.bookkeeping().gaps == 0, "an empty map")
}

fn main() {
  count = if Env.args() is [size] { size.to_int() else panic("expected a number") } else { 100_000 }
  shuffled_set(count)
  late_removals(count)
  many_replicas(count)
  shuffled_map(count)
}
