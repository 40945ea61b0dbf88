// Runs the orders of delivery that would show work growing with the size of a replica, and prints
// how long each took. An argument sets the number of items.
import json
import random
import replicated { AddWinsSet, Bookkeeping, Delta, MapDelta, NestedMap, Summary }

fn timed<E>(title: Str, work: fn() fails E) fails E {
  start = Clock.monotonic()
  work()
  Console.print("{title}: {(Clock.monotonic() - start).ms()} ms")
}

fn verify(holds: Bool, what: Str) {
  if not holds { panic("expected {what}") }
}

fn shuffled_set(count: Int) {
  var ann = AddWinsSet<Int>.new("ann"), bo = AddWinsSet<Int>.new("bo")
  var deltas = List<Delta<Int>>(), rng = random.new(1)
  timed("set: add", () => for n in 0..count { deltas.push(ann.add(n)) })
  rng.shuffle(edit deltas)
  timed("set: apply, shuffled", () => for delta in deltas { bo.apply(delta) })
  verify(bo.bookkeeping() == Bookkeeping { live_tags: count, replicas: 1, gaps: 0 }, "no gaps")

  var batch = Delta<Int>.new()
  timed("set: merge, shuffled", () => for delta in deltas { batch.merge(delta) })
  timed("set: snapshot through JSON", () => {
    restored = AddWinsSet.restore("cy", json.decode_strict<Delta<Int>>(json.encode(bo.snapshot())))
    verify(restored.elements() == ann.elements(), "the same elements")
  })

  timed("set: remove and apply", () => for n in 0..count { bo.apply(ann.remove(n)) })
  bo.apply(batch)
  verify(bo.is_empty() and bo.snapshot().to_plain().seen.size == 1, "one run to be left")
}

// Every addition of one element arrives before any of the removals between them.
fn late_removals(count: Int) {
  var ann = AddWinsSet<Int>.new("ann"), bo = AddWinsSet<Int>.new("bo")
  var removals = List<Delta<Int>>()
  timed("set: many tags on one element", () => {
    for _ in 0..count {
      bo.apply(ann.add(0))
      removals.push(ann.remove(0))
    }

    for removal in removals { bo.apply(removal) }
  })

  verify(bo.is_empty(), "an empty set")
}

fn many_replicas(count: Int) {
  var hub = AddWinsSet<Int>.new("hub")
  timed(
    "set: a replica for each element",
    () => for n in 0..count {
      var member = AddWinsSet<Int>.new("member-{n}")
      hub.apply(member.add(n))
    },
  )

  verify(hub.bookkeeping().replicas == count, "every replica")
  timed("set: catch up with that many replicas", () => {
    summary = hub.summary()
    verify(
      hub.standing(summary) == :same and hub.answer(summary).to_plain().seen.is_empty(),
      "no news",
    )
  })
}

fn shuffled_map(count: Int) {
  var ann = NestedMap<Int, Int>.new("ann"), bo = NestedMap<Int, Int>.new("bo")
  var deltas = List<MapDelta<Int, Int>>(), rng = random.new(2)
  timed("map: put", () => for n in 0..count { deltas.push(ann.put([n % 1000, n], n)) })
  rng.shuffle(edit deltas)
  timed("map: apply, shuffled", () => for delta in deltas { bo.apply(delta) })
  timed("map: list", () => verify(bo.entries([]).size == count, "every entry"))
  timed(
    "map: remove keys and apply",
    () => for key in ann.keys([]) { bo.apply(ann.remove_key([key])) },
  )
  verify(bo.is_empty() and bo.bookkeeping().gaps == 0, "an empty map")
}

// A map of 200,000 members loses one delta.
fn one_lost_delta() {
  var a = NestedMap<Text, Text>.new("server-a"), b = NestedMap<Text, Text>.new("server-b")
  for n in 0..200_000 { b.apply(a.add(["groups", "g{n % 20}", "m{n}"], "up")) }
  lost = json.encode(a.put(["groups", "g1", "m1"], "down"))
  timed("map: catch up on one lost delta", () => {
    message = json.encode(b.summary())
    verify(
      message == `{"replicas":[{"replica":"server-a","seen":[[1,200000]],"live":[[1,200000]]}]}`,
      "one run",
    )
    summary = json.decode<Summary>(message)
    verify(a.standing(summary) == :ahead, "server-a to be ahead")
    verify(json.encode(a.answer(summary)) == lost, "the lost delta")
    verify(message.size == 77 and lost.size == 216, "small messages")
  })
}

// Each replica removes every other element, so their live tags are as scattered as can be.
fn scattered_tags(count: Int) {
  var ann = AddWinsSet<Int>.new("ann"), bo = AddWinsSet<Int>.new("bo")
  for n in 0..count { bo.apply(ann.add(n)) }
  for n in 0..count {
    _ = if n % 2 == 0 { ann.remove(n) } else { bo.remove(n) }
  }

  timed("set: catch up on scattered tags", () => {
    verify(ann.standing(bo.summary()) == :apart, "them to be apart")
    ann.apply(bo.answer(ann.summary()))
    bo.apply(ann.answer(bo.summary()))
  })

  verify(ann.is_empty() and ann.standing(bo.summary()) == :same, "the same empty sets")
}

// No replica would write these. Each would show work that grows with the square of its size.
fn awkward_summaries(count: Int) {
  runs = List.filled_by(count, n => "[{2 * (count - n)},{2 * (count - n)}]")
  answer_awkward("runs in reverse", [listing("z", runs.join(","))])
  answer_awkward("a repeated identity", runs.map(run => listing("z", run)))
  answer_awkward("a long identity", [listing("z".repeat(10 * count), runs.join(","))])
  answer_awkward("many identities", runs.map(run => listing(run, run)))
  answer_awkward(
    "overlaps",
    runs.map(run => listing("z", run)) + runs.map(_ => listing("z", "[1,{2 * count}]")),
  )
}

fn listing(replica: Str, live: Str) -> Text {
  "\{\"replica\":\"{replica}\",\"seen\":[],\"live\":[{live}]}"
}

fn answer_awkward(title: Str, listings: [Text]) {
  var ann = AddWinsSet<Int>.new("ann")
  only = ann.add(0)
  message = "\{\"replicas\":[{listings.join(",")}]}"
  timed("summary: {title}", () => {
    summary = json.decode<Summary>(message)
    verify(ann.standing(summary) == :apart, "them to be apart")
    verify(ann.answer(summary).to_plain() == only.to_plain(), "one addition")
  })
}

// A bad import puts a thousand wrong members in a map of 200,000. Later all of them are lost.
fn bad_import() {
  var a = NestedMap<Text, Text>.new("server-a")
  for n in 0..200_000 { _ = a.add(["groups", "g{n % 20}", "m{n}"], "up") }
  save = a.snapshot()
  members = a.entries([])
  for n in 0..1000 { _ = a.add(["groups", "bad", "m{n}"], "up") }
  timed("map: go back after a bad import", () => {
    message = json.encode(a.go_back_to(save))
    verify(
      message == `{"added":[],"seen":[{"replica":"server-a","first":200001,"last":201000}]}`,
      "one run",
    )
  })

  verify(a.entries([]).size == 200_000 and not a.has_key(["groups", "bad"]), "no bad members")

  _ = a.remove_key([])
  timed("map: go back after losing everything", () => { _ = a.go_back_to(save) })
  verify(a.entries([]) == members and a.bookkeeping().gaps == 0, "every member")
}

// Every other element is swapped for a wrong one, and each addition has an identity of its own.
fn scattered_mistakes(count: Int) {
  var ann = AddWinsSet<Int>.new("ann"), save = Delta<Int>.new()
  for n in 0..count {
    var member = AddWinsSet<Int>.new("member-{n}")
    save.merge(member.add(n))
    if n % 2 == 1 { _ = (member.remove(n), member.add(-n)) }
    ann.apply(member.snapshot())
  }

  var bo = AddWinsSet.restore("bo", ann.snapshot())
  timed("set: go back from scattered mistakes, and apply", () => bo.apply(ann.go_back_to(save)))
  saved = List.filled_by(count, n => n)
  verify(ann.elements() == saved and bo.elements() == saved, "what was saved")
}

fn main() {
  count = if Env.args() is [size] { size.to_int() else panic("expected a number") } else { 100_000 }
  shuffled_set(count)
  late_removals(count)
  many_replicas(count)
  shuffled_map(count)
  one_lost_delta()
  scattered_tags(count)
  awkward_summaries(count)
  bad_import()
  scattered_mistakes(count)
}
