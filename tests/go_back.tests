import json
import replicated { AddWinsSet, CounterExhausted, Delta, Entry, NestedMap, OutOfDate, Run, Tag }
import ./helpers { nothing, removal_of }

type Words = AddWinsSet<Text>
type Groups = NestedMap<Text, Int>

const just_milk = `{"added":[{"tag":{"replica":"ann","counter":1},"item":"milk"}],"seen":[{"replica":"ann","first":1,"last":1}]}`

// Returns Ann and Bo, who both hold her milk and eggs, and her snapshot.
fn saved_list() -> (Words, Words, Delta<Text>) {
  var ann = Words.new("ann"), bo = Words.new("bo")
  for name in ["milk", "eggs"] { bo.apply(ann.add(name)) }
  save = ann.snapshot()
  (ann, bo, save)
}

test "going back removes what was added since" {
  var (ann, bo, save) = saved_list()
  for name in ["tea", "jam"] { bo.apply(ann.add(name)) }
  delta = ann.go_back_to(save)
  expect ann.elements() == ["eggs", "milk"]
  expect json.encode(delta) == `{"added":[],"seen":[{"replica":"ann","first":3,"last":4}]}`

  bo.apply(delta)
  bo.apply(delta)
  expect bo.elements() == ["eggs", "milk"] and bo.standing(ann.summary()) == :same
  expect json.encode(ann.go_back_to(save)) == nothing
}

test "a replica goes back to another's save, and keeps its identity" {
  var (ann, bo, save) = saved_list()
  tea = ann.add("tea")
  for name in ["tea", "rice"] { ann.apply(bo.add(name)) }
  bo.apply(tea)

  delta = bo.go_back_to(json.decode_strict<Delta<Text>>(json.encode(save)))
  expect json.encode(delta)
    == `{"added":[],"seen":[{"replica":"ann","first":3,"last":3},{"replica":"bo","first":1,"last":2}]}`
  ann.apply(delta)
  expect ann.elements() == ["eggs", "milk"] and bo.elements() == ["eggs", "milk"]
  expect bo.replica == "bo"
}

test "an element that's in both is left alone, even under another tag" {
  var (ann, _, save) = saved_list()
  _ = ann.add("milk")
  before = ann.snapshot()
  expect json.encode(ann.go_back_to(save)) == nothing
  expect ann.snapshot().to_plain() == before.to_plain()
}

test "going back to a new set's snapshot empties the set" {
  var (ann, _, _) = saved_list()
  delta = ann.go_back_to(Words.new("new").snapshot())
  expect ann.is_empty()
  expect json.encode(delta) == `{"added":[],"seen":[{"replica":"ann","first":1,"last":2}]}`
}

test "a new set goes back to a save that it has never seen" {
  (_, _, save) = saved_list()
  var cy = Words.new("cy"), di = Words.new("di")
  di.apply(cy.go_back_to(save))
  expect cy.elements() == ["eggs", "milk"] and di.elements() == ["eggs", "milk"]
}

test "what was removed comes back under new tags, which the old removal doesn't touch" {
  var (ann, bo, save) = saved_list()
  removal = ann.clear()
  delta = ann.go_back_to(save)
  expect delta.to_plain().seen == [Run { replica: "ann", first: 3, last: 4 }]

  for message in [removal, delta, removal, save] { bo.apply(message) }
  expect ann.elements() == ["eggs", "milk"] and bo.elements() == ["eggs", "milk"]
  expect ann.add("tea").to_plain().added[0].tag == Tag { replica: "ann", counter: 5 }
}

test "an element that the snapshot has under several tags comes back once" {
  var (ann, _, _) = saved_list()
  var cy = Words.new("cy")
  ann.apply(cy.add("milk"))
  save = ann.snapshot()
  _ = ann.remove("milk")
  expect ann.go_back_to(save).to_plain().added.map(addition => addition.item) == ["milk"]
}

test "an addition survives a concurrent going back, though the snapshot knows it's removed" {
  var (ann, bo, _) = saved_list()
  tea = bo.add("tea")
  var cy = Words.restore("cy", bo.snapshot())
  _ = cy.remove("tea")
  _ = cy.remove("eggs")

  bo.apply(ann.go_back_to(cy.snapshot()))
  ann.apply(tea)
  expect ann.elements() == ["milk", "tea"] and bo.elements() == ["milk", "tea"]
}

test "two sets that go back to different saves at once can end up with neither" {
  var ann = Words.new("ann"), bo = Words.new("bo")
  (milk, eggs) = (ann.add("milk"), bo.add("eggs"))
  ann.apply(eggs)
  bo.apply(milk)

  (to_bo, to_ann) = (ann.go_back_to(milk), bo.go_back_to(eggs))
  expect json.encode(to_bo) == `{"added":[],"seen":[{"replica":"bo","first":1,"last":1}]}`
  expect json.encode(to_ann) == `{"added":[],"seen":[{"replica":"ann","first":1,"last":1}]}`
  ann.apply(to_ann)
  bo.apply(to_bo)
  expect ann.is_empty() and bo.is_empty() and ann.standing(bo.summary()) == :same
}

test "going back doesn't undo edits that haven't arrived" {
  var ann = Words.new("ann"), bo = Words.new("bo")
  bo.apply(ann.add("eggs"))
  save = bo.snapshot()
  offline = [ann.remove("eggs"), ann.add("candy")]

  expect json.encode(bo.go_back_to(save)) == nothing
  for delta in offline { bo.apply(delta) }
  expect ann.elements() == ["candy"] and bo.elements() == ["candy"]
}

test "a snapshot that has one of this set's tags on another item still serves" {
  var (ann, bo, _) = saved_list()
  var twin = Words.new("ann")
  ann.apply(bo.go_back_to(twin.add("tea")))
  expect ann.elements() == ["tea"] and bo.elements() == ["tea"]
}

// Returns Ann's save with just her milk, and Bo, who has also seen her add and remove tea.
fn outdated_save() -> (Delta<Text>, Words) {
  var ann = Words.new("ann"), bo = Words.new("bo")
  bo.apply(ann.add("milk"))
  save = ann.snapshot()
  for delta in [ann.add("tea"), ann.remove("tea")] { bo.apply(delta) }
  (save, bo)
}

test "going back fails if the snapshot shows that the replica is out of date, and changes nothing" {
  var (save, bo) = outdated_save()

  // Something may be missing too, under a tag of Bo's or a later one of her own.
  if each(false, true) { _ = bo.add("rice") }
  if each(false, true) {
    var true_ann = Words.restore("ann", bo.snapshot())
    bo.apply(true_ann.add("jam"))
  }

  var ann = Words.restore("ann", save)
  expect ann.go_back_to(bo.snapshot()) fails OutOfDate {}
  expect json.encode(ann.snapshot()) == just_milk and ann.elements() == ["milk"]

  // She can still take in all that the snapshot knows.
  ann.apply(bo.snapshot())
  expect ann.elements() == bo.elements() and ann.bookkeeping().gaps == 0
}

test "a map that's out of date fails in the same way" {
  var ann = NestedMap<Text, Text>.new("ann"), bo = NestedMap<Text, Text>.new("bo")
  bo.apply(ann.add(["list"], "milk"))
  save = ann.snapshot()
  for delta in [ann.add(["list"], "tea"), ann.remove(["list"], "tea")] { bo.apply(delta) }
  if each(false, true) { _ = bo.add(["list"], "rice") }

  ann = NestedMap.restore("ann", save)
  expect ann.go_back_to(bo.snapshot()) fails OutOfDate {}
  expect ann.snapshot().to_plain() == save.to_plain() and ann.elements(["list"]) == ["milk"]
}

// Ann goes back to Bo's snapshot, which has nothing new for her. The jam that she then adds has to
// get this tag, and to last on both sides.
fn expect_jam_is_kept(edit ann: Words, edit bo: Words, tag: Tag) {
  expect json.encode(ann.go_back_to(bo.snapshot())) == nothing
  jam = ann.add("jam")
  expect jam.to_plain().added[0].tag == tag
  bo.apply(jam)
  ann.apply(bo.answer(ann.summary()))
  expect ann.elements() == ["jam", "milk"] and bo.elements() == ["jam", "milk"]
}

test "a save that's out of date goes back under a new identity, and loses no later addition" {
  var (save, bo) = outdated_save()
  var ann = Words.restore("ann-2", save)
  expect_jam_is_kept(edit ann, edit bo, Tag { replica: "ann-2", counter: 1 })
}

test "a replica that has learned of its later tags goes back, and loses no later addition" {
  var (save, bo) = outdated_save()
  var ann = Words.restore("ann", save)
  expect ann.go_back_to(bo.snapshot()) fails OutOfDate {}
  ann.apply(bo.snapshot())
  expect_jam_is_kept(edit ann, edit bo, Tag { replica: "ann", counter: 3 })
}

test "a tag of the replica's own that's in a gap below its counter doesn't make it out of date" {
  var first = Words.new("ann")
  var ann = Words.restore("ann", first.add("milk"))
  _ = first.add("tea")
  ann.apply(removal_of("ann", 3, 3))
  expect json.encode(ann.go_back_to(first.snapshot()))
    == `{"added":[{"tag":{"replica":"ann","counter":4},"item":"tea"}],`
      + `"seen":[{"replica":"ann","first":4,"last":4}]}`
}

test "being out of date wins over running out of counters" {
  var snapshot = json.decode_strict<Delta<Text>>(just_milk), ann = Words.new("ann")
  snapshot.merge(removal_of("ann", 2, Int.max_value()))
  expect ann.go_back_to(snapshot) fails OutOfDate {}
  expect json.encode(ann.snapshot()) == nothing
  expect ann.add("tea").to_plain().added[0].tag == Tag { replica: "ann", counter: 1 }

  // Now she also has just one counter left, for two missing elements.
  var bo = Words.new("bo")
  snapshot.merge(bo.add("eggs"))
  ann.apply(removal_of("ann", 2, Int.max_value() - 1))
  expect ann.go_back_to(snapshot) fails OutOfDate {}
}

test "going back needs a counter for each missing element, or it changes nothing" {
  var (ann, _, save) = saved_list()
  _ = ann.add("tea")
  ann.apply(removal_of("ann", 1, 2))
  spare = each(0, 1, 2)
  ann.apply(removal_of("ann", 4, Int.max_value() - spare))
  before = ann.snapshot()
  if spare == 2 {
    _ = ann.go_back_to(save)
    expect ann.elements() == ["eggs", "milk"]
  } else {
    expect ann.go_back_to(save) fails CounterExhausted {}
    expect ann.snapshot().to_plain() == before.to_plain() and ann.elements() == ["tea"]
  }

  // Removing takes no counter.
  _ = ann.go_back_to(removal_of("ann", 1, Int.max_value() - spare))
  expect ann.is_empty()
}

test "a map goes back, and loses the keys that were made since" {
  var east = Groups.new("east")
  _ = east.add(["groups", "admins"], 7)
  save = east.snapshot()
  _ = east.add(["groups", "admins"], 9)
  _ = east.add(["groups", "guests"], 7)
  _ = east.add(["groups"], 1)

  delta = east.go_back_to(save)
  expect east.entries([]) == [Entry { path: ["groups", "admins"], element: 7 }]
  expect east.keys(["groups"]) == ["admins"]
  expect json.encode(delta) == `{"added":[],"seen":[{"replica":"east","first":2,"last":4}]}`
}

test "an element comes back at its own path, and what's beneath that is left alone" {
  var east = Groups.new("east")
  _ = east.add([], 7)
  _ = east.add(["groups"], 7)
  _ = east.add(["groups", "admins"], 7)
  save = east.snapshot()
  saved_entries = east.entries([])
  _ = east.remove([], 7)
  _ = east.remove(["groups"], 7)
  var west = Groups.restore("west", east.snapshot())

  delta = west.go_back_to(save)
  expect delta.to_plain().seen == [Run { replica: "west", first: 1, last: 2 }]
  east.apply(delta)
  expect east.entries([]) == saved_entries and west.entries([]) == saved_entries
}

test "a map that can't go back is left as it was" {
  var east = Groups.new("east")
  save = east.add(["admins"], 7)
  _ = east.put([], 9)
  east.apply(removal_of("east", 3, Int.max_value()))
  before = east.snapshot()

  expect east.go_back_to(save) fails CounterExhausted {}
  expect east.snapshot().to_plain() == before.to_plain()
  expect east.entries([]) == [Entry { path: [], element: 9 }]
}

test "two maps that go back at once both hold what was saved" {
  var east = Groups.new("east"), west = Groups.new("west")
  save = east.add(["admins"], 7)
  west.apply(east.put(["admins"], 9))

  delta = east.go_back_to(save)
  east.apply(west.go_back_to(save))
  west.apply(delta)
  expect east.elements(["admins"]) == [7] and west.entries([]) == east.entries([])

  // Each of them added it, and one removal takes both additions.
  west.apply(east.remove(["admins"], 7))
  expect east.is_empty() and west.is_empty()
}
