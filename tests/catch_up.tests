import json
import replicated { AddWinsSet, Delta, NestedMap, Summary }
import ./helpers { merged, nothing }

type Words = AddWinsSet<Text>

// Returns Ann's set, and her deltas for adding milk, eggs and tea, and removing eggs.
fn anns_list() -> (Words, List<Delta<Text>>) {
  var ann = Words.new("ann")
  deltas = [ann.add("milk"), ann.add("eggs"), ann.add("tea"), ann.remove("eggs")].list()
  (ann, deltas)
}

fn given(replica: Str, deltas: [Delta<Text>]) -> Words {
  var set = Words.new(replica)
  for delta in deltas { set.apply(delta) }
  set
}

test "a replica or a relay that has every delta lacks nothing" {
  (ann, deltas) = anns_list()
  bo = given("bo", deltas.reversed())
  relay = merged(deltas)
  for summary in [bo.summary(), relay.summary()] {
    expect summary.to_plain() == ann.summary().to_plain()
    expect json.encode(ann.answer(summary)) == nothing
    expect ann.standing(summary) == :same
  }

  expect bo.standing(ann.summary()) == :same and relay.standing(ann.summary()) == :same
}

test "a new replica is answered with a whole snapshot" {
  (ann, _) = anns_list()
  expect ann.answer(Words.new("bo").summary()).to_plain() == ann.snapshot().to_plain()
}

test "an answer makes up for a lost removal" {
  (ann, deltas) = anns_list()
  var bo = given("bo", deltas[..3])
  expect bo.standing(ann.summary()) == :behind and ann.standing(bo.summary()) == :ahead
  answer = ann.answer(bo.summary())
  expect json.encode(answer) == `{"added":[],"seen":[{"replica":"ann","first":2,"last":2}]}`
  expect merged(deltas).answer(bo.summary()).to_plain() == answer.to_plain()
  expect json.encode(bo.answer(ann.summary())) == nothing
  bo.apply(answer)
  expect bo.elements() == ["milk", "tea"]
}

test "a lost delta can leave a removed element showing with no gap, until an answer comes" {
  var ann = Words.new("ann")
  (first, _, removal) = (ann.add("milk"), ann.add("milk"), ann.remove("milk"))
  var bo = given("bo", [first, removal])
  expect bo.elements() == ["milk"] and bo.bookkeeping().gaps == 0
  expect bo.standing(ann.summary()) == :behind

  answer = ann.answer(bo.summary())
  expect json.encode(answer) == `{"added":[],"seen":[{"replica":"ann","first":1,"last":1}]}`
  bo.apply(answer)
  expect bo.is_empty() and bo.standing(ann.summary()) == :same
}

test "an answer closes a gap, and can go to a replica that didn't ask" {
  (ann, deltas) = anns_list()
  var cy = given("cy", [deltas[2]])
  expect cy.bookkeeping().gaps == 1
  answer = ann.answer(cy.summary())
  expect json.encode(answer)
    == `{"added":[{"tag":{"replica":"ann","counter":1},"item":"milk"}],`
      + `"seen":[{"replica":"ann","first":1,"last":2}]}`
  cy.apply(answer)
  expect cy.elements() == ["milk", "tea"] and cy.bookkeeping().gaps == 0
  cy.apply(deltas[1])
  expect cy.snapshot().to_plain() == ann.snapshot().to_plain()

  expect given("di", [answer]).elements() == ["milk"]
  expect given("di", [answer, deltas[2]]).elements() == ["milk", "tea"]
}

test "a late and repeated answer doesn't undo what the asker did while it waited" {
  (ann, deltas) = anns_list()
  var cy = given("cy", [deltas[2]])
  answer = ann.answer(cy.summary())
  cy.apply(deltas[0])
  _ = cy.remove("milk")
  _ = cy.add("eggs")
  for _ in 0..2 { cy.apply(answer) }
  expect cy.elements() == ["eggs", "tea"] and cy.standing(ann.summary()) == :ahead
  expect json.encode(cy.answer(ann.summary()))
    == `{"added":[{"tag":{"replica":"cy","counter":1},"item":"eggs"}],`
      + `"seen":[{"replica":"ann","first":1,"last":1},{"replica":"cy","first":1,"last":1}]}`
}

test "maps that each lost a delta agree after a swap" {
  admins: List<Text> = ["groups", "admins"]
  var east = NestedMap<Text, Int>.new("east"), west = NestedMap<Text, Int>.new("west")
  west.apply(east.add(admins, 7))
  _ = east.remove_key(["groups"])
  _ = west.add(admins, 9)
  expect east.standing(west.summary()) == :apart and west.standing(east.summary()) == :apart

  to_west = east.answer(west.summary())
  to_east = west.answer(east.summary())
  expect json.encode(to_west) == `{"added":[],"seen":[{"replica":"east","first":1,"last":1}]}`
  expect json.encode(to_east)
    == `{"added":[{"tag":{"replica":"west","counter":1},`
      + `"item":{"path":["groups","admins"],"element":9}}],`
      + `"seen":[{"replica":"west","first":1,"last":1}]}`
  west.apply(to_west)
  east.apply(to_east)
  for map in [east, west] {
    expect map.elements(admins) == [9]
    expect json.encode(map.summary())
      == `{"replicas":[{"replica":"east","seen":[[1,1]],"live":[]},`
        + `{"replica":"west","seen":[[1,1]],"live":[[1,1]]}]}`
  }
}

test "runs of every counter are compared without counting through them" {
  all = `{"added":[],"seen":[{"replica":"z","first":1,"last":9223372036854775807}]}`
  ann = given("ann", [json.decode_strict<Delta<Text>>(all)])
  summary = json.decode<Summary>(
    `{"replicas":[{"replica":"z","seen":[[1,4]],"live":[[5,9223372036854775807]]}]}`
  )
  expect ann.standing(summary) == :ahead
  expect json.encode(ann.answer(summary))
    == `{"added":[],"seen":[{"replica":"z","first":5,"last":9223372036854775807}]}`
}

test "a summary can't reveal one tag on two items, though a snapshot does" {
  var ann = Words.new("ann"), twin = Words.new("ann")
  _ = (ann.add("milk"), twin.add("tea"))
  expect ann.standing(twin.summary()) == :same
  expect json.encode(twin.answer(ann.summary())) == nothing
  expect ann.apply(twin.snapshot()) fails replicated.TagReused { .. }
}

test "catching up from one peer doesn't make an old save's identity safe" {
  var ann = Words.new("ann"), bo = Words.new("bo"), cy = Words.new("cy")
  saved = ann.snapshot()
  bo.apply(ann.add("eggs"))
  cy.apply(ann.add("milk"))
  cy.apply(ann.remove("milk"))

  // Only Cy knows that the milk's tag has been used.
  keeps_identity = each(false, true)
  ann = Words.restore(if keeps_identity { "ann" } else { "ann-2" }, saved)
  ann.apply(bo.answer(ann.summary()))
  expect ann.standing(bo.summary()) == :same
  cy.apply(ann.add("tea"))
  expect cy.has("tea") == not keeps_identity
}
