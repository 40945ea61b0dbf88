# replicated

Add-wins sets and nested maps that several replicas can edit at once, such as a shopping list on two
phones or a cluster's list of members. Each edit returns a small delta, which you deliver in any
order and any number of times. A removal only affects the additions that its replica had seen, and
leaves no tombstone.

Add it to a program with `stet add DIR you/replicated`, where DIR is this folder.

```stet
import json
import you/replicated { AddWinsSet, Delta, NestedMap }

fn main() {
  var ann = AddWinsSet<Text>.new("ann-phone"), bo = AddWinsSet<Text>.new("bo-phone")
  message = json.encode(ann.add("milk"))

  // Always read a delta strictly, or an older app would drop the fields that it doesn't know.
  bo.apply(json.decode_strict<Delta<Text>>(message))

  // Ann removes the milk while Bo adds it again, and the addition wins.
  removal = ann.remove("milk")
  ann.apply(bo.add("milk"))
  bo.apply(removal)
  Console.print("{ann.elements()} {bo.elements()}")  // ["milk"] ["milk"]

  // It wins beneath a removed key too.
  var east = NestedMap<Text, Int>.new("east"), west = NestedMap<Text, Int>.new("west")
  west.apply(east.add(["groups", "admins"], 7))
  disbanded = east.remove_key(["groups"])
  east.apply(west.add(["groups", "admins"], 9))
  west.apply(disbanded)
  Console.print("{east.elements(["groups", "admins"])}")  // [9]
}
```

demo/main.stet is a longer example. Build it with `stet build demo/main.stet -o tmp/demo`.

## Catching up
A replica that may have missed something sends a *summary* of what it has. Any other side can
*answer* that with just what the asker lacks, whoever made those edits.

```stet
import json
import you/replicated { AddWinsSet, Delta, Summary }

fn main() {
  var ann = AddWinsSet<Text>.new("ann"), bo = AddWinsSet<Text>.new("bo")
  for name in ["milk", "eggs", "tea"] { bo.apply(ann.add(name)) }

  // Both of these deltas are lost.
  _ = ann.remove("eggs")
  _ = bo.add("jam")

  // Bo sends his summary. A real Ann saves before she sends her answer.
  request = json.encode(bo.summary())
  summary = json.decode<Summary>(request)
  Console.print("{ann.standing(summary)}")  // apart
  reply = json.encode(ann.answer(summary))
  bo.apply(json.decode_strict<Delta<Text>>(reply))
  Console.print("{ann.standing(bo.summary())}")  // behind

  // Then Ann asks Bo.
  ann.apply(bo.answer(ann.summary()))
  Console.print("{ann.standing(bo.summary())} {ann.elements()}")  // same ["jam", "milk", "tea"]
}
```

Sets and maps have these three calls. So do deltas, so that a relay which only merges them can take
part. None changes anything or can fail, and nothing is kept for a peer.
- `summary()` returns a `Summary` of which tags have been seen, and which of those are live. It holds
  no keys or elements, and doesn't say who made it.
- `answer(summary)` returns each addition that's live here and that the asker hasn't seen, and each
  tag that's removed here and that the asker holds live or hasn't seen. That's an ordinary delta,
  which may come late or twice, be merged, or go to a replica that didn't ask.
- `standing(summary)` returns a `Standing`. It's `:same` if neither side lacks anything that the other
  could answer with, `:ahead` if only the other does, `:behind` if only this one does, or `:apart`.

Catching up has these limits:
- **Save before you send an answer,** as with a snapshot.
- **A summary grows as live tags become scattered.** It's 77 bytes of JSON for one replica's 200,000
  additions, and over a megabyte once every other one has been removed.
- **A summary can't reveal one tag on two items.** Two replicas that differ only in that stand the
  same, and accept each other's answers, where a snapshot would fail with `TagReused`.
- **Catching up from one peer doesn't make it safe to keep the identity of a save that's out of
  date,** since another peer may have later tags of yours. Restore it under a new identity.

## Going back
Applying an old snapshot changes nothing, since the replica has seen it all. `go_back_to(snapshot)`
is an edit that leaves a set or a map with just the snapshot's elements, at the same paths. The
replica keeps its identity, and the call returns one ordinary delta that takes the others back too.

```stet
import you/replicated { AddWinsSet }

fn main() {
  var ann = AddWinsSet<Text>.new("ann"), bo = AddWinsSet<Text>.new("bo")
  for name in ["milk", "eggs"] { bo.apply(ann.add(name)) }
  save = ann.snapshot()

  // A child plays with Ann's phone.
  bo.apply(ann.remove("eggs"))
  bo.apply(ann.add("candy"))

  bo.apply(ann.go_back_to(save))
  Console.print("{ann.elements()} {bo.elements()}")  // ["eggs", "milk"] ["eggs", "milk"]
}
```

The snapshot may be from any replica of the same set or map, and of any age, with one exception
below. Any delta serves as one, and holds what a replica restored from it would.
- An element that's only here is removed. As with any removal, an addition that this replica hadn't
  seen survives.
- An element that's only in the snapshot is added again, under a new tag of this replica's.
- An element that's in both is left alone, and the delta doesn't mention it. So a concurrent removal
  still takes it, and going back to what's already held returns an empty delta.

**Going back fails with `OutOfDate`** if the snapshot has seen a tag of the replica's own beyond the
replica's counter, whether or not anything is missing. The replica came from a save that's out of
date, so its peers could ignore what it adds next. **Restore that save under a new identity,** and
then go back. Applying the snapshot stops the failure too, but isn't safe, since another peer may
have later tags still. For the same reason, going back without a failure doesn't show that a save is
up to date.

## What you bring
- **Key and element types** that have `==` and `<`, such as text, integers, tuples, lists, or a
  record that says `is Ordered`. A variant can't be ordered, so store its name. Floats can't be keys.
- **The same types on every replica, and on every relay that reads deltas.** Keys and elements need
  the same fields, with the same names, types and defaults, and each field has to be written and read.
  - Read a delta or a save from JSON with `json.decode_strict`. Like bytes, that refuses the whole
    message if a key or an element has a field that your type lacks. So an older app falls behind
    until it's updated and catches up. It even refuses its own elements, once a newer app has filled
    in a default and passed them on.
  - Nothing refuses a field that's dropped by `json.decode`, by `skip` or `removed` in your type's
    line for a format, or that two apps fill in with different defaults. The replica then holds a
    different item under the same tag, and passes it on. Its peers may fail with `TagReused`, or
    hold different things for good while they stand `same`.
- **An identity for each replica,** as text that no other replica has ever used.
- **A counter that never goes backwards.** It's part of the snapshot, so after an edit, save the
  snapshot (or add the delta to a log) *before* you send anything, whether a delta, a snapshot or
  an answer. Otherwise an addition that's made after a crash can be silently lost. If a save may be
  out of date, restore it under a new identity. A replica can't be copied, since the copy would share
  its counter. Nothing stops you restoring one identity twice, so keep only one of them.
- **Saves and messages that are kept intact,** as by a checksum that you test before you read one.
  Damage can look like a true save. If one flipped bit turns a run's `"last":1` into `"last":9`, that
  replica's additions 2 to 9 count as removed, even those that it hasn't made yet. They're then lost
  with no warning on every replica that catches up, including the one that made them. Other damage
  can change or lose an item. Restoring under a new identity doesn't help, so throw a damaged save
  away. Start from an older one, or from nothing, under a new identity, and catch up.
- **Delivery.** Get every delta to every replica in the end. If some may have been lost, catch up
  or send a snapshot. Peers are trusted: a forged delta can remove anything.

## Calls
| `AddWinsSet<Element>` | `NestedMap<K, Element>` | What it does |
|-|-|-|
| `new(replica)` | `new(replica)` | Makes an empty replica |
| `add(e)` | `add(path, e)` | Adds an element, and returns a delta |
| `remove(e)` | `remove(path, e)` | Removes an element, and returns a delta |
| `clear()` | `remove_key(path)` | Removes everything, or all at and beneath a path, and returns a delta |
| | `put(path, e)` | Replaces all at and beneath a path with one element, and returns a delta |
| `go_back_to(snapshot)` | `go_back_to(snapshot)` | Goes back to just what a snapshot holds, and returns a delta |
| `apply(delta)` | `apply(delta)` | Takes in a delta or a snapshot |
| `has(e)`, `elements()` | `has(path, e)`, `elements(path)` | Reads a set, in ascending order |
| `size()`, `is_empty()` | `has_key(path)`, `keys(path)`, `entries(path)`, `is_empty()` | Reads the rest |
| `snapshot()` | `snapshot()` | Returns the whole state as a delta |
| `restore(replica, snapshot)` | `restore(replica, snapshot)` | Makes a replica from a snapshot |
| `bookkeeping()` | `bookkeeping()` | Counts the live tags, the replicas and the gaps |

A path is a list of keys, of any length. Each path holds a set of elements and further keys, and a
key exists while some element is at it or beneath it. Concurrent `put`s to one path all survive, so
`elements(path)` can return several values.

A set's delta is a `Delta<Element>`, and a map's is a `MapDelta<K, Element>`. To send several as
one, start with `Delta<Element>.new()` and call `merge(delta)` for each.

`apply` and `merge` fail with `TagReused` if one tag is live on two different items, which means
that an identity was shared, a counter went backwards, or an item was changed on its way. That can't
always be noticed. `add` and `put` fail with `CounterExhausted` once the counter is at 2^63 - 1, and
`go_back_to` does if the missing elements would take it past that. If the replica is also out of
date, it fails with `OutOfDate` instead. A failure changes nothing.

An edit or an `apply` takes a few searches for each tag that it removes, and each addition and run
in its delta. That's some microseconds for a small delta in a replica of a million items, and about
a second for a snapshot of that size, even one with nothing new. `keys` visits every path beneath
the one it's given, which is about 30 ms for a million.

`summary`, `answer` and `standing` pass over the live tags and the runs of both sides, and never over
every counter in a run. Each takes 5 to 25 ms when a map of 200,000 members from one replica has
lost a delta, and up to half a second if it has 100,000 identities or scattered live tags.

`go_back_to` passes over all that's live here and in the snapshot, and holds a copy of both sides'
items as it runs. In a map of 200,000 members, it takes about 0.4 s to remove a thousand wrong ones,
and about a second to bring all of them back.

## The plain form
`delta.to_plain()` returns a `PlainDelta`, which is public data, and `Delta.from_plain(plain)` reads
it back. The json and bytes modules use that form for you, if they can write your own types.

```json
{
  "added": [{"tag": {"replica": "ann", "counter": 2}, "item": {"path": ["eggs"], "element": 12}}],
  "seen": [{"replica": "ann", "first": 1, "last": 2}]
}
```

A tag that's in `seen` and not in `added` has been removed. A set's `item` is just the element.

A summary travels in the same way, as a `PlainSummary`, by `to_plain` and `Summary.from_plain`.

```json
{"replicas": [{"replica": "ann", "seen": [[1, 3]], "live": [[1, 1], [3, 3]]}]}
```

Each pair is a run's first and last counter. Identities and runs are written in ascending order, runs
are as few as can be, and an identity with nothing seen is left out. What's read needn't be so tidy.

## Your own format
If your numbers come from outside, such as from database rows, make the plain data's parts with
`Run.of`, `Addition.of` and `Span.of`. They take any Ints, and return none if a counter is below 1 or
a run ends before it starts. Then refuse the whole message, since it means something else with a part
left out. **`Run { … }`, `Addition { … }` and a bare pair for a `Span` panic on such numbers.**

```stet
import you/replicated {
  Addition, Delta, PlainDelta, PlainSummary, ReplicaSummary, Run, Span, Summary, Tag,
}

data BadRow {}

fn read_delta(added: [(Str, Int, Str)], seen: [(Str, Int, Int)]) -> Delta<Text> {
  var plain = PlainDelta<Text> { added: [], seen: [] }
  for (replica, counter, item) in added {
    plain.added.push(Addition<Text>.of(Tag { replica, counter }, item) else fail BadRow {})
  }

  for (replica, first, last) in seen {
    plain.seen.push(Run.of(replica, first, last) else fail BadRow {})
  }

  Delta.from_plain(plain)
}

fn read_summary(replica: Str, seen: [(Int, Int)], live: [(Int, Int)]) -> Summary {
  listed = ReplicaSummary {
    replica,
    seen: seen.map(pair => Span.of(pair) else fail BadRow {}),
    live: live.map(pair => Span.of(pair) else fail BadRow {}),
  }

  Summary.from_plain(PlainSummary { replicas: [listed] })
}

fn main() {
  delta = read_delta([("ann", 2, "milk")], [("ann", 1, 2)])
  summary = read_summary("ann", [(1, 2)], [(2, 2)])
  Console.print("{delta.standing(summary)}")  // same

  _ = read_delta([], [("ann", 3, 2)]) catch BadRow(_) {
    Console.print("refused")  // refused
  }
}
```

If a number is of a wider type, such as u64, convert it with `Int.of`, which can refuse it too.

## What's proved
These rules are proved for keys and elements of Text. For other types they're only tested.

A rule marked † holds only if every replica keeps to "What you bring". If an identity is shared or
is kept with a save that's out of date, if types differ, or if a save or a message is damaged,
additions can be lost and replicas can differ with no warning.
The proofs assume that a save which keeps its identity knows of every addition that its replica made.

Of a whole group, of any size, whose replicas edit, deliver, merge, send snapshots, answer summaries,
go back to each other's snapshots or deltas and are restored, in any order:
- † No two additions get the same tag, no counter is skipped, and no call fails with `TagReused` or
  `OutOfDate`.
- † Replicas that are then given every delta end up in the same state, with no gaps. One that was
  restored needs any deltas that its save lacks, even if it had them before.

Of deltas and edits:
- † New replicas that are given the same deltas, whatever the order and repeats, give the same
  answers to `has`, `elements`, `size`, `has_key`, `keys`, `entries` and `is_empty`.
- † Merging deltas first leaves the same state as applying them one by one.
- † An addition survives a concurrent removal on both replicas, and concurrent puts both survive.
- An edit does to its own replica just what applying its delta would.
- A removal's delta names exactly the remover's live additions of that element, or at and beneath
  that key.
- Once a replica knows that an addition was removed, no delta brings that addition back. The element
  can still show if it has another addition, even an older one whose removal hasn't arrived yet.
- A delta means the same after `to_plain` and `from_plain`, and a restored replica has exactly its
  snapshot's state.
- JSON and bytes carry a `PlainDelta` unchanged.

Of catching up:
- A summary, an answer and a standing are exactly what "Catching up" says, and none can fail.
- † Applying an answer leaves the asker just as the answerer's snapshot from that moment would, even
  if the asker has edited or applied other deltas since its summary.
- Two replicas that swap summaries and answers, with nothing in between, then stand the same.
- An answer holds nothing that the summary knew. Whatever the summary, and wherever the answer is
  applied, it removes only what the answerer knew to be removed.
- † A side is `behind` or `apart` just when the other's snapshot would change it.
- A summary means the same after `to_plain` and `from_plain`. Its plain form is in ascending order,
  with as few runs as can be. JSON and bytes carry a `PlainSummary` unchanged.

Of going back, to any snapshot or other delta:
- The replica then holds just what one restored from that snapshot would.
- † So does any replica that stood the same as it, once it applies the delta.
- The delta adds just the elements that were missing, and removes just those that the snapshot lacks.
  Going back to what's already held returns an empty delta, unless the replica is out of date.
- † Nobody who applies the delta loses an element that the snapshot holds, or an addition that the
  replica which went back hadn't seen.
- It fails with `OutOfDate` just when the snapshot has seen a tag of the replica's own beyond its
  counter. Otherwise it fails just when more elements are missing than there are counters left.
  Either way it changes nothing.
- It never skips a counter. Once a replica has gone back to a peer's snapshot, that peer neither
  ignores nor refuses its next addition. Both hold even for a save that's out of date.

Of reading a replica:
- `has`, `elements`, `has_key`, `keys`, `entries` and `is_empty` show exactly what's live. Each
  listing is in ascending order with no repeats, and `size` is the length of `elements`.
- A plain form depends only on the tags that were seen and the additions that are live. Its runs
  never overlap or touch, so only a missing tag can split one. No path is kept without an element.
- `bookkeeping` counts the live tags, the replicas and the gaps exactly. There are never more runs
  than its replicas and gaps together.

Of bad input, short of running out of memory or filling a table with 2^48 entries:
- Reading any JSON or bytes as a delta or a summary can't panic or loop forever.
- Nor can any call on a replica, a delta or a summary, whatever you pass it.
- That includes `from_plain`, and `Run.of`, `Addition.of` and `Span.of`. Those three refuse just the
  bad numbers, and keep the rest as they were given. Building a part in any other way isn't covered.

If your program has claims that rely on the package's, it proves those again for its own types.
test/prove_add_and_go_back.sh is a quick check of that, for a map. slow/prove_every_type.sh tries
every call on a set and a map, for six pairs of types. `stet test --scripts` doesn't run that one, so
run it yourself after you change a claim or a proof here.

The laws that span several calls are in proved.stet and laws/. Each function also has its own claims,
which are proved for Text or for Int. A whole-project `stet prove` prints "Not proved, since this
program doesn't build their code" for some proof steps, in functions that the demo or a script doesn't
call. They're proved with the laws, as `stet prove proved.stet` shows.

## What's checked at run time
JSON and bytes are refused if a counter is below 1, or a run ends before it starts. `Delta.from_plain`,
`merge` and `apply` refuse one tag on two items, but only while both are live. `go_back_to` refuses
a snapshot which shows that the replica is out of date. Nothing else checks that a save is up to date.
Nothing checks that an identity is new, that a save or a message is intact, that a delta is for this
set or map, or that a peer is honest.

## What's only tested
- The laws for keys and elements of other types, such as a record. Three replicas are compared with
  a model that keeps its tombstones.
- That a `Delta` or a `Summary` reads back the same when you give it straight to json or bytes.
- That `json.decode_strict` and bytes refuse a key or an element with a field that the reader lacks.
- That a replica can keep its identity after a crash that loses edits which it hadn't saved or sent.
- That going back gives each missing element only one new tag.
- That the compiler refuses to copy a replica, or to change its identity (test/misuse.sh).
- Time. test/small_calls.stet fails if a small edit, delta or read takes over 10 times as long in a
  replica that's 200 times as large. test/scale.stet checks the answers after large and badly
  ordered deliveries, after going back, and to large and awkward summaries, and only prints their
  times. A test would never end if catching up or going back counted through a run.
- Memory. The proofs are about a replica's state and index, and wouldn't notice something kept
  beside them. A test checks that an emptied replica's bytes don't depend on how much it once held.
  Another checks that a summary doesn't keep a copy of an identity for each run.
- That this page's examples print what their comments say (test/readme.sh).
