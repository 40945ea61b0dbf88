# replicated

This package lets several devices or servers each edit their own copy of a set or a nested map, and
agree later. It suits a shopping list on two phones that go offline, or a cluster's list of members.

Each copy is called a *replica*. Each edit returns a small *delta*, which you deliver to the other
replicas in any order and any number of times. Replicas that have had the same deltas hold the same
contents. If one replica removes an element while another adds it, the addition wins.

Add it to a program with `stet add DIR you/replicated`, where DIR is this folder.

```stet
import json
import you/replicated { AddWinsSet, Delta, NestedMap }

fn main() {
  var ann = AddWinsSet<Text>.new("ann-phone"), bo = AddWinsSet<Text>.new("bo-phone")
  message = json.encode(ann.add("milk"))

  // A real Ann saves before she sends that, as "Saving and restoring" shows. Bo reads it strictly,
  // or an older app would drop the fields that it doesn't know.
  bo.apply(json.decode_strict<Delta<Text>>(message))

  // Ann removes the milk while Bo adds it again, and the addition wins.
  removal = ann.remove("milk")
  ann.apply(bo.add("milk"))
  bo.apply(removal)
  Console.print("{ann.elements()} {bo.elements()}")  // ["milk"] ["milk"]

  // It wins beneath a removed key too.
  var east = NestedMap<Text, Int>.new("east"), west = NestedMap<Text, Int>.new("west")
  west.apply(east.add(["groups", "admins"], 7))
  disbanded = east.remove_key(["groups"])
  east.apply(west.add(["groups", "admins"], 9))
  west.apply(disbanded)
  Console.print("{east.elements(["groups", "admins"])}")  // [9]
}
```

demo/main.stet is a longer example. Build it with `stet build demo/main.stet -o tmp/demo`.

## How it works
- You give each replica an *identity*, such as "ann-phone", and it keeps a *counter* of its own
  additions. Together they make each addition's *tag*, such as Ann's number 3.
- A tag is *live* until its addition is removed, and an element is there while it has a live tag. A
  removal only names the tags that its replica had seen, which is why any other addition survives.
- A replica remembers which tags it has *seen* as *runs*, such as Ann's 1 to 500. A tag that's seen
  and isn't live has been removed, so nothing else is kept for a removed element.
- A *gap* is a stretch of tags that's missing before a run. It closes when those deltas arrive.
- A *snapshot* is a replica's whole state, as one delta. You can send it, or keep it as a *save*.

## What you bring
If you break one of these rules, additions can be lost and replicas can differ with no warning.
Nothing checks that an identity is new, that a save or a message is intact, that a delta is for this
set or map, or that a peer is honest. Only going back checks whether a save is out of date.

- **Key and element types that have `==` and `<`,** such as text, integers, tuples, lists, or a
  record that says `is Ordered`. A variant can't be ordered, so store its name. Floats can't be keys.
- **The same types on every replica, and on every relay that reads deltas.** Keys and elements need
  the same fields, with the same names, types and defaults, and each field has to be written and read.
  - Read a delta or a save from JSON with `json.decode_strict`. Like bytes, that refuses the whole
    message if a key or an element has a field that your type lacks. So an older app falls behind
    until it's updated and catches up. It even refuses its own elements, once a newer app has filled
    in a default and passed them on.
  - Nothing refuses a field that's dropped by `json.decode`, by `skip` or `removed` in your type's
    line for a format, or that two apps fill in with different defaults. The replica then holds a
    different item under the same tag, and passes it on. Its peers may refuse that, or hold different
    things for good while catching up finds nothing to mend.
- **An identity for each replica,** as text that no other replica has ever used. A replica can't be
  copied, since the copy would share its counter. Nothing stops you restoring one identity twice, so
  keep only one of them.
- **A counter that never goes backwards.** It's part of the snapshot.
  - After an edit, save the snapshot (or add the delta to a log) *before* you send anything, whether
    it's a delta, a snapshot or an answer to a replica that's catching up. Otherwise an addition
    that's made after a crash can be lost.
  - If a save may be out of date, as a backup may, restore it under a new identity. Nothing else is
    safe. Catching up from a peer, applying its snapshot or going back without a failure doesn't
    show that a save is up to date, since another peer may have later tags of yours.
- **Saves and messages that are kept intact,** as by a checksum that you test before you read one.
  Damage can look like a true save. If one flipped bit turns a run's `"last":1` into `"last":9`, that
  replica's additions 2 to 9 count as removed, even those that it hasn't made yet. They're then lost
  on every replica that catches up, including the one that made them. Other damage can change or
  lose an item. Restoring under a new identity doesn't help, so throw a damaged save away. Start
  from an older one, or from nothing, under a new identity, and catch up.
- **Delivery.** Get every delta to every replica in the end. If some may have been lost, catch up or
  send a snapshot. Neither a delta nor a summary for catching up says which set or map it's for, so
  keep those apart. Peers are trusted: a forged delta can remove anything.

## Saving and restoring
This program edits, saves and only then sends. It keeps its identity in the same file as its
snapshot, so if the file is lost, it starts again under a new one. It leaves the checksum to you. To
let it write that file, run `stet needs --fix`, which adds `may edit ann.json` to your package.stet.

```stet
import io
import json { Json }
import uuid
import you/replicated { AddWinsSet, Delta }

data Save is Json { identity: Text, snapshot: Delta<Text> }

fn open_list(file: Path) -> AddWinsSet<Text> {
  if not io.exists(file) { return AddWinsSet.new("{uuid.v4(Random.bytes(16))}") }
  save = json.decode_strict<Save>(io.read_text(file))
  AddWinsSet.restore(save.identity, save.snapshot)
}

// Returns the message to send, but only once the edit is on the disk.
fn add_and_save(edit list: AddWinsSet<Text>, name: Text, file: Path) -> Text {
  delta = list.add(name)
  io.save(file, json.encode(Save { identity: list.replica, snapshot: list.snapshot() }))
  json.encode(delta)
}

fn main() {
  file: Path = "ann.json"
  var ann = open_list(file), bo = AddWinsSet<Text>.new("bo-phone")
  bo.apply(json.decode_strict<Delta<Text>>(add_and_save(edit ann, "milk", file)))

  // Ann's app crashes and starts again. Her counter is in the save, so the eggs get a new tag.
  ann = open_list(file)
  bo.apply(json.decode_strict<Delta<Text>>(add_and_save(edit ann, "eggs", file)))
  Console.print("{ann.elements()} {bo.elements()}")  // ["eggs", "milk"] ["eggs", "milk"]
}
```

## Calls
| `AddWinsSet<Element>` | `NestedMap<K, Element>` | What it does |
|-|-|-|
| `new(replica)` | `new(replica)` | Makes an empty replica with that identity |
| `add(e)` | `add(path, e)` | Adds an element, and returns a delta |
| `remove(e)` | `remove(path, e)` | Removes an element, and returns a delta |
| `clear()` | `remove_key(path)` | Removes everything, or all at and beneath a path, and returns a delta |
| | `put(path, e)` | Replaces all at and beneath a path with one element, and returns a delta |
| `go_back_to(snapshot)` | `go_back_to(snapshot)` | Goes back to just what a snapshot holds, and returns a delta |
| `apply(delta)` | `apply(delta)` | Takes in a delta or a snapshot |
| `has(e)`, `elements()` | `has(path, e)`, `elements(path)` | Reads a set, in ascending order |
| `size()`, `is_empty()` | `has_key(path)`, `keys(path)`, `entries(path)`, `is_empty()` | Reads the rest |
| `snapshot()` | `snapshot()` | Returns the whole state as a delta |
| `restore(replica, snapshot)` | `restore(replica, snapshot)` | Makes a replica from a snapshot |
| `summary()` | `summary()` | Returns which tags are seen and which are live, to send to a peer |
| `answer(summary)` | `answer(summary)` | Returns a delta of just what the summary's maker lacks |
| `standing(summary)` | `standing(summary)` | Says which side lacks something |
| `bookkeeping()` | `bookkeeping()` | Counts the live tags, the replicas and the gaps |

A path is a list of keys, of any length. Each path holds a set of elements and further keys, and a
key exists while some element is at it or beneath it. Concurrent `put`s to one path all survive, so
`elements(path)` can return several values.

A set's delta is a `Delta<Element>`, and a map's is a `MapDelta<K, Element>`. Its *items* are a set's
elements, or a map's elements with their paths. To send several deltas as one, start with
`Delta<Element>.new()` and call `merge(delta)` for each.

A delta takes effect as it arrives, and never waits for an earlier one. So a removed element can
still show if it has another addition, even an older one whose removal hasn't arrived yet.

There are three failures, and none of them changes anything.
- `apply`, `merge` and `Delta.from_plain` fail with `TagReused` if one tag is live on two different
  items. That means that an identity was shared, a counter went backwards, or an item was changed on
  its way. It's only noticed while both are live.
- `add` and `put` fail with `CounterExhausted` once the counter is at 2^63 - 1, and `go_back_to` does
  if the missing elements would take it past that.
- `go_back_to` fails with `OutOfDate` if the snapshot has seen a tag of the replica's own beyond the
  replica's counter, whether or not anything is missing, and even if counters have run out too. The
  replica came from a save that's out of date, so its peers could ignore what it adds next. Restore
  that save as "What you bring" says, and then go back.

## Catching up
A replica that may have missed something sends a *summary* of what it has. Any other side can
*answer* that with just what the asker lacks, whoever made those edits.

```stet
import json
import you/replicated { AddWinsSet, Delta, Summary }

fn main() {
  var ann = AddWinsSet<Text>.new("ann"), bo = AddWinsSet<Text>.new("bo")
  for name in ["milk", "eggs", "tea"] { bo.apply(ann.add(name)) }

  // Both of these deltas are lost.
  _ = ann.remove("eggs")
  _ = bo.add("jam")

  // Bo sends his summary. A real Ann saves before she sends her answer.
  request = json.encode(bo.summary())
  summary = json.decode<Summary>(request)
  Console.print("{ann.standing(summary)}")  // apart
  reply = json.encode(ann.answer(summary))
  bo.apply(json.decode_strict<Delta<Text>>(reply))
  Console.print("{ann.standing(bo.summary())}")  // behind

  // Then Ann asks Bo.
  ann.apply(bo.answer(ann.summary()))
  Console.print("{ann.standing(bo.summary())} {ann.elements()}")  // same ["jam", "milk", "tea"]
}
```

Sets and maps have these three calls. So do deltas, so that a relay which only merges them can take
part. None changes anything or can fail, and nothing is kept for a peer.
- `summary()` returns a `Summary` of which tags have been seen, and which of those are live. It holds
  no keys or elements, and doesn't say who made it.
- `answer(summary)` returns each addition that's live here and that the asker hasn't seen, and each
  tag that's removed here and that the asker holds live or hasn't seen. That's an ordinary delta,
  which may come late or twice, be merged, or go to a replica that didn't ask.
- `standing(summary)` returns a `Standing`. It's `:same` if neither side lacks anything that the other
  could answer with, `:ahead` if only the other does, `:behind` if only this one does, or `:apart`.

**A summary can't reveal one tag on two items.** Two replicas that differ only in that stand the same,
and accept each other's answers, where a snapshot would fail with `TagReused`.

## Going back
Applying an old snapshot changes nothing, since the replica has seen it all. `go_back_to(snapshot)`
is an edit that leaves a set or a map with just the snapshot's elements, at the same paths. The
replica keeps its identity, and the call returns one ordinary delta that takes the others back too.

```stet
import you/replicated { AddWinsSet }

fn main() {
  var ann = AddWinsSet<Text>.new("ann"), bo = AddWinsSet<Text>.new("bo")
  for name in ["milk", "eggs"] { bo.apply(ann.add(name)) }
  save = ann.snapshot()

  // A child plays with Ann's phone.
  bo.apply(ann.remove("eggs"))
  bo.apply(ann.add("candy"))

  bo.apply(ann.go_back_to(save))
  Console.print("{ann.elements()} {bo.elements()}")  // ["eggs", "milk"] ["eggs", "milk"]
}
```

The snapshot may be from any replica of the same set or map, and of any age, unless it shows that the
replica is `OutOfDate`. Any delta serves as one, and holds what a replica restored from it would.
- An element that's only here is removed. As with any removal, an addition that this replica hadn't
  seen survives.
- An element that's only in the snapshot is added again, under a new tag of this replica's.
- An element that's in both is left alone, and the delta doesn't mention it. So a concurrent removal
  still takes it, and going back to what's already held returns an empty delta.

## Time and size
- An edit or an `apply` takes a few searches for each tag that it removes, and each addition and run
  in its delta. That's some microseconds for a small delta in a replica of a million items, and about
  a second for a snapshot of that size, even one with nothing new.
- `keys` visits every path beneath the one it's given, which is about 30 ms for a million.
- `summary`, `answer` and `standing` pass over the live tags and the runs of both sides, and never
  over every counter in a run. Each takes 5 to 25 ms when a map of 200,000 members from one replica
  has lost a delta, and up to half a second if it has 100,000 identities or scattered live tags.
- A summary grows as live tags become scattered. It's 77 bytes of JSON for one replica's 200,000
  additions, and over a megabyte once every other one has been removed.
- `go_back_to` passes over all that's live here and in the snapshot, and holds a copy of both sides'
  items as it runs. In a map of 200,000 members, it takes about 0.4 s to remove a thousand wrong
  ones, and about a second to bring all of them back.

## The plain form
`delta.to_plain()` returns a `PlainDelta`, which is public data, and `Delta.from_plain(plain)` reads
it back. The json and bytes modules use that form for you, if they can write your own types.

```json
{
  "added": [{"tag": {"replica": "ann", "counter": 2}, "item": {"path": ["eggs"], "element": 12}}],
  "seen": [{"replica": "ann", "first": 1, "last": 2}]
}
```

A tag that's in `seen` and not in `added` has been removed. A set's `item` is just the element.

A summary travels in the same way, as a `PlainSummary`, by `to_plain` and `Summary.from_plain`.

```json
{"replicas": [{"replica": "ann", "seen": [[1, 3]], "live": [[1, 1], [3, 3]]}]}
```

Each pair is a run's first and last counter. Identities and runs are written in ascending order, runs
are as few as can be, and an identity with nothing seen is left out. What's read needn't be so tidy.

JSON and bytes are refused if a counter is below 1, or a run ends before it starts.

## Your own format
If your numbers come from outside, such as from database rows, make the plain data's parts with
`Run.of`, `Addition.of` and `Span.of`. They take any Ints, and return none if a counter is below 1 or
a run ends before it starts. Then refuse the whole message, since it means something else with a part
left out. **`Run { … }`, `Addition { … }` and a bare pair for a `Span` panic on such numbers.**

```stet
import you/replicated {
  Addition, Delta, PlainDelta, PlainSummary, ReplicaSummary, Run, Span, Summary, Tag,
}

data BadRow {}

fn read_delta(added: [(Str, Int, Str)], seen: [(Str, Int, Int)]) -> Delta<Text> {
  var plain = PlainDelta<Text> { added: [], seen: [] }
  for (replica, counter, item) in added {
    plain.added.push(Addition<Text>.of(Tag { replica, counter }, item) else fail BadRow {})
  }

  for (replica, first, last) in seen {
    plain.seen.push(Run.of(replica, first, last) else fail BadRow {})
  }

  Delta.from_plain(plain)
}

fn read_summary(replica: Str, seen: [(Int, Int)], live: [(Int, Int)]) -> Summary {
  listed = ReplicaSummary {
    replica,
    seen: seen.map(pair => Span.of(pair) else fail BadRow {}),
    live: live.map(pair => Span.of(pair) else fail BadRow {}),
  }

  Summary.from_plain(PlainSummary { replicas: [listed] })
}

fn main() {
  delta = read_delta([("ann", 2, "milk")], [("ann", 1, 2)])
  summary = read_summary("ann", [(1, 2)], [(2, 2)])
  Console.print("{delta.standing(summary)}")  // same

  _ = read_delta([], [("ann", 3, 2)]) catch BadRow(_) {
    Console.print("refused")  // refused
  }
}
```

If a number is of a wider type, such as u64, convert it with `Int.of`, which can refuse it too.

## What's proved
The compiler proves these rules for keys and elements of Text. A rule marked † holds only if every
replica keeps to "What you bring". In particular, the proofs assume that a save which keeps its
identity knows of every addition that its replica made. proved.stet says where to find the exact laws.

**Agreeing**
- † New replicas that get the same deltas hold the same contents, whatever the order and repeats.
- † Merging deltas first leaves the same state as applying them one by one.
- † However a group edits, sends, merges, answers, goes back and restores, no tag is used twice, no
  counter is skipped, and no call fails with `TagReused` or `OutOfDate`.
- † Its replicas agree, with no gaps, once they've had every delta. One that was restored needs any
  deltas that its save lacks, even if it had them before.

**Editing and reading**
- An edit does to its own replica just what applying its delta would.
- A removal names exactly the remover's live additions of that element, or at and beneath that key.
- † An addition survives a concurrent removal from a set, or of a key. Concurrent puts both survive.
- Once a replica knows that an addition was removed, no delta brings that addition back.
- Reads show exactly what's live, in ascending order and with no repeats.
- `bookkeeping` counts exactly, and there are never more runs than replicas and gaps together.

**Catching up**
- Summaries, answers and standings are exactly what "Catching up" says, and none can fail.
- † An answer leaves the asker as the answerer's snapshot from that moment would, even if it's late.
- Two replicas that swap summaries and answers, with nothing in between, then stand the same.
- An answer holds nothing that the summary knew, and only removes what the answerer knew was removed.
- † A side is `behind` or `apart` just when the other's snapshot would change it.

**Going back**
- The replica then holds just what the snapshot holds, and the delta has just the difference.
- † So does any replica that stood the same as it, once it applies the delta.
- † The delta costs nobody an element that the snapshot holds, or an addition its maker hadn't seen.
- It fails just when "Calls" says, and then changes nothing. It never skips a counter.
- After going back to a peer's snapshot, a replica's next addition is taken in by that peer.

**Saving and sending**
- A restored replica has exactly its snapshot's state.
- A delta or a summary means the same after `to_plain` and `from_plain`.
- A plain form is in order, with the fewest runs. A delta's depends only on what's seen and live.
- JSON and bytes carry a `PlainDelta` or a `PlainSummary` unchanged.

**Bad input,** short of running out of memory or filling a table with 2^48 entries
- No call on a replica, a delta or a summary panics or loops forever, whatever you pass it.
- Nor does reading any JSON or bytes as a delta or a summary, by the calls that this page shows.
- `Run.of`, `Addition.of` and `Span.of` refuse just the bad numbers, and keep the rest as given.

If your program has claims that rely on the package's, it proves those again for its own types.

## What's only tested
- The rules above for keys and elements of other types, such as a record. Three replicas are compared
  with a model that keeps a record of every removal.
- That a `Delta` or a `Summary` reads back the same when you give it straight to json or bytes, that
  JSON with a bad number is refused, and that some samples keep their exact JSON and bytes.
- That `json.decode_strict` and bytes refuse a key or an element with a field that the reader lacks.
- That a replica can keep its identity after a crash that loses edits which it hadn't saved or sent.
- That going back gives each missing element only one new tag.
- That the compiler refuses to copy a replica, or to change its identity (test/misuse.sh).
- Time. test/small_calls.stet fails if a small edit, delta or read takes over 10 times as long in a
  replica that's 200 times as large. test/scale.stet checks the answers after large and badly
  ordered deliveries, after going back, and to large and awkward summaries, and only prints their
  times. A test would never end if catching up or going back counted through a run.
- Memory. The proofs are about a replica's state and index, and wouldn't notice something kept
  beside them. A test checks that an emptied replica's bytes don't depend on how much it once held.
  Another checks that a summary doesn't keep a copy of an identity for each run.
- That this page's examples print what their comments say (test/readme.sh).

## Changing the package
Run `stet prove --thorough`, and then `stet test --thorough --scripts`. NOTES.md has the rules that
must always hold.

The laws that span several calls are in laws/. Each function also has its own claims, which are
proved for Text or for Int. A whole-project `stet prove` prints "Not proved, since this program
doesn't build their code" for some proof steps, in functions that the demo or a script doesn't call.
They're proved with the laws, as `stet prove proved.stet` shows.

test/prove_add_and_go_back.sh is a quick check that an importing program can prove its own claims.
slow/prove_every_type.sh tries every call on a set and a map, for six pairs of types. `stet test
--scripts` doesn't run that one, so run it yourself after you change a claim or a proof here.
