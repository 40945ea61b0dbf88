# Reviews

## 2027-01-07, at commit 477afba
No bug found.

### What was tried
All of it was through programs that import the package, built for this machine only.
- Four map replicas against a separate model that keeps tombstones: 5,000 random runs of 200 steps,
  and 5 of 8,000. They edited, went back to any delta, caught up and were restored, with deltas
  lost, repeated and shuffled. Identities and keys included "", NUL and prefixes of each other.
- Elements of Int, u64, i128, Bool, Char, Decimal, Moment, tuples, lists, records and odd text,
  through JSON and bytes. A type with its own `equals` is refused by the compiler.
- Bad JSON for deltas and summaries: nulls, a field given twice, fractions, counters out of range,
  runs that aren't pairs and two messages in one were all refused. An unknown field nested
  3,000,000 deep was skipped.
- Size: sets of 400,000 patterned elements, a map of a million entries with every other one removed
  and brought back, and a path of a million keys. No step took over 4 s. test/scale.stet's times are
  close to README.md's, or better.
- A map's snapshot has the same JSON and bytes as at commit d636c99, before catching up was added.
- slow/importer.sh passes for four more pairs of types, and `stet release` passes.

### For the owner to decide
Each of these was seen, and could hurt a user. The worst is first. README.md or NOTES.md already
names all but the third.
1. **A save that's out of date can lose an addition with no warning.** Ann adds milk and saves. She
   adds and removes tea, and Bo applies all three. She's restored from the save as "ann", and adds
   jam. Bo accepts that delta and ignores it, and once they catch up, her jam is gone too. Going
   back to Bo's snapshot before she adds the jam doesn't help, since nothing is missing and so her
   counter stays. Should going back move it past the tags that the snapshot knows, even then?
2. **Replicas can stand the same and hold different things.** As above, but the tea isn't removed.
   Bo refuses the jam with `TagReused`, and after that nothing shows it: Ann holds jam, Bo holds tea,
   and they stand `same` after a swap, and after she goes back. When she removes the jam, he loses
   his tea. This is the open question in NOTES.md.
3. **Building plain data from a bad number panics.** A caller with its own format, such as database
   rows, writes `Run { replica: "a", first, last: 2 }` with a `first` of 0 or 3. That panics in the
   caller before `from_plain` is reached, and so does an `Addition` with a counter of 0. JSON and
   bytes refuse the same numbers with an error. A `Span` has `Span.of`, but those two have no call
   that can refuse. Should they? NOTES.md says that such a plain delta is "refused".
4. **A delta for another set is accepted.** A shopping list and a to-do list both use the identity
   "phone", and each adds one item. The to-do list's removal, applied to the shopping list, empties it.
5. **Going back doesn't undo edits that haven't arrived.** Offline, Ann removes the eggs and adds
   candy. Bo goes back to the save, and gets an empty delta. Once her deltas come, both hold only candy.
6. **A removed element can show, with no gap.** Ann adds milk twice and removes it, and her second
   delta is lost. Bo holds milk, and counts 0 gaps. Only catching up, or that delta, mends it.
7. **One forged run uses up an identity.** After a delta that has seen Ann's counter 2^63 - 1, her
   `add` fails with `CounterExhausted`, even once she's saved and restored.
8. **An answer can dwarf its summary.** With an identity of 10,000 bytes and 10,000 scattered tags to
   remove, a summary of 139 KB got an answer of 100 MB. The last ticket settled this one.

## 2027-01-07, second review, at commit f1d09d6
No bug found. This one looked where the first didn't, and didn't try its eight gaps again.

### What was tried
All of it was through programs that import the package.
- JavaScript and Wasm builds, under node: 90,000 random steps each, of up to four maps against a model
  in JavaScript. Counters crossed 2^31, 2^32 and 2^53, or began near 2^63. Keys included `__proto__`,
  a byte-order mark, and text that UTF-16 sorts differently. Case 7 gave its delta in both builds.
  No browser was tried.
- More types, as keys and as elements, through JSON and bytes: `()`, u8, i8, lists and arrays of bytes,
  Box, Frozen, a ranged Int, Uuid, Date, Moments 15,000 years away, and records with defaults or no
  fields. Duration was tried in bytes alone.
- Damage: a snapshot and a summary, cut short at every length in both formats, were always refused.
  So was one read as the other. A million randomly damaged copies of each, in bytes, caused no panic.
- Going back with 200,000 elements chosen to hash alike, in ten patterns. None took over 2 s.
- Memory, by `bytes.memory_size`: a map of a million entries, thinned to one in 16, 100 or 10,000,
  was within 3% of a freshly restored one. Four million edits to a set of about 1,000 kept it near 140 KB.
- Eight tasks editing one shared set at once, and a snapshot of 1.2 GB through JSON and bytes.
- An importer that saves a snapshot in a record of its own, under `must only panic explicitly`,
  passes `stet accept` and `stet release`.

### For the owner to decide
Each of these was seen, and could hurt a user. The worst is first, and the numbers go on from above.

9. **An older version of an app changes the elements that it passes on in JSON.** Ann and Cy have
   elements `{ name, count = 1 }`, and Bo's older app has just `{ name }`. Ann adds 12 eggs. Bo reads
   her delta with `json.decode`, which skips `count`, and so holds a different item under her tag.
   - Ann then refuses Bo's whole snapshot with `TagReused`. README.md says that this means a shared
     identity or a counter that went backwards, and neither happened.
   - Cy catches up from Bo, and gets 1 egg with no warning. After swapping summaries and answers with
     Ann, he still has 1 and she has 12, and they stand `same`.

   So gap 2 can be reached by users who keep to all of "What you bring", as phones update at
   different times. In bytes, Bo refuses the message. It's not listed as a bug, since the field is
   gone before the package sees it. Should "What you bring" ask for the same types on every replica
   and relay? Neither README.md nor NOTES.md mentions it.
10. **One flipped bit in a save can delete a peer's later additions.** Bo adds milk, and Ann applies it
    and saves as JSON. In her save, his run's `"last":1` becomes `"last":9`. She's restored from it,
    under a new identity. Bo adds eggs, which she ignores, and when he catches up from her, he loses
    them too. Nothing fails. README.md warns of a forged delta, but not of a damaged one. Should it
    tell users to keep a checksum?
11. **Going back to two different saves at once can leave neither.** One save has just milk, another
    has just eggs, and both replicas hold both. Each goes back to a different save, and once they swap
    deltas, both are empty. That follows from the ticket's rule that an element in both is left alone,
    and README.md says that a concurrent removal still takes it.

## What the owner decided
- Gaps 1, 3 and 9 are closed, by `OutOfDate`, by `Run.of` and `Addition.of`, and by reading strictly.
- Gap 10 is a limit, which "What you bring" now gives.
- Gaps 2, 4 to 8 and 11 are settled as the package behaves. Going back needn't mend two replicas
  with one tag on two items.
