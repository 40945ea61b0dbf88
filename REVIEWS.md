# Reviews

## 2027-01-07, at commit 477afba
No bug found.

### What was tried
All of it was through programs that import the package, built for this machine only.
- Four map replicas against a separate model that keeps tombstones: 5,000 random runs of 200 steps,
  and 5 of 8,000. They edited, went back to any delta, caught up and were restored, with deltas
  lost, repeated and shuffled. Identities and keys included "", NUL and prefixes of each other.
- Elements of Int, u64, i128, Bool, Char, Decimal, Moment, tuples, lists, records and odd text,
  through JSON and bytes. A type with its own `equals` is refused by the compiler.
- Bad JSON for deltas and summaries: nulls, a field given twice, fractions, counters out of range,
  runs that aren't pairs and two messages in one were all refused. An unknown field nested
  3,000,000 deep was skipped.
- Size: sets of 400,000 patterned elements, a map of a million entries with every other one removed
  and brought back, and a path of a million keys. No step took over 4 s. test/scale.stet's times are
  close to README.md's, or better.
- A map's snapshot has the same JSON and bytes as at commit d636c99, before catching up was added.
- slow/importer.sh passes for four more pairs of types, and `stet release` passes.

### For the owner to decide
Each of these was seen, and could hurt a user. The worst is first. README.md or NOTES.md already
names all but the third.
1. **A save that's out of date can lose an addition with no warning.** Ann adds milk and saves. She
   adds and removes tea, and Bo applies all three. She's restored from the save as "ann", and adds
   jam. Bo accepts that delta and ignores it, and once they catch up, her jam is gone too. Going
   back to Bo's snapshot before she adds the jam doesn't help, since nothing is missing and so her
   counter stays. Should going back move it past the tags that the snapshot knows, even then?
2. **Replicas can stand the same and hold different things.** As above, but the tea isn't removed.
   Bo refuses the jam with `TagReused`, and after that nothing shows it: Ann holds jam, Bo holds tea,
   and they stand `same` after a swap, and after she goes back. When she removes the jam, he loses
   his tea. This is the open question in NOTES.md.
3. **Building plain data from a bad number panics.** A caller with its own format, such as database
   rows, writes `Run { replica: "a", first, last: 2 }` with a `first` of 0 or 3. That panics in the
   caller before `from_plain` is reached, and so does an `Addition` with a counter of 0. JSON and
   bytes refuse the same numbers with an error. A `Span` has `Span.of`, but those two have no call
   that can refuse. Should they? NOTES.md says that such a plain delta is "refused".
4. **A delta for another set is accepted.** A shopping list and a to-do list both use the identity
   "phone", and each adds one item. The to-do list's removal, applied to the shopping list, empties it.
5. **Going back doesn't undo edits that haven't arrived.** Offline, Ann removes the eggs and adds
   candy. Bo goes back to the save, and gets an empty delta. Once her deltas come, both hold only candy.
6. **A removed element can show, with no gap.** Ann adds milk twice and removes it, and her second
   delta is lost. Bo holds milk, and counts 0 gaps. Only catching up, or that delta, mends it.
7. **One forged run uses up an identity.** After a delta that has seen Ann's counter 2^63 - 1, her
   `add` fails with `CounterExhausted`, even once she's saved and restored.
8. **An answer can dwarf its summary.** With an identity of 10,000 bytes and 10,000 scattered tags to
   remove, a summary of 139 KB got an answer of 100 MB. The last ticket settled this one.
