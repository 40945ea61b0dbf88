# Notes

## Open questions about the spec
- **What are the user's "comparisons"?** We take them to be the types' own `==` and `<`, and not
  functions that are passed in, so that two replicas can't be given different ones.
- **Can a map key exist with nothing beneath it?** We say no. A key is there exactly while some
  element is at it or beneath it.
- **What if an identity isn't unique, or its counter does go backwards?** The spec rules that out.
  Where it shows, as one live tag on two different items, we refuse the delta and change nothing.
- **Must deltas take effect in the order that they were made?** We say no. So if Ann adds milk twice
  and removes it, a replica that has only her first and third deltas shows milk until the second
  comes. The alternative is to hold deltas back until those before them arrive.
- **Must `keys` be quick above a great many paths?** We say no, and it visits them all. The
  alternative is a second index, which every edit would have to keep up.

## Rules that must always hold
1. Replicas that have received the same deltas hold the same contents, whatever the order, and
   however often each one came.
2. Merging deltas and then applying the result does the same as applying them one by one.
3. A removal takes away just the additions that the remover had seen. One that it hadn't seen
   survives, even beneath a removed key.
4. An addition that was removed doesn't come back when an old delta arrives late or again.
5. A replica never gives two additions the same tag, even after it's saved and restored, and
   never skips a counter. So it can't be copied.
6. Nothing is kept for a removed item. Bookkeeping is the live tags, and a run of counters for each
   replica and each gap, and a gap closes when the missing deltas arrive.
7. A delta means the same after a trip through its plain form.
8. Nothing that arrives as a delta can make a replica panic or hang.
9. A small edit or delta stays quick, however large the replica is.
10. A program that imports the package can prove its own claims from the package's.

## Other rules that a user would notice
- Adding an element that's already there is an edit. It replaces the additions of it that the replica
  had seen, and so survives a concurrent removal.
- Removing what isn't there succeeds, and returns a delta that changes nothing.
- Deltas take effect as they arrive, and none waits for an earlier one. So an element can show for a
  while on a replica that hasn't yet had the delta that removed or replaced one of its additions.
- A replica that's given one of its own tags that it didn't know moves its counter past that tag.
- Plain data may be unsorted, have repeats, or leave an addition's tag out of `seen`. It's refused
  if a list is missing, a counter is below 1, a run ends before it starts, or a tag has two items.
- A delta doesn't say which set or map it's for. Keeping those apart is up to the caller.
- An identity that has ever added something is remembered for good, as one run.
