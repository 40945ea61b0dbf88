# Notes

## Open questions about the spec
- **What are the user's "comparisons"?** We take them to be the types' own `==` and `<`, and not
  functions that are passed in, so that two replicas can't be given different ones.
- **Can a map key exist with nothing beneath it?** We say no. A key is there exactly while some
  element is at it or beneath it.
- **What if an identity isn't unique, or its counter does go backwards?** The spec rules that out.
  Where it shows, as one live tag on two different items, we refuse the delta and change nothing.

## Rules that must always hold
1. Replicas that have received the same deltas hold the same contents, whatever the order, and
   however often each one came.
2. Merging deltas and then applying the result does the same as applying them one by one.
3. A removal takes away just the additions that the remover had seen. One that it hadn't seen
   survives, even beneath a removed key.
4. What was removed doesn't come back when an old delta arrives late or again.
5. A replica never gives two additions the same tag, even after it's saved and restored.
6. Nothing is kept for a removed item. Bookkeeping is the live tags, and a run of counters for each
   replica and each gap, and a gap closes when the missing deltas arrive.
7. A delta means the same after a trip through its plain form.
