# Notes

## Open questions about the spec
- A type can list a field as `removed`, and the standard JSON and bytes readers then drop that field
  even when they're strict. The package never sees it, so "What you bring" rules such types out, and
  rule 16 only holds without them. Is that enough? Refusing it would mean writing each message out
  again to compare, which would slow every read.

## Rules that must always hold
1. Replicas that have received the same deltas hold the same contents, whatever the order, and
   however often each one came.
2. Merging deltas and then applying the result does the same as applying them one by one.
3. A removal takes away just the additions that the remover had seen. One that it hadn't seen
   survives, even beneath a removed key.
4. An addition that was removed doesn't come back when an old delta arrives late or again.
5. A replica never gives two additions the same tag, even after it's saved and restored, and
   never skips a counter. So it can't be copied.
6. Nothing is kept for a removed item, or for a peer. Bookkeeping is the live tags, and a run of
   counters for each replica and each gap, and a gap closes when the missing deltas arrive.
7. A delta means the same after a trip through its plain form.
8. Nothing that arrives as a delta or a summary can cause a panic or a hang.
9. A small edit or delta stays quick, however large the replica is. Going back is the one edit that
   may pass over all that's live, here and in its snapshot.
10. A program that imports the package can prove its own claims from the package's.
11. Applying an answer leaves the asker just as the answerer's snapshot from that moment would, even
    if the asker has edited or applied other deltas since it made its summary. So two replicas that
    swap summaries and answers, with nothing in between, then stand the same.
12. An answer holds nothing that the summary already knew. Wherever it's applied, it removes only
    what the answerer knew to be removed.
13. Making a summary, an answer or a standing changes nothing and can't fail. Each may pass over the
    live tags and the runs of both sides, but never over every counter that a run spans.
14. After going back, a replica holds just what the snapshot holds. So does any replica that stood
    the same as it beforehand, once it applies the delta, unless the two had one tag on two items.
15. Going back leaves alone an element that's both here and in the snapshot, and its delta doesn't
    mention it. If it fails, it changes nothing.
16. A delta that's read as README.md shows never loses a field of a key or an element.
17. Going back never succeeds with a snapshot that has seen a tag of the replica's own beyond its
    counter, and never skips a counter.
18. Bad numbers that are handed over as README.md shows are refused, and never cause a panic.

## Other rules that a user would notice
- Comparisons are the types' own `==` and `<`, and not functions that are passed in.
- A map's key exists only while some element is at it or beneath it.
- A delta that would put one live tag on two items is refused, and changes nothing.
- Entries needn't be printable whole, nor they or the bookkeeping counts be encodable whole. Their
  fields serve.
- Listing keys may visit all that's beneath the path.
- Adding an element that's already there is an edit. It replaces the additions of it that the replica
  had seen, and so survives a concurrent removal.
- Removing what isn't there succeeds, and returns a delta that changes nothing.
- Deltas take effect as they arrive, and none waits for an earlier one. So an element can show for a
  while on a replica that hasn't yet had the delta that removed or replaced one of its additions.
- A replica that applies one of its own tags that it didn't know moves its counter past that tag.
- A plain delta may be unsorted, have repeats, or leave an addition's tag out of `seen`. It's refused
  if a list is missing, a counter is below 1, a run ends before it starts, or a tag has two items.
- In a program's own format, it's `Run.of`, `Addition.of` and `Span.of` that refuse a bad number, by
  returning none. Building one of those parts directly from a bad number panics.
- Reading a delta strictly also refuses an unknown field outside its keys and elements, and a counter
  that's written as 3.0. A summary has no keys or elements, so it needn't be read strictly.
- A plain summary may be unsorted, overlap, or repeat an identity. A tag in any live run is live, and
  counts as seen. It's refused if a field is missing, a run isn't a pair, a counter is below 1, or a
  run ends before it starts.
- A summary can't reveal one tag on two items. Two such replicas can stand the same, and each accepts
  the other's answer where it would refuse the other's snapshot.
- An identity's length has no limit. An answer names one in each run, as any delta does, where a
  summary names it once. So with a very long identity, an answer can be far larger than the summary.
- Going back adds each missing element once, under a new tag of the replica's own. It takes in none
  of the snapshot's tags, so a snapshot is never refused for one tag on two items.
- Those new tags follow the highest of its own that the replica has seen. A tag of its own that only
  the snapshot knows, in a gap below that, doesn't make it out of date.
- Going back doesn't undo edits that haven't arrived, or mend two replicas with one tag on two items.
  Two replicas that go back to different saves at once can end up with neither's contents.
- Neither a delta nor a summary says which set or map it's for. The caller keeps those apart.
- An identity that has ever added something is remembered for good, as one run.
