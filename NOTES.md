# Notes

## Rules that must always hold
1. Replicas that have received the same deltas hold the same contents, whatever the order, and
   however often each one came. Merging deltas and then applying the result does the same as
   applying them one by one.
2. A removal takes away just the additions that the remover had seen. One that it hadn't seen
   survives, even beneath a removed key.
3. An addition that was removed doesn't come back when an old delta arrives late or again.
4. A replica never gives two additions the same tag, and never skips a counter, even after it's
   saved and restored or goes back. So it can't be copied, and going back never succeeds with a
   snapshot that has seen a tag of the replica's own beyond its counter.
5. Nothing is kept for a removed item, or for a peer. Bookkeeping is the live tags, and a run of
   counters for each replica and each gap, and a gap closes when the missing deltas arrive.
6. A delta means the same after a trip through its plain form. One that's read as README.md shows
   never loses a field of a key or an element, so long as their types have no `removed` or skipped
   field, which "What you bring" rules out.
7. Nothing that arrives as a delta or a summary can cause a panic or a hang. Bad numbers that are
   handed over as README.md shows are refused, and don't cause one either.
8. A small edit or delta stays quick, however large the replica is. Going back is the one edit that
   may pass over all that's live, here and in its snapshot. A summary, an answer or a standing may
   pass over the live tags and the runs of both sides, but never over every counter that a run spans.
9. Making a summary, an answer or a standing changes nothing and can't fail.
10. Applying an answer leaves the asker just as the answerer's snapshot from that moment would, even
    if the asker has edited or applied other deltas since it made its summary. So two replicas that
    swap summaries and answers, with nothing in between, then stand the same.
11. An answer holds nothing that the summary already knew. Wherever it's applied, it removes only
    what the answerer knew to be removed.
12. After going back, a replica holds just what the snapshot holds. So does any replica that stood
    the same as it beforehand, once it applies the delta, unless the two had one tag on two items.
    An element that's both here and in the snapshot is left alone, and the delta doesn't mention it.
    If going back fails, it changes nothing.
13. A program that imports the package can prove its own claims from the package's.

## Other rules that a user would notice
Editing:
- Adding an element that's already there is an edit. It replaces the additions of it that the replica
  had seen, and so survives a concurrent removal.
- Removing what isn't there succeeds, and returns a delta that changes nothing.
- A replica that applies one of its own tags that it didn't know moves its counter past that tag.
- An identity that has ever added something is remembered for good, as one run.

Going back:
- It takes in none of the snapshot's tags, so a snapshot is never refused for one tag on two items.
- Its new tags follow the highest of its own that the replica has seen. A tag of its own that only
  the snapshot knows, in a gap below that, doesn't make it out of date.
- It doesn't mend two replicas with one tag on two items, or undo edits that haven't arrived.
- Two replicas that go back to different saves at once can end up with neither's contents.

Messages:
- A plain delta may be unsorted, have repeats, or leave an addition's tag out of `seen`. It's refused
  if a list is missing.
- A plain summary may be unsorted, overlap, or repeat an identity. A tag in any live run is live, and
  counts as seen. It's refused if a field is missing, or a run isn't a pair.
- Reading a delta strictly also refuses an unknown field outside its keys and elements, and a counter
  that's written as 3.0. A summary has no keys or elements, so it needn't be read strictly.
- An identity's length has no limit. An answer names one in each run, as any delta does, where a
  summary names it once. So with a very long identity, an answer can be far larger than the summary.
- Entries needn't be printable whole, nor they or the bookkeeping counts be encodable whole. Their
  fields serve.
