// How a replica goes back to a snapshot. A removed tag can never be live again, so this compares
// items and not tags, and makes up the difference with a new edit.

part of delta

// Returns the edit that leaves this state with just a snapshot's items.
internal fn Delta.edit_back_to<Item: Key + Copy + Owned>(
  self,
  snapshot: Delta<Item>,
  replica: Str,
) -> Delta<Item> fails CounterExhausted {
  wanted = snapshot.items()
  missing = wanted.difference(@items()).keys()

  // The snapshot may be newer than this state, and know of later tags of the replica's own.
  last = max(@seen.last_counter(replica), snapshot.seen.last_counter(replica))
  if missing.size > Int.max_value() - last { fail CounterExhausted {} }

  var delta = Delta<Item>.removing(@tags_outside(wanted))
  for at, item in missing {
    delta.put(Addition { tag: Tag { replica, counter: last + at + 1 }, item })
  }

  delta
}

fn Delta.items<Item: Key + Copy + Owned>(self) -> Set<Item> { Set.of(@live.values()) }

// Returns the live tags that are on any item but these.
fn Delta.tags_outside<Item: Key + Copy + Owned>(self, items: Set<Item>) -> List<Tag> {
  @live.iter().filter_map((tag, item) => if items.has(item) { none } else { tag })
}
