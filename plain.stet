// The plain data form of a delta, for sending and saving.

part of delta

// `added` lists the live additions, and `seen` the tags that the delta knows of. A tag that's in
// `seen` and not in `added` has been removed.
pub data PlainDelta<Item> { added: List<Addition<Item>>, seen: List<Run> }
pub PlainDelta<Item: Json> is Json
pub PlainDelta<Item: Bytes<For>> is Bytes

// Returns the delta as plain data. Both lists are in order of tag, and the runs are as few as can
// be, so the result doesn't depend on the order in which deltas were merged.
pub fn Delta.to_plain(self) -> PlainDelta<Item> {
  claim result.describes(self) and result.is_tidy()
  claim every tag: Tag { @has_seen(tag) == cover(result.seen, tag) }

  proof @live.is_ascending_when_valid()
  proof entries_are_live(@live)
  added = additions_of(@live.iter())
  prove every addition in added { @has_live(addition) }
  prove every tag: Tag { (@item_at(tag) is not none) == has_tag(added, tag) }
  prove every later in 0..added.size {
    every earlier in 0..later { added[earlier].tag < added[later].tag }
  }

  PlainDelta { added, seen: @seen.runs() }
}

// Reads a delta from plain data. The lists may be in any order and have repeats, and `seen` needn't
// mention the tags in `added`, since all of those have only one meaning.
pub fn Delta.from_plain(plain: PlainDelta<Item>) -> Delta<Item> fails TagReused {
  claim fails == plain.reuses_a_tag()
  claim if succeeds { plain.describes(result) }

  var live = SortedMap<Tag, Item>.new(), seen = Seen.new()
  seen.add_all(plain.seen)
  spec listed = seen
  for at, addition in plain.added {
    invariant live.is_valid()
    invariant every done in plain.added[..at] { live.value_of(done.tag) == some(done.item) }
    invariant every tag: Tag {
      (live.value_of(tag) is not none) == has_tag(plain.added[..at], tag)
        and seen.covers(tag) == (listed.covers(tag) or has_tag(plain.added[..at], tag))
    }

    if room.put(edit live, addition.tag, addition.item) is some(earlier)
        and earlier != addition.item {
      fail TagReused { tag: addition.tag }
    }

    seen.add(run_of(addition.tag))
  }

  Delta { live, seen }
}

// This lets every format, such as JSON, write and read a Delta as its plain form.
pub Delta<Item: Equal + Copy + Owned> is StandIn {
  rejection = "must not have one tag on two items"

  fn stand_in(self) -> PlainDelta<Item> {
    claim result.describes(self)

    @to_plain()
  }

  fn from_stand_in(take plain: PlainDelta<Item>) -> Delta<Item>? {
    claim if result is some(delta) {
      (old plain).describes(delta)
    } else {
      (old plain).reuses_a_tag()
    }

    Delta.from_plain(plain) catch TagReused(_) { return none }
  }
}

pub spec fn PlainDelta.describes<Item: Equal + Copy + Owned>(self, delta: Delta<Item>) -> Bool {
  (every addition in @added { delta.has_live(addition) }) and every tag: Tag {
    (delta.item_at(tag) is not none) == has_tag(@added, tag)
      and delta.has_seen(tag) == (has_tag(@added, tag) or cover(@seen, tag))
  }
}

pub spec fn PlainDelta.reuses_a_tag<Item: Equal>(self) -> Bool { reuse_a_tag(@added) }

// Whether both lists are in order, with no tag added twice and no two runs that could be joined.
pub spec fn PlainDelta.is_tidy(self) -> Bool {
  are_apart(@seen) and every later in 0..@added.size {
    every earlier in 0..later { @added[earlier].tag < @added[later].tag }
  }
}
