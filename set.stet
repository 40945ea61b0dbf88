// One replica of an add-wins set.

import ./delta { Addition, Bookkeeping, CounterExhausted, Delta, OutOfDate, TagReused }
import ./index { Index, is_ascending }
import ./seen { Tag }
import ./summary { Standing, Summary }
import ./tag_index { TagIndex }

// It can't be copied, since two copies would give the same tag to different additions.
pub unique type AddWinsSet<Element: Key + Ordered + Copy + Owned> {
  pub readonly replica: Text,
  state: Delta<Element>,
  index: Index<Element>,
}
  claim every element: Element {
    every tag: Tag {
      @index.holds(element, tag) == (@state.item_at(tag) == some(element))
    }
  }

// Returns an empty set. No other replica of it may ever have had the same identity.
pub fn AddWinsSet.new(replica: Str) -> AddWinsSet<Element> {
  claim result.replica == replica and every tag: Tag { not result.state.has_seen(tag) }

  AddWinsSet { replica, state: Delta.new(), index: Index.new() }
}

pub fn AddWinsSet.has(self, element: Element) -> Bool {
  claim result == @state.has_item(element)

  @index.has(element)
}

// Returns the elements in ascending order, which is the same on every replica.
pub fn AddWinsSet.elements(self) -> List<Element> {
  claim every element: Element { result.has(element) == @state.has_item(element) }
  claim is_ascending(result) and result.size == @size()

  @index.elements()
}

// Returns the number of different elements.
pub fn AddWinsSet.size(self) -> Int { @index.size }

pub fn AddWinsSet.is_empty(self) -> Bool {
  claim result == every element: Element { not @state.has_item(element) }

  @index.is_empty()
}

// Adds an element, and returns the delta to send. Adding one that's already there still counts as
// an edit, since it protects the element from a concurrent removal.
pub fn AddWinsSet.add(edit self, element: Element) -> Delta<Element> fails CounterExhausted {
  claim fails == (old @state).is_exhausted(@replica)
  claim if succeeds {
    @state.is_merge_of(old @state, result) and @state.has_item(element)
  } else {
    identical(@state, old @state)
  }

  claim if succeeds { result.adds_only(element, @replica, old @state) }
  claim if succeeds {
    every tag: Tag {
      result.has_removed(tag) == ((old @state).item_at(tag) == some(element))
    }
  }

  addition = Addition { tag: @state.next_tag(@replica), item: element }
  delta = Delta.replacing(@index.tags_of(element), addition)
  @absorb(delta)
  delta
}

// Removes the additions of an element that this replica has seen, and returns the delta to send.
pub fn AddWinsSet.remove(edit self, element: Element) -> Delta<Element> {
  claim @state.is_merge_of(old @state, result) and not @state.has_item(element)
  claim every tag: Tag {
    result.item_at(tag) is none
      and result.has_seen(tag) == ((old @state).item_at(tag) == some(element))
  }

  delta = Delta<Element>.removing(@index.tags_of(element))
  @absorb(delta)
  delta
}

// Removes every addition that this replica has seen, and returns the delta to send.
pub fn AddWinsSet.clear(edit self) -> Delta<Element> {
  claim @state.is_merge_of(old @state, result)
  claim every tag: Tag {
    result.item_at(tag) is none and result.has_seen(tag) == ((old @state).item_at(tag) is not none)
  }

  prove every tag: Tag {
    if @state.item_at(tag) is some(element) { @index.holds(element, tag) }
  }

  delta = Delta<Element>.removing(@index.all_tags())
  @absorb(delta)
  delta
}

// Makes this set hold just the elements that a snapshot holds, and returns the delta to send. The
// snapshot may be from any replica of this set, and of any age, unless it has seen a tag of this
// replica's beyond its counter. An element that's in both is left alone. If this fails, the set is
// left as it was.
pub fn AddWinsSet.go_back_to(edit self, snapshot: Delta<Element>) -> Delta<Element>
    fails OutOfDate | CounterExhausted {
  spec is_out_of_date = (old @state).is_outdated_by(snapshot, old @replica)

  claim fails == (is_out_of_date or (old @state).lacks_counters_for(snapshot, @replica))
  claim (fails OutOfDate {}) == is_out_of_date
  claim if succeeds {
    @state.is_merge_of(old @state, result) and @state.holds_the_same_as(snapshot)
  } else {
    identical(@state, old @state)
  }

  claim if succeeds { result.is_difference_of(old @state, snapshot) }
  claim if succeeds { result.adds_under_next_tags(@replica, old @state) }

  delta = @state.edit_back_to(snapshot, @replica)
  @absorb(delta)
  delta
}

// Applies a delta from any replica of this set. Deltas can come in any order, and any number of
// times. If this fails, the set is left as it was.
pub fn AddWinsSet.apply(edit self, delta: Delta<Element>) fails TagReused {
  claim fails == (old @state).conflicts_with(delta)
  claim if succeeds { @state.is_merge_of(old @state, delta) } else { identical(@state, old @state) }

  @state.check_agrees_with(delta)
  @absorb(delta)
}

// Returns the whole state as one delta. Save it for `restore`, or send it to a replica that's new
// or has missed some deltas. It has this replica's latest tags, so save it before you send it.
pub fn AddWinsSet.snapshot(self) -> Delta<Element> {
  claim identical(result, @state)

  @state
}

// Brings a replica back from its snapshot, with its counter. To keep its identity, it has to have
// every addition that it ever sent. If you can't be sure of that, give it a new identity.
pub fn AddWinsSet.restore(replica: Str, snapshot: Delta<Element>) -> AddWinsSet<Element> {
  claim result.replica == replica and result.state.means_the_same_as(snapshot)

  var restored = AddWinsSet<Element>.new(replica)
  restored.absorb(snapshot)
  restored
}

// Returns which tags have been seen here, and which of those are live, for another side to answer.
pub fn AddWinsSet.summary(self) -> Summary {
  claim @state.is_summarized_by(result)

  @state.summary()
}

// Returns just what the maker of a summary lacks, whoever made those edits. Like a snapshot, it may
// have this replica's latest tags, so save before you send it.
pub fn AddWinsSet.answer(self, asker: Summary) -> Delta<Element> {
  claim result.is_answer_of(@state, asker)

  @state.answer(asker)
}

// Returns where this replica stands to the maker of a summary.
pub fn AddWinsSet.standing(self, other: Summary) -> Standing {
  claim @state.stands(result, other)

  @state.standing(other)
}

pub fn AddWinsSet.bookkeeping(self) -> Bookkeeping {
  claim result.counts(@state)

  @state.bookkeeping()
}

fn AddWinsSet.absorb(edit self, delta: Delta<Element>) {
  claim @state.is_merge_of(old @state, delta)

  changes = @state.absorb(delta)
  @index.update(changes)
}
