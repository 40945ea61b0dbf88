// Finds an element's live tags, which a Delta can only look up the other way around.

part proofs/index

import sorted { SortedMap }
import ./room
import ./seen { Tag }
import ./tag_index { TagIndex }

// An element can have any number of tags, if its additions arrive long before their removals. So
// each pair is a key of its own, and no list of tags has to be searched.
type Pairs<Element: Key + Ordered + Copy + Owned> = SortedMap<(Element, Tag), ()>

pub type Index<Element: Key + Ordered + Copy + Owned> {
  pairs: Pairs<Element>,
  pub readonly size: Int,  // The number of different elements.
}
  claim @pairs.is_valid()
  claim @size == elements_in(@pairs).size()

pub fn Index.new() -> Index<Element> {
  claim every element: Element {
    every tag: Tag { not result.holds(element, tag) }
  }

  Index { pairs: SortedMap.new(), size: 0 }
}

pub Index<Element> is TagIndex {
  spec fn holds(self, element: Element, tag: Tag) -> Bool {
    @pairs.value_of((element, tag)) is not none
  }

  fn add(edit self, element: Element, tag: Tag) {
    claim every e: Element {
      every t: Tag {
        @holds(e, t) == ((old self).holds(e, t) or (e == element and t == tag))
      }
    }

    if not @has(element) { @size += 1 }
    _ = room.put(edit @pairs, (element, tag), ())
    proof count_after_edit(old @pairs, @pairs, element)
  }

  fn remove(edit self, element: Element, tag: Tag) {
    claim every e: Element {
      every t: Tag {
        @holds(e, t) == ((old self).holds(e, t) and not (e == element and t == tag))
      }
    }

    if @pairs.remove((element, tag)) is not none and not has_element(@pairs, element) { @size -= 1 }
    proof count_after_edit(old @pairs, @pairs, element)
  }
}

pub fn Index.is_empty(self) -> Bool {
  claim result == every element: Element {
    every tag: Tag { not @holds(element, tag) }
  }

  @pairs.is_empty()
}

pub fn Index.has(self, element: Element) -> Bool {
  claim result == any tag: Tag { @holds(element, tag) }

  has_element(@pairs, element)
}

// `remove` can't call `has`, since it has to ask while the index's size is still out of date.
fn has_element<Element: Key + Ordered + Copy + Owned>(
  pairs: Pairs<Element>,
  element: Element,
) -> Bool {
  proved require pairs.is_valid()

  claim result == any tag: Tag { pairs.value_of((element, tag)) is not none }

  pairs.iter().at_least((element, least_tag())).first() is some(pair) and pair.key.0 == element
}

pub fn Index.tags_of(self, element: Element) -> List<Tag> {
  claim every tag: Tag { result.has(tag) == @holds(element, tag) }

  onward = @pairs.iter().at_least((element, least_tag()))
  spec all = onward.entries()
  prove every pair in all { pair.key.0 >= element and @holds(pair.key.0, pair.key.1) }
  prove every tag: Tag {
    if @holds(element, tag) {
      any at in 0..all.size { all[at].key == (element, tag) }
    }
  }

  var tags = List<Tag>()
  for at, pair in onward {
    invariant identical(_rest.remaining(), all[at..])
    invariant every done in 0..at { tags.has(all[done].key.1) }

    if pair.key.0 != element { break }
    tags.push(pair.key.1)
  }

  tags
}

pub fn Index.all_tags(self) -> List<Tag> {
  claim every tag: Tag {
    result.has(tag) == any element: Element { @holds(element, tag) }
  }

  tags = @pairs.iter().map((pair, _) => pair.1)
  prove tags.size == @pairs.entries().size
    and every i in 0..tags.size { @holds(@pairs.entries()[i].key.0, tags[i]) }
  tags
}

// Returns each element once, in ascending order.
pub fn Index.elements(self) -> List<Element> {
  claim every element: Element {
    result.has(element) == any tag: Tag { @holds(element, tag) }
  }

  claim is_ascending(result) and result.size == @size

  var elements = @pairs.iter().map((pair, _) => pair.0)
  proof elements_never_descend(@pairs, elements)
  proof deduped_ascends(elements)
  elements.dedup()
  elements
}

fn least_tag() -> Tag { Tag { replica: "", counter: Int.min_value() } }

spec fn elements_in<Element: Key + Ordered + Copy + Owned>(
  pairs: Pairs<Element>,
) -> SpecSet<Element> {
  opaque

  claim if pairs.is_valid() {
    every element: Element {
      result.has(element) == any tag: Tag { pairs.value_of((element, tag)) is not none }
    }
  }

  SpecSet.of(pairs.entries().map(pair => pair.key.0))
}

// Editing one element's tags leaves the number of other elements alone.
proof fn count_after_edit<Element: Key + Ordered + Copy + Owned>(
  before: Pairs<Element>,
  after: Pairs<Element>,
  element: Element,
) {
  require before.is_valid(), after.is_valid()
  require every other: Element {
    every tag: Tag {
      other == element or after.value_of((other, tag)) == before.value_of((other, tag))
    }
  }

  claim elements_in(after).size() - Int(elements_in(after).has(element))
    == elements_in(before).size() - Int(elements_in(before).has(element))

  prove elements_in(after).with_key(element) == elements_in(before).with_key(element)
}

// Whether each item is less than all those after it, which also rules out repeats.
pub spec fn is_ascending<T: Ordered>(items: [T]) -> Bool {
  every later in 0..items.size {
    every earlier in 0..later { items[earlier] < items[later] }
  }
}
