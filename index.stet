// Finds an element's live tags, which a Delta can only look up the other way around.

import sorted { SortedMap }
import ./delta { Changes, lists }
import ./seen { Tag }

// An element can have any number of tags, if its additions arrive long before their removals. So
// each pair is a key of its own, and no list of tags has to be searched.
pub type Index<Element: Key + Ordered + Copy + Owned> {
  pairs: SortedMap<(Element, Tag), ()>,
  pub readonly size: Int,  // The number of different elements.
}
  claim @pairs.is_valid()

pub fn Index.new() -> Index<Element> {
  claim every element: Element {
    every tag: Tag { not result.holds(element, tag) }
  }

  Index { pairs: SortedMap.new(), size: 0 }
}

pub spec fn Index.holds(self, element: Element, tag: Tag) -> Bool {
  @pairs.value_of((element, tag)) is not none
}

pub fn Index.add(edit self, element: Element, tag: Tag) {
  claim every e: Element {
    every t: Tag {
      @holds(e, t) == ((old self).holds(e, t) or (e == element and t == tag))
    }
  }

  if not @has(element) { @size += 1 }
  _ = @pairs.put((element, tag), ())
}

pub fn Index.remove(edit self, element: Element, tag: Tag) {
  claim every e: Element {
    every t: Tag {
      @holds(e, t) == ((old self).holds(e, t) and not (e == element and t == tag))
    }
  }

  if @pairs.remove((element, tag)) is not none and not @has(element) { @size -= 1 }
}

// Follows what a merge did to the state that this is an index of.
internal fn Index.update(edit self, changes: Changes<Element>) {
  claim every e: Element {
    every t: Tag {
      @holds(e, t)
        == (lists(changes.gained, e, t)
          or ((old self).holds(e, t) and not lists(changes.dropped, e, t)))
    }
  }

  for at, addition in changes.dropped {
    invariant every e: Element {
      every t: Tag {
        @holds(e, t) == ((old self).holds(e, t) and not lists(changes.dropped[..at], e, t))
      }
    }

    @remove(addition.item, addition.tag)
  }

  spec kept = self
  for at, addition in changes.gained {
    invariant every e: Element {
      every t: Tag {
        @holds(e, t) == (kept.holds(e, t) or lists(changes.gained[..at], e, t))
      }
    }

    @add(addition.item, addition.tag)
  }
}

pub fn Index.is_empty(self) -> Bool {
  claim result == every element: Element {
    every tag: Tag { not @holds(element, tag) }
  }

  @pairs.is_empty()
}

pub fn Index.has(self, element: Element) -> Bool {
  claim result == any tag: Tag { @holds(element, tag) }

  @pairs.iter().at_least((element, least_tag())).first() is some(pair) and pair.key.0 == element
}

pub fn Index.tags_of(self, element: Element) -> List<Tag> {
  claim every tag: Tag { result.has(tag) == @holds(element, tag) }

  var tags = List<Tag>()
  for pair in @pairs.iter().at_least((element, least_tag())) {
    if pair.key.0 != element { break }
    tags.push(pair.key.1)
  }

  tags
}

pub fn Index.all_tags(self) -> List<Tag> {
  claim every tag: Tag {
    result.has(tag) == any element: Element { @holds(element, tag) }
  }

  @pairs.iter().map((pair, _) => pair.1)
}

// Returns each element once, in ascending order.
pub fn Index.elements(self) -> List<Element> {
  claim every element: Element {
    result.has(element) == any tag: Tag { @holds(element, tag) }
  }

  var elements = @pairs.iter().map((pair, _) => pair.0)
  elements.dedup()
  elements
}

fn least_tag() -> Tag { Tag { replica: "", counter: Int.min_value() } }
