// The lemmas that index.stet's proofs use.

part of index

// An index lists its elements in order, once for each tag.
proof fn elements_never_descend<Element: Key + Ordered + Copy + Owned>(
  pairs: Pairs<Element>,
  elements: [Element],
) {
  require pairs.is_valid(), elements.size == pairs.entries().size
  require every i in 0..elements.size { elements[i] == pairs.entries()[i].key.0 }

  claim every j in 0..elements.size {
    every i in 0..j { elements[i] <= elements[j] }
  }

  claim SpecSet.of(elements) == elements_in(pairs)

  pairs.is_ascending_when_valid()
}

// Dropping the repeats from a sorted list leaves each item once, in order.
proof fn deduped_ascends<T: Key + Ordered + Copy + Owned>(items: [T]) {
  require every j in 0..items.size {
    every i in 0..j { items[i] <= items[j] }
  }

  claim is_ascending(items.deduped())
  claim SpecSet.of(items.deduped()) == SpecSet.of(items)
  claim SpecSet.of(items).size() == items.deduped().size

  prove is_ascending(items.deduped())
  prove items.deduped().all_distinct(item => item)
}
