// The real identities, keys and elements that tests/model.tests runs on.

import json { Json }

// The model knows each replica, key and element by its position in these lists, the last two of
// which ascend. Edits only use the first `spread` of each, so that they often meet.
pub data Names<K, Element> {
  replicas: List<Text>,
  keys: List<K>,
  elements: List<Element>,
  spread: Int,
}

pub fn Names.path<K: Copy + Owned, Element>(self, path: [Int]) -> List<K> {
  path.map(key => @keys[key])
}

pub fn bits() -> Names<Int, Int> {
  Names { replicas: ["r0", "r1", "r2"], keys: [0, 1, 2], elements: [0, 1, 2], spread: 2 }
}

// Nothing is proved for a user's own record, so the tests use one.
pub data Product is Json { name: Text, grams: Int }
pub Product is Ordered

// These are empty, or prefixes of each other, or at the ends of their ranges.
pub fn awkward() -> Names<Text, Product> {
  Names {
    replicas: ["a", "", "a\u{0}"],
    keys: ["", "a", "a/", "ab", "é", "\u{10FFFF}"],
    elements: [
      Product { name: "", grams: Int.min_value() },
      Product { name: "", grams: -1 },
      Product { name: "", grams: Int.max_value() },
      Product { name: "Z", grams: 10 },
      Product { name: "a", grams: 9 },
      Product { name: "a", grams: 10 },
    ],
    spread: 5,
  }
}

// Makes up for any repeats or shortage in generated values with awkward ones.
pub fn names_from(replicas: [Text], keys: [Text], elements: [Product]) -> Names<Text, Product> {
  Names {
    replicas: Set.of(replicas + awkward().replicas).keys().first_items(3),
    keys: Set.of(keys + awkward().keys).keys().first_items(4).sorted(),
    elements: Set.of(elements + awkward().elements).keys().first_items(4).sorted(),
    spread: 3,
  }
}
