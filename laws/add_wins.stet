// A removal takes just what it's aimed at and had seen, so a concurrent addition survives it.

part of proved

// An addition survives a concurrent removal, on both replicas.
pub fn addition_survives_removal(edit remover: Words, edit adder: Words, element: Text) {
  proved require knows_own_tags_in(adder.replica, adder.snapshot(), remover.snapshot())

  claim fails == (old adder).snapshot().is_exhausted(old adder.replica)
  claim if succeeds { remover.has(element) and adder.has(element) }

  removal = remover.remove(element)
  remover.apply(adder.add(element))
  adder.apply(removal)
}

pub fn addition_survives_clear(edit remover: Words, edit adder: Words, element: Text) {
  proved require knows_own_tags_in(adder.replica, adder.snapshot(), remover.snapshot())

  claim fails == (old adder).snapshot().is_exhausted(old adder.replica)
  claim if succeeds { remover.has(element) and adder.has(element) }

  removal = remover.clear()
  remover.apply(adder.add(element))
  adder.apply(removal)
}

// It survives the removal of any key too, including those above it.
pub fn addition_survives_key_removal(
  edit remover: Lists,
  edit adder: Lists,
  removed: List<Text>,
  path: List<Text>,
  element: Text,
) {
  proved require knows_own_tags_in(adder.replica, adder.snapshot(), remover.snapshot())

  claim fails == (old adder).snapshot().is_exhausted(old adder.replica)
  claim if succeeds { remover.has(path, element) and adder.has(path, element) }

  removal = remover.remove_key(removed)
  remover.apply(adder.add(path, element))
  adder.apply(removal)
}

// A put both adds and removes. Neither of two concurrent ones is lost, even beneath the other.
pub fn concurrent_puts_survive(
  edit one: Lists,
  edit other: Lists,
  first: Entry<Text, Text>,
  second: Entry<Text, Text>,
) {
  proved require one.replica != other.replica
  proved require knows_own_tags_in(one.replica, one.snapshot(), other.snapshot())
  proved require knows_own_tags_in(other.replica, other.snapshot(), one.snapshot())

  claim fails
    == ((old one).snapshot().is_exhausted(old one.replica)
      or (old other).snapshot().is_exhausted(old other.replica))
  claim if succeeds {
    one.has(first.path, first.element) and other.has(first.path, first.element)
  }

  claim if succeeds {
    one.has(second.path, second.element) and other.has(second.path, second.element)
  }

  delta = one.put(first.path, first.element)
  one.apply(other.put(second.path, second.element))
  other.apply(delta)
}

// Removing a key takes all that's beneath it, and nothing else.
pub fn key_removal_is_exact(edit map: Lists, removed: List<Text>, path: List<Text>, element: Text) {
  claim map.has(path, element) == ((old map).has(path, element) and not removed.is_prefix_of(path))

  _ = map.remove_key(removed)
}

// So does a put, apart from its own element.
pub fn put_is_exact(
  edit map: Lists,
  target: List<Text>,
  value: Text,
  path: List<Text>,
  element: Text,
) {
  claim if succeeds {
    map.has(path, element)
      == if target.is_prefix_of(path) {
        path == target and element == value
      } else {
        (old map).has(path, element)
      }
  }

  _ = map.put(target, value)
}

// Removing an element leaves every other one, and the same one at other paths.
pub fn removal_is_exact(
  edit map: Lists,
  target: List<Text>,
  value: Text,
  path: List<Text>,
  element: Text,
) {
  claim map.has(path, element)
    == ((old map).has(path, element) and not (path == target and element == value))

  _ = map.remove(target, value)
}

pub fn clear_leaves_nothing(edit set: Words, element: Text) {
  claim not set.has(element)

  _ = set.clear()
}

// Deltas that a replica has already had don't bring back what it then removed.
pub fn old_deltas_revive_nothing(edit set: Words, element: Text, repeats: [Delta<Text>]) {
  proved require every delta in repeats {
    every tag: Tag {
      if delta.has_seen(tag) { set.snapshot().has_seen(tag) }
    }
  }

  claim not set.has(element)

  _ = set.remove(element)
  for delta in repeats {
    invariant every tag: Tag {
      if (old set).snapshot().has_seen(tag) { set.snapshot().has_seen(tag) }
    }

    set.apply(delta)
  }
}
