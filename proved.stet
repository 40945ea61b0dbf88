// The laws that span several calls. Each is a function that makes those calls, with a claim about
// the outcome. This file is only here for its proofs, and the package's users can't import it.
// Its parts in laws/ are about whole groups of replicas, and about panics.

part laws/catching_up, laws/going_back, laws/group, laws/network, laws/panics, laws/replica
part laws/settling

import bytes
import json
import ./index { is_ascending }
import ./path_index { are_in_order }
import ./replicated {
  AddWinsSet, Addition, CounterExhausted, Delta, Entry, MapDelta, NestedMap, OutOfDate, PlainDelta,
  PlainSummary, Run, Span, Standing, Summary, Tag, TagReused,
}
import ./seen { fewest_runs_are_unique }

type Words = AddWinsSet<Text>
type Lists = NestedMap<Text, Text>

// Whether a state is what these deltas add up to. Nothing here depends on their order or repeats.
spec fn is_sum_of<Item: Equal + Copy + Owned>(state: Delta<Item>, deltas: [Delta<Item>]) -> Bool {
  every tag: Tag {
    state.has_seen(tag) == (any delta in deltas { delta.has_seen(tag) })
      and state.has_removed(tag) == (any delta in deltas { delta.has_removed(tag) })
      and every delta in deltas {
        if delta.has_seen(tag) and not state.has_removed(tag) {
          delta.item_at(tag) == state.item_at(tag)
        }
      }
  }
}

spec fn are_consistent<Item: Equal + Copy + Owned>(deltas: [Delta<Item>]) -> Bool {
  every a in deltas {
    every b in deltas { not a.conflicts_with(b) }
  }
}

spec fn are_all_in<Item: Equal + Copy + Owned>(these: [Delta<Item>], those: [Delta<Item>]) -> Bool {
  every a in these {
    any b in those { identical(a, b) }
  }
}

pub fn set_after(deltas: [Delta<Text>]) -> Words {
  claim if are_consistent(deltas) { succeeds }
  claim if succeeds { is_sum_of(result.snapshot(), deltas) }

  var set = Words.new("receiver")
  for at, delta in deltas {
    invariant is_sum_of(set.snapshot(), deltas[..at])

    set.apply(delta)
  }

  set
}

pub fn map_after(deltas: [MapDelta<Text, Text>]) -> Lists {
  claim if are_consistent(deltas) { succeeds }
  claim if succeeds { is_sum_of(result.snapshot(), deltas) }

  var map = Lists.new("receiver")
  for at, delta in deltas {
    invariant is_sum_of(map.snapshot(), deltas[..at])

    map.apply(delta)
  }

  map
}

proof fn order_is_unique<T: Ordered>(one: [T], other: [T]) {
  require is_ascending(one), is_ascending(other), every item: T { one.has(item) == other.has(item) }

  claim one == other
}

proof fn entry_order_is_unique(one: [Entry<Text, Text>], other: [Entry<Text, Text>]) {
  require are_in_order(one), are_in_order(other)
  require every entry: Entry<Text, Text> { one.has(entry) == other.has(entry) }

  claim one == other

  same_members_sorted(one, other, (a, b) => a.is_before(b))
}

// Replicas that get the same deltas agree, whatever the order and however often each one comes.
pub fn sets_converge(first: [Delta<Text>], second: [Delta<Text>], element: Text) -> Bool {
  proved require are_all_in(first, second), are_all_in(second, first), are_consistent(first)

  claim succeeds and result

  one = set_after(first)
  other = set_after(second)
  prove one.snapshot().means_the_same_as(other.snapshot())
  proof order_is_unique(one.elements(), other.elements())
  one.has(element) == other.has(element)
    and one.elements() == other.elements()
    and one.size() == other.size()
    and one.is_empty() == other.is_empty()
}

pub fn maps_converge(
  first: [MapDelta<Text, Text>],
  second: [MapDelta<Text, Text>],
  path: List<Text>,
  element: Text,
) -> Bool {
  proved require are_all_in(first, second), are_all_in(second, first), are_consistent(first)

  claim succeeds and result

  one = map_after(first)
  other = map_after(second)
  prove one.snapshot().means_the_same_as(other.snapshot())
  proof order_is_unique(one.elements(path), other.elements(path))
  proof order_is_unique(one.keys(path), other.keys(path))
  proof entry_order_is_unique(one.entries(path), other.entries(path))
  one.has(path, element) == other.has(path, element)
    and one.has_key(path) == other.has_key(path)
    and one.elements(path) == other.elements(path)
    and one.keys(path) == other.keys(path)
    and one.entries(path) == other.entries(path)
    and one.is_empty() == other.is_empty()
}

fn merged<Item: Equal + Copy + Owned>(deltas: [Delta<Item>]) -> Delta<Item> {
  claim if are_consistent(deltas) { succeeds }
  claim if succeeds { is_sum_of(result, deltas) }

  var all = Delta<Item>.new()
  for at, delta in deltas {
    invariant is_sum_of(all, deltas[..at])

    all.merge(delta)
  }

  all
}

// Merging a batch first does the same as applying its deltas one by one, after any earlier ones.
pub fn set_batch_is_the_same(
  earlier: [Delta<Text>],
  batch: [Delta<Text>],
) -> (Delta<Text>, Delta<Text>) {
  proved require are_consistent(earlier + batch)

  claim succeeds and result.0.means_the_same_as(result.1) and is_sum_of(result.0, earlier + batch)

  var set = set_after(earlier)
  set.apply(merged(batch))
  (set.snapshot(), set_after(earlier + batch).snapshot())
}

pub fn map_batch_is_the_same(
  earlier: [MapDelta<Text, Text>],
  batch: [MapDelta<Text, Text>],
) -> (MapDelta<Text, Text>, MapDelta<Text, Text>) {
  proved require are_consistent(earlier + batch)

  claim succeeds and result.0.means_the_same_as(result.1) and is_sum_of(result.0, earlier + batch)

  var map = map_after(earlier)
  map.apply(merged(batch))
  (map.snapshot(), map_after(earlier + batch).snapshot())
}

// Whether a replica knows of all of its own tags that `other` does. That's what it means for its
// identity to be unique, and for its counter never to have gone backwards.
spec fn is_up_to_date<Item: Equal + Copy + Owned>(
  replica: Str,
  own: Delta<Item>,
  other: Delta<Item>,
) -> Bool {
  every tag: Tag {
    if tag.replica == replica and other.has_seen(tag) { own.has_seen(tag) }
  }
}

// An addition survives a concurrent removal, on both replicas.
pub fn addition_survives_removal(edit remover: Words, edit adder: Words, element: Text) {
  proved require is_up_to_date(adder.replica, adder.snapshot(), remover.snapshot())

  claim fails == (old adder).snapshot().is_exhausted(old adder.replica)
  claim if succeeds { remover.has(element) and adder.has(element) }

  removal = remover.remove(element)
  remover.apply(adder.add(element))
  adder.apply(removal)
}

pub fn addition_survives_clear(edit remover: Words, edit adder: Words, element: Text) {
  proved require is_up_to_date(adder.replica, adder.snapshot(), remover.snapshot())

  claim fails == (old adder).snapshot().is_exhausted(old adder.replica)
  claim if succeeds { remover.has(element) and adder.has(element) }

  removal = remover.clear()
  remover.apply(adder.add(element))
  adder.apply(removal)
}

// It survives the removal of any key too, including those above it.
pub fn addition_survives_key_removal(
  edit remover: Lists,
  edit adder: Lists,
  removed: List<Text>,
  path: List<Text>,
  element: Text,
) {
  proved require is_up_to_date(adder.replica, adder.snapshot(), remover.snapshot())

  claim fails == (old adder).snapshot().is_exhausted(old adder.replica)
  claim if succeeds { remover.has(path, element) and adder.has(path, element) }

  removal = remover.remove_key(removed)
  remover.apply(adder.add(path, element))
  adder.apply(removal)
}

// A put both adds and removes. Neither of two concurrent ones is lost, even beneath the other.
pub fn concurrent_puts_survive(
  edit one: Lists,
  edit other: Lists,
  first: Entry<Text, Text>,
  second: Entry<Text, Text>,
) {
  proved require one.replica != other.replica
  proved require is_up_to_date(one.replica, one.snapshot(), other.snapshot())
  proved require is_up_to_date(other.replica, other.snapshot(), one.snapshot())

  claim fails
    == ((old one).snapshot().is_exhausted(old one.replica)
      or (old other).snapshot().is_exhausted(old other.replica))
  claim if succeeds {
    one.has(first.path, first.element) and other.has(first.path, first.element)
  }

  claim if succeeds {
    one.has(second.path, second.element) and other.has(second.path, second.element)
  }

  delta = one.put(first.path, first.element)
  one.apply(other.put(second.path, second.element))
  other.apply(delta)
}

// Removing a key takes all that's beneath it, and nothing else.
pub fn key_removal_is_exact(edit map: Lists, removed: List<Text>, path: List<Text>, element: Text) {
  claim map.has(path, element) == ((old map).has(path, element) and not removed.is_prefix_of(path))

  _ = map.remove_key(removed)
}

// So does a put, apart from its own element.
pub fn put_is_exact(
  edit map: Lists,
  target: List<Text>,
  value: Text,
  path: List<Text>,
  element: Text,
) {
  claim if succeeds {
    map.has(path, element)
      == if target.is_prefix_of(path) {
        path == target and element == value
      } else {
        (old map).has(path, element)
      }
  }

  _ = map.put(target, value)
}

// Removing an element leaves every other one, and the same one at other paths.
pub fn removal_is_exact(
  edit map: Lists,
  target: List<Text>,
  value: Text,
  path: List<Text>,
  element: Text,
) {
  claim map.has(path, element)
    == ((old map).has(path, element) and not (path == target and element == value))

  _ = map.remove(target, value)
}

pub fn clear_leaves_nothing(edit set: Words, element: Text) {
  claim not set.has(element)

  _ = set.clear()
}

// Deltas that a replica has already had don't bring back what it then removed.
pub fn old_deltas_revive_nothing(edit set: Words, element: Text, repeats: [Delta<Text>]) {
  proved require every delta in repeats {
    every tag: Tag {
      if delta.has_seen(tag) { set.snapshot().has_seen(tag) }
    }
  }

  claim not set.has(element)

  _ = set.remove(element)
  for delta in repeats {
    invariant every tag: Tag {
      if (old set).snapshot().has_seen(tag) { set.snapshot().has_seen(tag) }
    }

    set.apply(delta)
  }
}

// A delta means the same after a trip through its plain form.
pub fn plain_form_reads_back(delta: MapDelta<Text, Text>) -> MapDelta<Text, Text> {
  claim succeeds and result.means_the_same_as(delta)

  Delta.from_plain(delta.to_plain())
}

// JSON and bytes both read back exactly the plain form that was written.
pub proof fn formats_carry_a_plain_form(
  of_set: PlainDelta<Text>,
  of_map: PlainDelta<Entry<Text, Text>>,
) {
  claim json.try_decode<PlainDelta<Text>>(json.encode(of_set)) == of_set
  claim bytes.try_decode<PlainDelta<Text>>(bytes.encode(of_set)) == of_set
  claim json.try_decode<PlainDelta<Entry<Text, Text>>>(json.encode(of_map)) == of_map
  claim bytes.try_decode<PlainDelta<Entry<Text, Text>>>(bytes.encode(of_map)) == of_map
}

// So does the strict reader, which README.md asks for.
pub fn strict_json_carries_a_plain_form(
  of_set: PlainDelta<Text>,
  of_map: PlainDelta<Entry<Text, Text>>,
) -> Bool {
  claim succeeds and result

  json.decode_strict<PlainDelta<Text>>(json.encode(of_set)) == of_set
    and json.decode_strict<PlainDelta<Entry<Text, Text>>>(json.encode(of_map)) == of_map
}

// A plain form shows only which tags are seen and which are live, and nothing of how that came
// about. So it keeps nothing for a removed item, and replicas that agree have the same snapshot.
pub fn plain_form_has_no_history(one: MapDelta<Text, Text>, other: MapDelta<Text, Text>) -> Bool {
  proved require one.means_the_same_as(other)

  claim result

  first = one.to_plain()
  second = other.to_plain()
  proof fewest_runs_are_unique(first.seen, second.seen)
  proof same_members_sorted(first.added, second.added, (a, b) => a.tag < b.tag)
  first == second
}
