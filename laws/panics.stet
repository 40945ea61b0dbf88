// No call panics or hangs, whatever it's given and whatever the replica holds, short of a table
// with 2^48 entries.

part of proved

import /room { table_is_full }

// Each law makes one call of a case, so that no call is only covered after another has succeeded.
pub type Call<Item: Equal + Copy + Owned> =
  | apply_json(Text)
  | apply_strict_json(Text)
  | apply_bytes(List<u8>)
  | apply_plain(PlainDelta<Item>)
  | apply(Delta<Item>)
  | merge(Delta<Item>, Delta<Item>)
  | restore(Text, Delta<Item>)
  | go_back_to(Delta<Item>)
  | write(Delta<Item>)

pub fn sets_take_any_delta(edit set: Words, call: Call<Text>) {
  claim never panics except [table_is_full]
  claim terminates

  match call {
    :apply_json(text) => set.apply(json.decode<Delta<Text>>(text))
    :apply_strict_json(text) => set.apply(json.decode_strict<Delta<Text>>(text))
    :apply_bytes(message) => set.apply(bytes.try_decode<Delta<Text>>(message) else return)
    :apply_plain(plain) => set.apply(Delta.from_plain(plain))
    :apply(delta) => set.apply(delta)
    :merge(first, second) => {
      var both = copy first
      both.merge(second)
    }
    :restore(replica, snapshot) => set = Words.restore(replica, snapshot)
    :go_back_to(snapshot) => _ = set.go_back_to(snapshot)
    :write(delta) => _ = (delta.to_plain(), json.encode(delta), bytes.encode(delta))
  }
}

pub fn maps_take_any_delta(edit map: Lists, call: Call<Entry<Text, Text>>) {
  claim never panics except [table_is_full]
  claim terminates

  match call {
    :apply_json(text) => map.apply(json.decode<MapDelta<Text, Text>>(text))
    :apply_strict_json(text) => map.apply(json.decode_strict<MapDelta<Text, Text>>(text))
    :apply_bytes(message) => map.apply(bytes.try_decode<MapDelta<Text, Text>>(message) else return)
    :apply_plain(plain) => map.apply(Delta.from_plain(plain))
    :apply(delta) => map.apply(delta)
    :merge(first, second) => {
      var both = copy first
      both.merge(second)
    }
    :restore(replica, snapshot) => map = Lists.restore(replica, snapshot)
    :go_back_to(snapshot) => _ = map.go_back_to(snapshot)
    :write(delta) => _ = (delta.to_plain(), json.encode(delta), bytes.encode(delta))
  }
}

pub type Arrival = as_json(Text) | as_bytes(List<u8>) | as_plain(PlainSummary)

pub fn any_summary_is_read(arrival: Arrival) -> Summary? {
  claim never panics except [table_is_full]
  claim terminates

  match arrival {
    :as_json(text) => json.decode<Summary>(text)
    :as_bytes(message) => bytes.try_decode<Summary>(message)
    :as_plain(plain) => Summary.from_plain(plain)
  }
}

pub fn any_summary_is_answered(set: Words, map: Lists, relay: Delta<Text>, summary: Summary) {
  claim never panics except [table_is_full]
  claim terminates

  _ = (set.summary(), set.answer(summary), set.standing(summary))
  _ = (map.summary(), map.answer(summary), map.standing(summary))
  _ = (relay.summary(), relay.answer(summary), relay.standing(summary))
  _ = (summary.to_plain(), json.encode(summary), bytes.encode(summary))
}

// These are the only parts of plain data that limit their numbers. Each is made from any numbers,
// just as they were given, or else refused because they're bad.
pub fn any_numbers_are_handed_over(
  replica: Text,
  first: Int,
  last: Int,
  tag: Tag,
  item: Text,
) -> (Run?, Span?, Addition<Text>?) {
  spec is_a_run = 1 <= first <= last

  claim never panics
  claim terminates
  claim if result.0 is some(run) {
    is_a_run and run.replica == replica and run.first == first and run.last == last
  } else {
    not is_a_run
  }

  claim if result.1 is some(span) {
    is_a_run and span.0 == first and span.1 == last
  } else {
    not is_a_run
  }

  claim if result.2 is some(addition) {
    tag.counter >= 1 and addition.tag == tag and addition.item == item
  } else {
    tag.counter < 1
  }

  (Run.of(replica, first, last), Span.of((first, last)), Addition.of(tag, item))
}

pub fn sets_take_any_edit(edit set: Words, change: SetEdit) {
  claim never panics except [table_is_full]
  claim terminates

  _ = edit_set(edit set, change)
}

pub fn maps_take_any_edit(edit map: Lists, change: MapEdit) {
  claim never panics except [table_is_full]
  claim terminates

  _ = edit_map(edit map, change)
}

pub fn reads_return(set: Words, map: Lists, path: List<Text>, element: Text) {
  claim never panics
  claim terminates

  _ = (set.has(element), set.elements(), set.size(), set.is_empty(), set.snapshot())
  _ = (map.has(path, element), map.has_key(path), map.is_empty(), map.snapshot())
  _ = (map.elements(path), map.keys(path), map.entries(path))
  _ = (set.bookkeeping(), map.bookkeeping())
}
