// Runs three replicas on an unreliable network, beside a model that keeps every tombstone.

import json { Json }
import random
import replicated { AddWinsSet, Delta, Entry, MapDelta, NestedMap, OutOfDate }
import ./history { History, is_under }

type Who = Int where 0 <= it <= 2
type Keys = List<u8> where it.size <= 3

// The model knows each replica, key and element by its position in these lists, the last two of
// which ascend. Edits only use the first `spread` of each, so that they often meet.
data Names<K, Element> { replicas: List<Text>, keys: List<K>, elements: List<Element>, spread: Int }

fn Names.path<K: Copy + Owned, Element>(self, path: [Int]) -> List<K> {
  path.map(key => @keys[key])
}

fn Names.model_entry(self, keys: Keys, element: u8) -> Entry<Int, Int> {
  Entry { path: keys.map(key => Int(key) % @spread), element: Int(element) % @spread }
}

fn bits() -> Names<Int, Int> {
  Names { replicas: ["r0", "r1", "r2"], keys: [0, 1, 2], elements: [0, 1, 2], spread: 2 }
}

// Nothing is proved for a user's own record, so the tests use one.
data Product is Json { name: Text, grams: Int }
Product is Ordered

// These are empty, or prefixes of each other, or at the ends of their ranges.
fn awkward() -> Names<Text, Product> {
  Names {
    replicas: ["a", "", "a\u{0}"],
    keys: ["", "a", "a/", "ab", "é", "\u{10FFFF}"],
    elements: [
      Product { name: "", grams: Int.min_value() },
      Product { name: "", grams: -1 },
      Product { name: "", grams: Int.max_value() },
      Product { name: "Z", grams: 10 },
      Product { name: "a", grams: 9 },
      Product { name: "a", grams: 10 },
    ],
    spread: 5,
  }
}

// Makes up for any repeats or shortage in generated values with awkward ones.
fn names_from(replicas: [Text], keys: [Text], elements: [Product]) -> Names<Text, Product> {
  Names {
    replicas: Set.of(replicas + awkward().replicas).keys().first_items(3),
    keys: Set.of(keys + awkward().keys).keys().first_items(4).sorted(),
    elements: Set.of(elements + awkward().elements).keys().first_items(4).sorted(),
    spread: 3,
  }
}

// Checks that a delta has just the additions and the removals of a message.
fn expect_same_tags<Item: Equal + Copy + Owned>(
  replicas: [Text],
  delta: Delta<Item>,
  message: History,
) {
  plain = delta.to_plain()
  var seen = Set<(Text, Int)>()
  for run in plain.seen {
    for counter in run.first..=run.last { _ = seen.add((run.replica, counter)) }
  }

  live = Set.of(plain.added.map(addition => (addition.tag.replica, addition.tag.counter)))
  expect live == Set.of(message.live().map((id, _) => (replicas[id.0], id.1)))
  expect seen.difference(live) == Set.of(message.tombstones.map(id => (replicas[id.0], id.1)))
}

// A u8 picks one of the messages so far. It stays on the network, and so may be delivered again.
// Summaries stay too, so any replica may answer one, however old it is. In `restore_and_go_back`, a
// spare copy is restored from any message, which may be out of date. It never sends anything.
type Step =
  | add(Keys, u8)
  | put(Keys, u8)
  | remove(Keys, u8)
  | remove_key(Keys)
  | go_back(u8)
  | restore_and_go_back(u8, u8)
  | receive(u8)
  | merge(u8, u8)
  | send_snapshot
  | ask
  | answer(u8)
  | restart

fn pick(choice: u8, count: Int) -> Int { count - 1 - Int(choice) % count }

fn check_map<K: Key + Ordered + Copy + Owned + Json, Element: Key + Ordered + Copy + Owned + Json>(
  names: Names<K, Element>,
  steps: [(Who, Step)],
  seed: u64,
) {
  var maps = List.filled_by(3, who => NestedMap<K, Element>.new(names.replicas[who]))
  var models = List.filled(3, History {})
  var network = [(MapDelta<K, Element>.new(), History {})].list()
  var summaries = [(maps[0].summary(), History {})].list()
  for (who, step) in steps {
    edit map = maps[who]
    edit model = models[who]
    match step {
      :add(keys, element) => {
        entry = names.model_entry(keys, element)
        delta = map.add(names.path(entry.path), names.elements[entry.element])
        network.push((delta, model.change(who, e => e == entry, entry)))
      }
      :put(keys, element) => {
        entry = names.model_entry(keys, element)
        delta = map.put(names.path(entry.path), names.elements[entry.element])
        network.push((delta, model.change(who, e => is_under(e, entry.path), entry)))
      }
      :remove(keys, element) => {
        entry = names.model_entry(keys, element)
        delta = map.remove(names.path(entry.path), names.elements[entry.element])
        network.push((delta, model.change(who, e => e == entry, none)))
      }
      :remove_key(keys) => {
        path = names.model_entry(keys, 0).path
        network.push(
          (map.remove_key(names.path(path)), model.change(who, e => is_under(e, path), none))
        )
      }
      :go_back(choice) => {
        (save, history) = network[pick(choice, network.size)]
        delta = map.go_back_to(save)
        message = model.go_back_to(history, who, names.replicas)
        expect_same_tags(names.replicas, delta, message)
        network.push((delta, message))
      }
      :restore_and_go_back(first, second) => {
        (save, saved) = network[pick(first, network.size)]
        (snapshot, history) = network[pick(second, network.size)]
        var spare = NestedMap.restore(names.replicas[who], save), spare_model = copy saved
        if history.counter(who) > saved.counter(who) {
          expect spare.go_back_to(snapshot) fails OutOfDate {}
        } else {
          message = spare_model.go_back_to(history, who, names.replicas)
          expect_same_tags(names.replicas, spare.go_back_to(snapshot), message)
        }

        expect_same_tags(names.replicas, spare.snapshot(), spare_model)
      }
      :receive(choice) => {
        (delta, history) = network[pick(choice, network.size)]
        map.apply(json.decode_strict<MapDelta<K, Element>>(json.encode(delta)))
        model.learn(history)
      }
      :merge(first, second) => {
        var both = network[pick(first, network.size)]
        (delta, history) = network[pick(second, network.size)]
        both.0.merge(delta)
        both.1.learn(history)
        network.push(both)
      }
      :send_snapshot => network.push((map.snapshot(), model))
      :ask => summaries.push((map.summary(), model))
      :answer(choice) => {
        (summary, asker) = summaries[pick(choice, summaries.size)]
        expect map.standing(summary) == model.standing(asker)
        expect_same_tags(names.replicas, map.answer(summary), model.answer(asker))
        network.push((map.answer(summary), model.answer(asker)))
      }
      :restart => map = NestedMap.restore(names.replicas[who], map.snapshot())
    }

    expect_map_agrees(names, map, model)
  }

  // In the end each replica gets every message, in an order of its own.
  var everything = History {}, rng = random.new(seed)
  for (_, history) in network { everything.learn(history) }
  for edit map in maps {
    rng.shuffle(edit network)
    for (delta, _) in network { map.apply(delta) }
    expect_map_agrees(names, map, everything)
    expect map.bookkeeping().gaps == 0
  }

  expect maps.all(map => map.snapshot().to_plain() == maps[0].snapshot().to_plain())
}

const probes: List<List<Int>> = [[], [0], [1], [0, 0], [0, 1], [1, 0], [1, 1], [0, 1, 0], [2]]

fn expect_map_agrees<K: Key + Ordered + Copy + Owned + Json, Element: Key + Ordered + Copy + Owned + Json>(
  names: Names<K, Element>,
  map: NestedMap<K, Element>,
  model: History,
) {
  contents = model.contents()
  expect map.bookkeeping() == model.bookkeeping()
  expect map.is_empty() == contents.is_empty()
  for path in probes {
    under = contents.filter(entry => is_under(entry, path))
    elements = under.filter(entry => entry.path == path).map(entry => entry.element)
    real_path = names.path(path)
    expect map.entries(real_path)
      == under.map(e => Entry { path: names.path(e.path), element: names.elements[e.element] })
    expect map.has_key(real_path) == not under.is_empty()
    expect map.elements(real_path) == elements.map(element => names.elements[element])
    for at, element in names.elements { expect map.has(real_path, element) == elements.has(at) }

    var keys = List<K>()
    for at, key in names.keys {
      if under.any(entry => is_under(entry, path + [at])) { keys.push(key) }
    }

    expect map.keys(real_path) == keys
  }
}

// A set is modeled as the top of a map.
type SetStep =
  | add(u8)
  | remove(u8)
  | clear
  | go_back(u8)
  | restore_and_go_back(u8, u8)
  | receive(u8)
  | send_snapshot
  | ask
  | answer(u8)
  | restart

fn check_set<K, Element: Key + Ordered + Copy + Owned + Json>(
  names: Names<K, Element>,
  steps: [(Who, SetStep)],
) {
  var sets = List.filled_by(3, who => AddWinsSet<Element>.new(names.replicas[who]))
  var models = List.filled(3, History {})
  var network = [(Delta<Element>.new(), History {})].list()
  var summaries = [(sets[0].summary(), History {})].list()
  for (who, step) in steps {
    edit set = sets[who]
    edit model = models[who]
    match step {
      :add(element) => {
        entry = names.model_entry([], element)
        delta = set.add(names.elements[entry.element])
        network.push((delta, model.change(who, e => e == entry, entry)))
      }
      :remove(element) => {
        entry = names.model_entry([], element)
        delta = set.remove(names.elements[entry.element])
        network.push((delta, model.change(who, e => e == entry, none)))
      }
      :clear => network.push((set.clear(), model.change(who, _ => true, none)))
      :go_back(choice) => {
        (save, history) = network[pick(choice, network.size)]
        delta = set.go_back_to(save)
        message = model.go_back_to(history, who, names.replicas)
        expect_same_tags(names.replicas, delta, message)
        network.push((delta, message))
      }
      :restore_and_go_back(first, second) => {
        (save, saved) = network[pick(first, network.size)]
        (snapshot, history) = network[pick(second, network.size)]
        var spare = AddWinsSet.restore(names.replicas[who], save), spare_model = copy saved
        if history.counter(who) > saved.counter(who) {
          expect spare.go_back_to(snapshot) fails OutOfDate {}
        } else {
          message = spare_model.go_back_to(history, who, names.replicas)
          expect_same_tags(names.replicas, spare.go_back_to(snapshot), message)
        }

        expect_same_tags(names.replicas, spare.snapshot(), spare_model)
      }
      :receive(choice) => {
        (delta, history) = network[pick(choice, network.size)]
        set.apply(delta)
        model.learn(history)
      }
      :send_snapshot => network.push((set.snapshot(), model))
      :ask => summaries.push((set.summary(), model))
      :answer(choice) => {
        (summary, asker) = summaries[pick(choice, summaries.size)]
        expect set.standing(summary) == model.standing(asker)
        expect_same_tags(names.replicas, set.answer(summary), model.answer(asker))
        network.push((set.answer(summary), model.answer(asker)))
      }
      :restart => set = AddWinsSet.restore(names.replicas[who], set.snapshot())
    }

    elements = model.contents().map(entry => names.elements[entry.element])
    expect set.elements() == elements
    for element in names.elements { expect set.has(element) == elements.has(element) }
    expect set.size() == elements.size and set.is_empty() == elements.is_empty()
    expect set.bookkeeping() == model.bookkeeping()
  }
}

test "sets agree with the model" (steps: List<(Who, SetStep)>) { check_set(bits(), steps) }

test "sets agree with the model, whatever the identities and elements" (
  replicas: List<Text>,
  elements: List<Product>,
  steps: List<(Who, SetStep)>,
) {
  check_set(names_from(replicas, [], elements), steps)
  check_set(awkward(), steps)
}

test "maps agree with the model, and converge" (steps: List<(Who, Step)>, seed: u64) {
  check_map(bits(), steps, seed)
}

test "maps agree with the model, whatever the identities, keys and elements" (
  replicas: List<Text>,
  keys: List<Text>,
  elements: List<Product>,
  steps: List<(Who, Step)>,
  seed: u64,
) {
  check_map(names_from(replicas, keys, elements), steps, seed)
}

// Generated lists are short, and mostly edits. These runs are long, and mostly deliveries.
fn long_run(seed: u64, spread: Int) -> List<(Who, Step)> {
  var rng = random.new(seed), steps = List<(Who, Step)>()
  for _ in 0..460 {
    keys: Keys = List.filled_by(rng.below(4), _ => u8(rng.below(spread)))
    step: Step = match rng.below(23) {
      0..=4 => :add(keys, u8(rng.below(spread)))
      5 => :put(keys, u8(rng.below(spread)))
      6 => :remove(keys, u8(rng.below(spread)))
      7 => :remove_key(keys)
      8 => :merge(u8(rng.below(30)), u8(rng.below(256)))
      9 => if rng.below(2) == 0 { :send_snapshot } else { :restart }
      10 => :ask
      11 | 12 => :answer(u8(rng.below(4)))
      else => :receive(u8(rng.below(30)))
    }

    steps.push((rng.below(3), step))
  }

  steps
}

test "maps agree with the model over a long run" {
  seed = each(u64(1), 2, 3)
  check_map(bits(), long_run(seed, bits().spread), seed)
}

test "maps agree with the model over a long run with awkward names" {
  seed = each(u64(1), 2, 3)
  check_map(awkward(), long_run(seed, awkward().spread), seed)
}

// Most messages are single edits. Here a replica goes back to a whole snapshot, 20 steps after it.
test "maps agree with the model over a long run that keeps going back" {
  seed = each(u64(4), 5, 6)
  var rng = random.new(seed), steps = List<(Who, Step)>()
  for stretch in long_run(seed, awkward().spread).chunks(20) {
    steps.push((rng.below(3), :send_snapshot))
    steps.extend(stretch)
    sent_since = stretch.count(((_, step)) => step is not :receive(_) | :ask | :restart)
    steps.push((rng.below(3), :go_back(u8(sent_since))))
    for who in 0..3 {
      steps.push((who, :restore_and_go_back(u8(rng.below(30)), u8(rng.below(30)))))
    }
  }

  check_map(awkward(), steps, seed)
}
