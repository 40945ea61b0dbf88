// Runs three replicas on an unreliable network, beside a model that keeps every tombstone.

import json
import random
import replicated { AddWinsSet, Bookkeeping, Delta, Entry, MapDelta, NestedMap }

// There are few of each, so that edits often meet.
type Who = Int where 0 <= it <= 2
type Bit = Int where 0 <= it <= 1
type Keys = List<Bit> where it.size <= 3

// An addition is named by its replica, and by how many that replica had made.
type Id = (Int, Int)

// All that a replica, or a message, has heard of. It only grows.
data History { added: Map<Id, Entry<Int, Int>> = Map(), tombstones: Set<Id> = Set() }

fn History.learn(edit self, other: History) {
  for id, entry in other.added { @added[id] = entry }
  @tombstones.add_all(other.tombstones)
}

fn History.live(self) -> Map<Id, Entry<Int, Int>> {
  @added.filter((id, _) => not @tombstones.has(id))
}

fn History.contents(self) -> List<Entry<Int, Int>> {
  var entries = @live().values().sorted_by(entry => (entry.path, entry.element))
  entries.dedup()
  entries
}

// Makes an edit, and returns its message.
fn History.change(
  edit self,
  who: Int,
  removes: fn(Entry<Int, Int>) -> Bool,
  adds: Entry<Int, Int>?,
) -> History {
  var message = History {}
  for id, entry in @live() {
    if removes(entry) { _ = message.tombstones.add(id) }
  }

  if adds is some(entry) {
    message.added[(who, @added.count((id, _) => id.0 == who) + 1)] = entry
  }

  @learn(message)
  message
}

fn History.bookkeeping(self) -> Bookkeeping {
  known = Set.of(@added.keys()).union(@tombstones)
  Bookkeeping {
    live_tags: @live().size,
    replicas: Set.of(known.map(id => id.0)).size,
    gaps: known.count(id => id.1 > 1 and not known.has((id.0, id.1 - 1))),
  }
}

fn is_under(entry: Entry<Int, Int>, path: [Int]) -> Bool {
  entry.path.size >= path.size and entry.path[..path.size] == path
}

// A u8 picks one of the messages so far. It stays on the network, and so may be delivered again.
type Step =
  | add(Keys, Bit)
  | put(Keys, Bit)
  | remove(Keys, Bit)
  | remove_key(Keys)
  | receive(u8)
  | merge(u8, u8)
  | send_snapshot
  | restart

fn pick(choice: u8, count: Int) -> Int { count - 1 - Int(choice) % count }

fn entry_at(keys: Keys, element: Int) -> Entry<Int, Int> {
  Entry { path: keys.map(key => Int(key)), element }
}

fn check_map(steps: [(Who, Step)], seed: u64) {
  var maps = List.filled_by(3, who => NestedMap<Int, Int>.new("r{who}"))
  var models = List.filled(3, History {})
  var network = [(MapDelta<Int, Int>.new(), History {})].list()
  for (who, step) in steps {
    edit map = maps[who]
    edit model = models[who]
    match step {
      :add(keys, element) => {
        entry = entry_at(keys, element)
        network.push((map.add(entry.path, element), model.change(who, e => e == entry, entry)))
      }
      :put(keys, element) => {
        entry = entry_at(keys, element)
        network.push(
          (map.put(entry.path, element), model.change(who, e => is_under(e, entry.path), entry))
        )
      }
      :remove(keys, element) => {
        entry = entry_at(keys, element)
        network.push((map.remove(entry.path, element), model.change(who, e => e == entry, none)))
      }
      :remove_key(keys) => {
        path = keys.map(key => Int(key))
        network.push((map.remove_key(path), model.change(who, e => is_under(e, path), none)))
      }
      :receive(choice) => {
        (delta, history) = network[pick(choice, network.size)]
        map.apply(json.decode<MapDelta<Int, Int>>(json.encode(delta)))
        model.learn(history)
      }
      :merge(first, second) => {
        var both = network[pick(first, network.size)]
        (delta, history) = network[pick(second, network.size)]
        both.0.merge(delta)
        both.1.learn(history)
        network.push(both)
      }
      :send_snapshot => network.push((map.snapshot(), model))
      :restart => map = NestedMap.restore("r{who}", map.snapshot())
    }

    expect_map_agrees(map, model)
  }

  // In the end each replica gets every message, in an order of its own.
  var everything = History {}, rng = random.new(seed)
  for (_, history) in network { everything.learn(history) }
  for edit map in maps {
    rng.shuffle(edit network)
    for (delta, _) in network { map.apply(delta) }
    expect_map_agrees(map, everything)
    expect map.bookkeeping().gaps == 0
  }

  expect maps.all(map => map.snapshot().to_plain() == maps[0].snapshot().to_plain())
}

const probes: List<List<Int>> = [[], [0], [1], [0, 0], [0, 1], [1, 0], [1, 1], [0, 1, 0], [2]]

fn expect_map_agrees(map: NestedMap<Int, Int>, model: History) {
  contents = model.contents()
  expect map.bookkeeping() == model.bookkeeping()
  expect map.is_empty() == contents.is_empty()
  for path in probes {
    under = contents.filter(entry => is_under(entry, path))
    elements = under.filter(entry => entry.path == path).map(entry => entry.element)
    keys = [0, 1].filter(key => under.any(entry => is_under(entry, path + [key])))
    expect map.entries(path) == under and map.has_key(path) == not under.is_empty()
    expect map.elements(path) == elements and map.has(path, 1) == elements.has(1)
    expect map.keys(path) == keys
  }
}

// A set is modeled as the top of a map.
type SetStep = add(Bit) | remove(Bit) | clear | receive(u8) | send_snapshot | restart

test "sets agree with the model" (steps: List<(Who, SetStep)>) {
  var sets = List.filled_by(3, who => AddWinsSet<Int>.new("r{who}"))
  var models = List.filled(3, History {})
  var network = [(Delta<Int>.new(), History {})].list()
  for (who, step) in steps {
    edit set = sets[who]
    edit model = models[who]
    match step {
      :add(n) => network.push((set.add(n), model.change(who, e => e.element == n, entry_at([], n))))
      :remove(n) => network.push((set.remove(n), model.change(who, e => e.element == n, none)))
      :clear => network.push((set.clear(), model.change(who, _ => true, none)))
      :receive(choice) => {
        (delta, history) = network[pick(choice, network.size)]
        set.apply(delta)
        model.learn(history)
      }
      :send_snapshot => network.push((set.snapshot(), model))
      :restart => set = AddWinsSet.restore("r{who}", set.snapshot())
    }

    elements = model.contents().map(entry => entry.element)
    expect set.elements() == elements and set.has(1) == elements.has(1)
    expect set.size() == elements.size and set.is_empty() == elements.is_empty()
    expect set.bookkeeping() == model.bookkeeping()
  }
}

test "maps agree with the model, and converge" (steps: List<(Who, Step)>, seed: u64) {
  check_map(steps, seed)
}

// Generated lists are short, and mostly edits. These runs are long, and mostly deliveries.
test "maps agree with the model over a long run" {
  seed = each(u64(1), 2, 3)
  var rng = random.new(seed), steps = List<(Who, Step)>()
  for _ in 0..400 {
    keys: Keys = List.filled_by(rng.below(4), _ => Bit(rng.below(2)))
    step: Step = match rng.below(20) {
      0..=4 => :add(keys, rng.below(2))
      5 => :put(keys, rng.below(2))
      6 => :remove(keys, rng.below(2))
      7 => :remove_key(keys)
      8 => :merge(u8(rng.below(30)), u8(rng.below(256)))
      9 => if rng.below(2) == 0 { :send_snapshot } else { :restart }
      else => :receive(u8(rng.below(30)))
    }

    steps.push((rng.below(3), step))
  }

  check_map(steps, seed)
}
