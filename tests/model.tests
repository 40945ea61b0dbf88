// Runs three replicas on an unreliable network, beside a model that keeps every tombstone.

import json { Json }
import random
import replicated { AddWinsSet, Delta, Entry, NestedMap, OutOfDate, Summary }
import ./history { Edit, History }
import ./names { Names, Product, awkward, bits, names_from }
import ./replica { MapReplica, Replica, SetReplica }

type Who = Int where 0 <= it <= 2
type Keys = List<u8> where it.size <= 3

// Checks that a delta has just the additions and the removals of a message.
fn expect_same_tags<Item: Equal + Copy + Owned>(
  replicas: [Text],
  delta: Delta<Item>,
  message: History,
) {
  plain = delta.to_plain()
  var seen = Set<(Text, Int)>()
  for run in plain.seen {
    for counter in run.first..=run.last { _ = seen.add((run.replica, counter)) }
  }

  live = Set.of(plain.added.map(addition => (addition.tag.replica, addition.tag.counter)))
  expect live == Set.of(message.live().map((id, _) => (replicas[id.0], id.1)))
  expect seen.difference(live) == Set.of(message.tombstones.map(id => (replicas[id.0], id.1)))
}

// A u8 picks one of the messages so far. It stays on the network, and so may be delivered again.
// Summaries stay too, so any replica may answer one, however old it is. In `restore_and_go_back`, a
// spare copy is restored from any message, which may be out of date. It never sends anything.
type Step =
  | add(Keys, u8)
  | put(Keys, u8)
  | remove(Keys, u8)
  | remove_key(Keys)
  | go_back(u8)
  | restore_and_go_back(u8, u8)
  | receive(u8)
  | merge(u8, u8)
  | send_snapshot
  | ask
  | answer(u8)
  | restart

fn pick(choice: u8, count: Int) -> Int { count - 1 - Int(choice) % count }

// Three sets or three maps, each beside its model. Each message and summary has its model too.
type World<R: Replica> {
  identities: List<Text>,
  spread: Int,
  replicas: List<R>,
  models: List<History>,
  network: List<(Delta<R.Item>, History)>,
  summaries: List<(Summary, History)>,
}

fn check<R: Replica, K, Element>(
  take replicas: List<R>,
  names: Names<K, Element>,
  steps: [(Who, Step)],
  seed: u64,
) {
  empty = replicas[0].summary()
  var world = World {
    identities: names.replicas,
    spread: names.spread,
    replicas,
    models: List.filled(3, History {}),
    network: [(Delta<R.Item>.new(), History {})],
    summaries: [(empty, History {})],
  }

  for (who, step) in steps {
    world.perform(who, step)
    world.replicas[who].expect_agrees(world.models[who])
  }

  world.settle(seed)
}

fn World.perform(edit self, who: Who, step: Step) {
  match step {
    :add(keys, element) => @make(who, :add(@entry(keys, element)))
    :put(keys, element) => @make(who, :put(@entry(keys, element)))
    :remove(keys, element) => @make(who, :remove(@entry(keys, element)))
    :remove_key(keys) => @make(who, :remove_key(@entry(keys, 0).path))
    :go_back(choice) => @go_back(who, choice)
    :restore_and_go_back(first, second) => @restore_and_go_back(who, first, second)
    :receive(choice) => @receive(who, choice)
    :merge(first, second) => @merge(first, second)
    :send_snapshot => @network.push((@replicas[who].snapshot(), @models[who]))
    :ask => @summaries.push((@replicas[who].summary(), @models[who]))
    :answer(choice) => @answer(who, choice)
    :restart => @replicas[who] = @replicas[who].restored_from(@replicas[who].snapshot())
  }
}

fn World.entry(self, keys: Keys, element: u8) -> Entry<Int, Int> {
  Entry { path: keys.map(key => Int(key) % @spread), element: Int(element) % @spread }
}

fn World.message(self, choice: u8) -> (Delta<R.Item>, History) {
  @network[pick(choice, @network.size)]
}

fn World.make(edit self, who: Who, change: Edit) {
  delta = @replicas[who].make(change)
  message = @models[who].make(who, change)
  @network.push((delta, message))
}

fn World.go_back(edit self, who: Who, choice: u8) {
  (save, history) = @message(choice)
  delta = @replicas[who].go_back_to(save)
  message = @models[who].go_back_to(history, who, @identities)
  expect_same_tags(@identities, delta, message)
  @network.push((delta, message))
}

fn World.restore_and_go_back(self, who: Who, first: u8, second: u8) {
  (save, saved) = @message(first)
  (snapshot, history) = @message(second)
  var spare = @replicas[who].restored_from(save), spare_model = copy saved
  if history.counter(who) > saved.counter(who) {
    expect spare.go_back_to(snapshot) fails OutOfDate {}
  } else {
    message = spare_model.go_back_to(history, who, @identities)
    expect_same_tags(@identities, spare.go_back_to(snapshot), message)
  }

  expect_same_tags(@identities, spare.snapshot(), spare_model)
}

fn World.receive(edit self, who: Who, choice: u8) {
  (delta, history) = @message(choice)
  @replicas[who].apply(json.decode_strict<Delta<R.Item>>(json.encode(delta)))
  @models[who].learn(history)
}

fn World.merge(edit self, first: u8, second: u8) {
  var both = @message(first)
  (delta, history) = @message(second)
  both.0.merge(delta)
  both.1.learn(history)
  @network.push(both)
}

fn World.answer(edit self, who: Who, choice: u8) {
  (summary, asker) = @summaries[pick(choice, @summaries.size)]
  expect @replicas[who].standing(summary) == @models[who].standing(asker)
  delta = @replicas[who].answer(summary)
  message = @models[who].answer(asker)
  expect_same_tags(@identities, delta, message)
  @network.push((delta, message))
}

// In the end each replica gets every message, in an order of its own.
fn World.settle(edit self, seed: u64) {
  var everything = History {}, rng = random.new(seed)
  for (_, history) in @network { everything.learn(history) }
  expect everything.bookkeeping().gaps == 0
  for edit replica in @replicas {
    rng.shuffle(edit @network)
    for (delta, _) in @network { replica.apply(delta) }
    replica.expect_agrees(everything)
  }

  first = @replicas[0].snapshot().to_plain()
  expect @replicas.all(replica => replica.snapshot().to_plain() == first)
}

fn check_map<K: Key + Ordered + Copy + Owned + Json, Element: Key + Ordered + Copy + Owned + Json>(
  names: Names<K, Element>,
  steps: [(Who, Step)],
  seed: u64,
) {
  maps =
    names.replicas.map(identity => MapReplica { map: NestedMap<K, Element>.new(identity), names })
  check(maps, names, steps, seed)
}

fn check_set<K: Copy + Owned, Element: Key + Ordered + Copy + Owned + Json>(
  names: Names<K, Element>,
  steps: [(Who, Step)],
  seed: u64,
) {
  sets =
    names.replicas.map(identity => SetReplica { set: AddWinsSet<Element>.new(identity), names })
  check(sets, names, steps.map(((who, step)) => (who, for_a_set(step))), seed)
}

// A set is the top of a map, so removing the empty path clears it. It has no `put`.
fn for_a_set(step: Step) -> Step {
  match step {
    :add(_, element) | :put(_, element) => :add([], element)
    :remove(_, element) => :remove([], element)
    :remove_key(_) => :remove_key([])
    else => step
  }
}

test "sets agree with the model, and converge" (steps: List<(Who, Step)>, seed: u64) {
  check_set(bits(), steps, seed)
}

test "sets agree with the model, whatever the identities and elements" (
  replicas: List<Text>,
  elements: List<Product>,
  steps: List<(Who, Step)>,
  seed: u64,
) {
  check_set(names_from(replicas, [], elements), steps, seed)
  check_set(awkward(), steps, seed)
}

test "maps agree with the model, and converge" (steps: List<(Who, Step)>, seed: u64) {
  check_map(bits(), steps, seed)
}

test "maps agree with the model, whatever the identities, keys and elements" (
  replicas: List<Text>,
  keys: List<Text>,
  elements: List<Product>,
  steps: List<(Who, Step)>,
  seed: u64,
) {
  check_map(names_from(replicas, keys, elements), steps, seed)
}

// Generated lists are short, and mostly edits. These runs are long, and mostly deliveries.
fn long_run(seed: u64, spread: Int) -> List<(Who, Step)> {
  var rng = random.new(seed), steps = List<(Who, Step)>()
  for _ in 0..460 {
    keys: Keys = List.filled_by(rng.below(4), _ => u8(rng.below(spread)))
    step: Step = match rng.below(23) {
      0..=4 => :add(keys, u8(rng.below(spread)))
      5 => :put(keys, u8(rng.below(spread)))
      6 => :remove(keys, u8(rng.below(spread)))
      7 => :remove_key(keys)
      8 => :merge(u8(rng.below(30)), u8(rng.below(256)))
      9 => if rng.below(2) == 0 { :send_snapshot } else { :restart }
      10 => :ask
      11 | 12 => :answer(u8(rng.below(4)))
      else => :receive(u8(rng.below(30)))
    }

    steps.push((rng.below(3), step))
  }

  steps
}

test "maps agree with the model over a long run" {
  seed = each(u64(1), 2, 3)
  check_map(bits(), long_run(seed, bits().spread), seed)
}

test "maps agree with the model over a long run with awkward names" {
  seed = each(u64(1), 2, 3)
  check_map(awkward(), long_run(seed, awkward().spread), seed)
}

// Most messages are single edits. Here a replica goes back to a whole snapshot, 20 steps after it.
test "sets and maps agree with the model over a long run that keeps going back" {
  seed = each(u64(4), 5, 6)
  var rng = random.new(seed), steps = List<(Who, Step)>()
  for stretch in long_run(seed, awkward().spread).chunks(20) {
    steps.push((rng.below(3), :send_snapshot))
    steps.extend(stretch)
    sent_since = stretch.count(((_, step)) => step is not :receive(_) | :ask | :restart)
    steps.push((rng.below(3), :go_back(u8(sent_since))))
    for who in 0..3 {
      steps.push((who, :restore_and_go_back(u8(rng.below(30)), u8(rng.below(30)))))
    }
  }

  check_set(awkward(), steps, seed)
  check_map(awkward(), steps, seed)
}
