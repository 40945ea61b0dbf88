// A slow model of a replica, which keeps every tombstone and shares no code with the package. Its
// keys and elements are Ints, and a set is the top of a map.

import replicated { Bookkeeping, Entry, Standing }

// An addition is named by its replica, and by one more than that replica's counter.
pub type Id = (Int, Int)

// All that a replica, or a message, has heard of. It only grows.
pub data History { added: Map<Id, Entry<Int, Int>> = Map(), tombstones: Set<Id> = Set() }

pub fn History.learn(edit self, other: History) {
  for id, entry in other.added { @added[id] = entry }
  @tombstones.add_all(other.tombstones)
}

pub fn History.live(self) -> Map<Id, Entry<Int, Int>> {
  @added.filter((id, _) => not @tombstones.has(id))
}

pub fn History.contents(self) -> List<Entry<Int, Int>> {
  var entries = @live().values().sorted_by(entry => (entry.path, entry.element))
  entries.dedup()
  entries
}

// Returns the highest of a replica's additions that has been heard of, or 0.
pub fn History.counter(self, who: Int) -> Int {
  (@added.keys() + @tombstones.keys()).filter(id => id.0 == who).map(id => id.1).max() else 0
}

pub type Edit =
  | add(Entry<Int, Int>)
  | put(Entry<Int, Int>)
  | remove(Entry<Int, Int>)
  | remove_key(List<Int>)

// Makes an edit, and returns its message.
pub fn History.make(edit self, who: Int, change: Edit) -> History {
  match change {
    :add(entry) => @change(who, e => e == entry, entry)
    :put(entry) => @change(who, e => is_under(e, entry.path), entry)
    :remove(entry) => @change(who, e => e == entry, none)
    :remove_key(path) => @change(who, e => is_under(e, path), none)
  }
}

fn History.change(
  edit self,
  who: Int,
  removes: fn(Entry<Int, Int>) -> Bool,
  adds: Entry<Int, Int>?,
) -> History {
  var message = History {}
  for id, entry in @live() {
    if removes(entry) { _ = message.tombstones.add(id) }
  }

  if adds is some(entry) { message.added[(who, @counter(who) + 1)] = entry }

  @learn(message)
  message
}

// Goes back to a save as a user would by hand, one edit at a time, and returns them as one message.
// What's missing is added in the order of the save's tags, which go by the replicas' names.
pub fn History.go_back_to(edit self, save: History, who: Int, replicas: [Text]) -> History {
  wanted = save.contents()
  var message = @change(who, entry => not wanted.has(entry), none)
  for saved in save.live().entry_list().sorted_by(saved => (replicas[saved.key.0], saved.key.1)) {
    if not @live().values().has(saved.value) {
      message.learn(@change(who, _ => false, saved.value))
    }
  }

  expect @contents() == wanted
  message
}

pub fn History.bookkeeping(self) -> Bookkeeping {
  known = Set.of(@added.keys()).union(@tombstones)
  Bookkeeping {
    live_tags: @live().size,
    replicas: Set.of(known.map(id => id.0)).size,
    gaps: known.count(id => id.1 > 1 and not known.has((id.0, id.1 - 1))),
  }
}

// Returns what an asker lacks.
pub fn History.answer(self, asker: History) -> History {
  History {
    added: @live().filter((id, _) => not asker.added.has(id) and not asker.tombstones.has(id)),
    tombstones: @tombstones.difference(asker.tombstones),
  }
}

pub fn History.standing(self, other: History) -> Standing {
  lacks_nothing = other.answer(self) == History {}
  if @answer(other) == (History {}) {
    return if lacks_nothing { :same } else { :behind }
  }

  if lacks_nothing { :ahead } else { :apart }
}

pub fn is_under(entry: Entry<Int, Int>, path: [Int]) -> Bool {
  entry.path.size >= path.size and entry.path[..path.size] == path
}
