// Lets one proof about groups cover both sets and maps. Each member just makes the real call.

part of proved

pub trait Replica: Owned {
  type Item: Equal + Copy + Owned
  type Edit

  spec name(self) -> Text
  spec state(self) -> Delta<Self.Item>

  start(name: Str) -> Self
  restore(name: Str, snapshot: Delta<Self.Item>) -> Self
  restart(edit self, snapshot: Delta<Self.Item>)
  snapshot(self) -> Delta<Self.Item>
  answer(self, asker: Summary) -> Delta<Self.Item>
  make(edit self, change: Self.Edit) -> Delta<Self.Item> fails CounterExhausted

  go_back_to(edit self, snapshot: Delta<Self.Item>) -> Delta<Self.Item>
    fails OutOfDate | CounterExhausted

  apply(edit self, delta: Delta<Self.Item>) fails TagReused
}

pub type SetEdit = add(Text) | remove(Text) | clear

fn edit_set(edit set: Words, change: SetEdit) -> Delta<Text> {
  match change {
    :add(element) => set.add(element)
    :remove(element) => set.remove(element)
    :clear => set.clear()
  }
}

pub type SetReplica { set: Words }

pub SetReplica is Replica {
  spec fn name(self) -> Text { @set.replica }
  spec fn state(self) -> Delta<Text> { @set.snapshot() }

  fn start(name: Str) -> SetReplica { SetReplica { set: Words.new(name) } }

  fn restore(name: Str, snapshot: Delta<Text>) -> SetReplica {
    SetReplica { set: Words.restore(name, snapshot) }
  }

  fn restart(edit self, snapshot: Delta<Text>) { @set = Words.restore(@set.replica, snapshot) }
  fn snapshot(self) -> Delta<Text> { @set.snapshot() }
  fn answer(self, asker: Summary) -> Delta<Text> { @set.answer(asker) }

  fn make(edit self, change: SetEdit) -> Delta<Text> fails CounterExhausted {
    edit_set(edit @set, change)
  }

  fn go_back_to(edit self, snapshot: Delta<Text>) -> Delta<Text>
      fails OutOfDate | CounterExhausted {
    @set.go_back_to(snapshot)
  }

  fn apply(edit self, delta: Delta<Text>) fails TagReused { @set.apply(delta) }
}

pub type MapEdit =
  | add(List<Text>, Text)
  | put(List<Text>, Text)
  | remove(List<Text>, Text)
  | remove_key(List<Text>)

fn edit_map(edit map: Lists, change: MapEdit) -> MapDelta<Text, Text> {
  match change {
    :add(path, element) => map.add(path, element)
    :put(path, element) => map.put(path, element)
    :remove(path, element) => map.remove(path, element)
    :remove_key(path) => map.remove_key(path)
  }
}

pub type MapReplica { map: Lists }

pub MapReplica is Replica {
  spec fn name(self) -> Text { @map.replica }
  spec fn state(self) -> MapDelta<Text, Text> { @map.snapshot() }

  fn start(name: Str) -> MapReplica { MapReplica { map: Lists.new(name) } }

  fn restore(name: Str, snapshot: MapDelta<Text, Text>) -> MapReplica {
    MapReplica { map: Lists.restore(name, snapshot) }
  }

  fn restart(edit self, snapshot: MapDelta<Text, Text>) {
    @map = Lists.restore(@map.replica, snapshot)
  }

  fn snapshot(self) -> MapDelta<Text, Text> { @map.snapshot() }
  fn answer(self, asker: Summary) -> MapDelta<Text, Text> { @map.answer(asker) }

  fn make(edit self, change: MapEdit) -> MapDelta<Text, Text> fails CounterExhausted {
    edit_map(edit @map, change)
  }

  fn go_back_to(edit self, snapshot: MapDelta<Text, Text>) -> MapDelta<Text, Text>
      fails OutOfDate | CounterExhausted {
    @map.go_back_to(snapshot)
  }

  fn apply(edit self, delta: MapDelta<Text, Text>) fails TagReused { @map.apply(delta) }
}
