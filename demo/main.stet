// Two phones share a shopping list, and both edit it while they're offline.
import json
import replicated { MapDelta, NestedMap }

// The list is keyed by shop and then by aisle. The outbox stands in for a network.
type Phone { list: NestedMap<Text, Text>, outbox: List<Text> = [] }

// A real app saves the list's snapshot before it sends, so that a crash can't set its counter back.
fn Phone.send(edit self, delta: MapDelta<Text, Text>) { @outbox.push(json.encode(delta)) }

// This network delivers the newest message first, and each of them twice.
fn deliver(edit sender: Phone, edit receiver: Phone) {
  while sender.outbox.pop() is some(message) {
    for _ in 0..2 {
      // A plain `json.decode` would drop any field of a key or an element that this app lacks.
      receiver.list.apply(json.decode_strict<MapDelta<Text, Text>>(message))
    }
  }
}

fn show(title: Str, ann: Phone, bo: Phone) {
  Console.print(title)
  Console.print("  Ann: {summary(ann.list)}")
  Console.print("  Bo:  {summary(bo.list)}")
}

fn summary(list: NestedMap<Text, Text>) -> Text {
  list.entries([]).map(entry => "{entry.element} ({entry.path.join("/")})").join(", ")
}

fn main() {
  var ann = Phone { list: NestedMap.new("ann-phone") }
  var bo = Phone { list: NestedMap.new("bo-phone") }

  ann.send(ann.list.add(["grocer", "dairy"], "milk"))
  ann.send(ann.list.add(["grocer", "fruit"], "pears"))
  ann.send(ann.list.add(["baker"], "rye"))
  deliver(edit ann, edit bo)
  show("At home", ann, bo)

  ann.send(ann.list.remove_key(["grocer"]))
  bo.send(bo.list.add(["grocer", "dairy"], "butter"))
  show("Offline, Ann crosses off the grocer while Bo adds butter", ann, bo)

  deliver(edit ann, edit bo)
  deliver(edit bo, edit ann)
  show("Back online, the butter survives", ann, bo)
}
