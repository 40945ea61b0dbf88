// What several tests share. It isn't a .tests file, since test/small_calls.stet uses it too.

import replicated { Delta, PlainDelta, Run }

// The JSON of a delta that changes nothing.
pub const nothing = `{"added":[],"seen":[]}`

pub fn merged<Item: Equal + Copy + Owned>(deltas: [Delta<Item>]) -> Delta<Item> {
  var all = Delta<Item>.new()
  for delta in deltas { all.merge(delta) }
  all
}

// Returns a delta that has seen these counters of a replica's, and has nothing live.
pub fn removal_of<Item: Equal + Copy + Owned>(replica: Str, first: Int, last: Int) -> Delta<Item> {
  Delta.from_plain(PlainDelta<Item> { added: [], seen: [Run { replica, first, last }] })
}
