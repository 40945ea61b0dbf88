// What a group comes to, whatever steps it has taken.

part of proved

// A group always meets the conditions of the convergence, batching and add-wins laws.
pub proof fn sets_meet_the_conditions(group: Group<SetReplica>) {
  claim group.meets_the_conditions()
}

pub proof fn maps_meet_the_conditions(group: Group<MapReplica>) {
  claim group.meets_the_conditions()
}

spec fn Group.meets_the_conditions(self) -> Bool {
  are_consistent(@sent) and every a in @members {
    every b in @members { knows_own_tags_in(a.name(), a.state(), b.state()) }
  }
}

// Once two replicas have had every delta, in any order and with any repeats, they agree and their
// gaps have closed. Unlike those of `sets_converge`, they may have made edits and been restored.
pub fn sets_settle(edit group: Group<SetReplica>, a: Int, to_a: [Int], b: Int, to_b: [Int]) {
  require 0 <= a < group.members.size, 0 <= b < group.members.size
  proved require every which in 0..group.sent.size { to_a.has(which) and to_b.has(which) }

  claim succeeds and group.members[a].state().means_the_same_as(group.members[b].state())
  claim is_sum_of(group.members[a].state(), group.sent)
  claim group.members[a].set.bookkeeping().gaps == 0

  group.deliver_all(a, to_a)
  group.deliver_all(b, to_b)
}

pub fn maps_settle(edit group: Group<MapReplica>, a: Int, to_a: [Int], b: Int, to_b: [Int]) {
  require 0 <= a < group.members.size, 0 <= b < group.members.size
  proved require every which in 0..group.sent.size { to_a.has(which) and to_b.has(which) }

  claim succeeds and group.members[a].state().means_the_same_as(group.members[b].state())
  claim is_sum_of(group.members[a].state(), group.sent)
  claim group.members[a].map.bookkeeping().gaps == 0

  group.deliver_all(a, to_a)
  group.deliver_all(b, to_b)
}

// Delivers the deltas at these positions, which include all of them, to one replica.
fn Group.deliver_all(edit self, who: Int, order: [Int]) fails TagReused {
  require 0 <= who < @members.size, every which in order { 0 <= which < @sent.size }
  proved require every which in 0..@sent.size { order.has(which) }

  claim succeeds and identical(@sent, old @sent) and @members.size == old @members.size
  claim every other in 0..@members.size {
    other == who or identical(@members[other], (old @members)[other])
  }

  claim is_sum_of(@members[who].state(), @sent) and @members[who].state().has_no_gaps()

  for at, which in order {
    invariant every done in order[..at] { includes(@members[who].state(), @sent[done]) }

    @deliver(who, which)
  }

  proof all_was_had(@members[who].state(), @sent)
}

proof fn all_was_had<Item: Equal + Copy + Owned>(state: Delta<Item>, sent: [Delta<Item>]) {
  require is_sound(sent), is_drawn_from(state, sent), every delta in sent { includes(state, delta) }

  claim is_sum_of(state, sent) and state.has_no_gaps()
}
