// Any number of replicas with different identities, which take any steps in any order. A Group's
// claims hold when it's new and after each step, and they give the other laws what those assume.

part of proved

// Any delta in `sent` may be delivered to anyone, at any time and any number of times, or never.
pub type Group<R: Replica> { members: List<R>, sent: List<Delta<R.Item>> }
  claim is_sound(@sent)
  claim every member in @members { is_in_step(member.name(), member.state(), @sent) }
  claim every a in 0..@members.size {
    every b in 0..@members.size { a == b or @members[a].name() != @members[b].name() }
  }
  claim every tag: Tag {
    if was_sent(tag, @sent) { @has_member(tag.replica) }
  }

spec fn Group.has_member(self, name: Str) -> Bool {
  any at in 0..@members.size { @members[at].name() == name }
}

// Each Int is a position in `members` or in `sent`. A save is any delta, such as a snapshot, or an
// old snapshot that's merged with a log of later deltas.
pub type Step<Edit> =
  | join(Text)
  | join_from(Text, Int)
  | restart(Int, Int)
  | make(Int, Change<Edit>)
  | deliver(Int, Int)
  | send_snapshot(Int)
  | send_answer(Int, Summary)
  | send_relays_answer(Int, Summary)
  | send_merged(Int, Int)
  | send_through_plain_form(Int)

// Going back to a save is an edit too, but one that may add many tags.
pub type Change<Edit> = ordinary(Edit) | go_back(Int)

// What README.md's "What you bring" asks of identities and saves. An identity is new, and a replica
// only keeps its identity across a restart if the save has all of its own tags.
//
// The rest of that list is assumed too, since no Step can break it. A Group is of one set or map,
// all of its members have the same types, and no save or message is ever damaged or forged.
spec fn Group.allows(self, step: Step<R.Edit>) -> Bool {
  match step {
    :join(name) | :join_from(name, _) => not @has_member(name)
    :restart(who, save) => 0 <= who < @members.size
      and 0 <= save < @sent.size
      and knows_own_tags_in(@members[who].name(), @sent[save], @members[who].state())
    else => true
  }
}

pub fn new_groups() -> (Group<SetReplica>, Group<MapReplica>) {
  (Group { members: [], sent: [] }, Group { members: [], sent: [] })
}

pub fn sets_never_reuse_a_tag(edit group: Group<SetReplica>, step: Step<SetEdit>) {
  proved require group.allows(step)

  claim never fails TagReused
  claim never fails OutOfDate

  group.perform(step)
}

pub fn maps_never_reuse_a_tag(edit group: Group<MapReplica>, step: Step<MapEdit>) {
  proved require group.allows(step)

  claim never fails TagReused
  claim never fails OutOfDate

  group.perform(step)
}

fn Group.perform(edit self, step: Step<R.Edit>) {
  proved require @allows(step)

  match step {
    :join(name) => @join(name)
    :join_from(name, save) => @join_from(name, save)
    :restart(who, save) => @restart(who, save)
    :make(who, change) => @make(who, change)
    :deliver(who, which) => @deliver(who, which)
    :send_snapshot(who) => @send_snapshot(who)
    :send_answer(who, asker) => @send_answer(who, asker)
    :send_relays_answer(which, asker) => @send_relays_answer(which, asker)
    :send_merged(first, second) => @send_merged(first, second)
    :send_through_plain_form(which) => @send_through_plain_form(which)
  }
}

fn Group.join(edit self, name: Str) {
  proved require not @has_member(name)

  member = R.start(name)
  @members.push(member)
}

fn Group.join_from(edit self, name: Str, save: Int) {
  require 0 <= save < @sent.size
  proved require not @has_member(name)

  member = R.restore(name, @sent[save])
  @members.push(member)
}

fn Group.restart(edit self, who: Int, save: Int) {
  require 0 <= who < @members.size, 0 <= save < @sent.size
  proved require knows_own_tags_in(@members[who].name(), @sent[save], @members[who].state())

  @members[who].restart(@sent[save])
  proof restored_is_in_step(@members[who].name(), @members[who].state(), @sent[save], @sent)
}

fn Group.make(edit self, who: Int, change: Change<R.Edit>) fails OutOfDate | CounterExhausted {
  require 0 <= who < @members.size
  require if change is :go_back(save) { 0 <= save < @sent.size } else { true }

  claim never fails OutOfDate {}

  // No addition ever gets a tag that has been used, even one that brings an element back.
  claim if succeeds {
    @sent.size == old @sent.size + 1 and every tag: Tag {
      if @sent[@sent.size - 1].item_at(tag) is not none { not was_sent(tag, old @sent) }
    }
  }

  spec name = @members[who].name()
  spec before = @members[who].state()
  delta = match change {
    :ordinary(own_edit) => @members[who].make(own_edit)
    :go_back(save) => {
      // A save has none of the replica's own tags that it doesn't know, so it's never out of date.
      prove knows_own_tags_in(name, before, @sent[save])
      @members[who].go_back_to(@sent[save])
    }
  }

  proof edit_is_sound(name, before, delta, @members[who].state(), @sent)
  prove every at in 0..@members.size {
    is_in_step(@members[at].name(), @members[at].state(), @sent + [delta])
  } by {
    if at != who {
      more_was_sent(@members[at].name(), @members[at].state(), delta, @sent)
    }
  }

  @sent.push(delta)
}

fn Group.deliver(edit self, who: Int, which: Int) fails TagReused {
  require 0 <= who < @members.size, 0 <= which < @sent.size

  claim succeeds

  spec before = @members[who].state()

  // This is why a delivery never fails with TagReused.
  proof nothing_conflicts(before, @sent[which], @sent)
  @members[who].apply(@sent[which])
  proof merge_is_drawn(@members[who].state(), before, @sent[which], @sent)
}

fn Group.send_snapshot(edit self, who: Int) {
  require 0 <= who < @members.size

  @relay(@members[who].snapshot())
}

fn Group.send_answer(edit self, who: Int, asker: Summary) {
  require 0 <= who < @members.size

  @relay(@members[who].answer(asker))
}

fn Group.send_relays_answer(edit self, which: Int, asker: Summary) {
  require 0 <= which < @sent.size

  @relay(@sent[which].answer(asker))
}

fn Group.send_merged(edit self, first: Int, second: Int) fails TagReused {
  require 0 <= first < @sent.size, 0 <= second < @sent.size

  claim succeeds

  var both = copy @sent[first]
  both.merge(@sent[second])
  @relay(both)
}

fn Group.send_through_plain_form(edit self, which: Int) fails TagReused {
  require 0 <= which < @sent.size

  claim succeeds

  read_back = Delta.from_plain(@sent[which].to_plain())
  @relay(read_back)
}

fn Group.relay(edit self, delta: Delta<R.Item>) {
  proved require is_drawn_from(delta, @sent)

  // A relayed delta has no new tag, so every replica still knows all of its own.
  prove every member in @members { is_in_step(member.name(), member.state(), @sent + [delta]) } by {
    // It's the same reason as for those who didn't make an edit.
    more_was_sent(member.name(), member.state(), delta, @sent)
  }

  @sent.push(delta)
}
