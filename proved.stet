// The laws that span several calls. Each is a function that makes those calls, with a claim about
// the outcome. This file is only here for its proofs, and the package's users can't import it.
//
// The laws are in laws/, one subject to a file:
// - convergence: the order of deltas, their repeats and merging them first make no difference.
// - add_wins: what a removal takes, and what survives it.
// - catching_up: what summaries, answers and standings do.
// - going_back: what going back to a snapshot does.
// - formats: plain forms, JSON and bytes lose nothing.
// - panics: no call panics or hangs.
// - group: a group of any size, which takes any steps, never reuses a tag or skips a counter.
// - settling: such a group agrees once it has had every delta.
//
// The rest support those. terms has what several of them share, network has the group's lemmas, and
// replica lets a group be of sets or of maps.

part laws/convergence, laws/add_wins, laws/catching_up, laws/going_back, laws/formats, laws/panics
part laws/group, laws/settling
part laws/terms, laws/network, laws/replica

import bytes
import json
import ./index { is_ascending }
import ./path_index { are_in_order }
import ./replicated {
  AddWinsSet, Addition, CounterExhausted, Delta, Entry, MapDelta, NestedMap, OutOfDate, PlainDelta,
  PlainSummary, Run, Span, Standing, Summary, Tag, TagReused,
}
import ./seen { fewest_runs_are_unique }

type Words = AddWinsSet<Text>
type Lists = NestedMap<Text, Text>
