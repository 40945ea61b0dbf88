// Deltas and summaries mean the same after a trip through their plain forms, JSON or bytes.

part of proved

// A delta means the same after a trip through its plain form.
pub fn plain_form_reads_back(delta: MapDelta<Text, Text>) -> MapDelta<Text, Text> {
  claim succeeds and result.means_the_same_as(delta)

  Delta.from_plain(delta.to_plain())
}

// JSON and bytes both read back exactly the plain form that was written.
pub proof fn formats_carry_a_plain_form(
  of_set: PlainDelta<Text>,
  of_map: PlainDelta<Entry<Text, Text>>,
) {
  claim json.try_decode<PlainDelta<Text>>(json.encode(of_set)) == of_set
  claim bytes.try_decode<PlainDelta<Text>>(bytes.encode(of_set)) == of_set
  claim json.try_decode<PlainDelta<Entry<Text, Text>>>(json.encode(of_map)) == of_map
  claim bytes.try_decode<PlainDelta<Entry<Text, Text>>>(bytes.encode(of_map)) == of_map
}

// So does the strict reader, which README.md asks for.
pub fn strict_json_carries_a_plain_form(
  of_set: PlainDelta<Text>,
  of_map: PlainDelta<Entry<Text, Text>>,
) -> Bool {
  claim succeeds and result

  json.decode_strict<PlainDelta<Text>>(json.encode(of_set)) == of_set
    and json.decode_strict<PlainDelta<Entry<Text, Text>>>(json.encode(of_map)) == of_map
}

// A plain form shows only which tags are seen and which are live, and nothing of how that came
// about. So it keeps nothing for a removed item, and replicas that agree have the same snapshot.
pub fn plain_form_has_no_history(one: MapDelta<Text, Text>, other: MapDelta<Text, Text>) -> Bool {
  proved require one.means_the_same_as(other)

  claim result

  first = one.to_plain()
  second = other.to_plain()
  proof fewest_runs_are_unique(first.seen, second.seen)
  proof same_members_sorted(first.added, second.added, (a, b) => a.tag < b.tag)
  first == second
}

// A summary means the same after a trip through its plain form.
pub fn plain_summary_reads_back(state: Delta<Text>) -> Summary {
  claim state.is_summarized_by(result)

  Summary.from_plain(state.summary().to_plain())
}

pub proof fn formats_carry_a_plain_summary(plain: PlainSummary) {
  claim json.try_decode<PlainSummary>(json.encode(plain)) == plain
  claim bytes.try_decode<PlainSummary>(bytes.encode(plain)) == plain
}
