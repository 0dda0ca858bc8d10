const sample: Map<Text, Value> = Map.of_pairs([("chip", :flag(true)), ("delay", :number(10))])
const yes: Condition = :equals("chip", :flag(true))
const no: Condition = :equals("chip", :flag(false))

test "a bound includes itself" {
  expect Condition.at_least("delay", each(9, 10)).is_met(sample)
  expect Condition.at_most("delay", each(10, 11)).is_met(sample)
  expect not Condition.at_least("delay", 11).is_met(sample)
  expect not Condition.at_most("delay", 9).is_met(sample)
}

test "conditions combine, even when there are none" {
  (parts, is_all, is_any) = each<(List<Condition>, Bool, Bool)>(
    ([], true, false),
    ([yes, yes], true, true),
    ([no, yes], false, true),
    ([yes, no], false, true),
    ([no, no], false, false),
  )
  expect Condition.all_of(parts).is_met(sample) == is_all
  expect Condition.any_of(parts).is_met(sample) == is_any
  expect Condition.none_of(parts).is_met(sample) == not is_any
}

test "the comparisons and the depth count every level" {
  condition = Condition.any_of([yes, :none_of([:at_most("delay", 3)]), :all_of([])])
  expect condition.depth() == 3
  expect condition.comparisons()
    == [Setting { name: "chip", value: :flag(true) }, Setting { name: "delay", value: :number(3) }]
}
