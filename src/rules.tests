fn flag(name: Name) -> Option { Option { name, kind: :flag, default: :flag(false) } }

test "two options can't share a name" {
  expect RuleSet.new([flag("a"), flag("b"), flag("a")]) fails :duplicate("a")
}

test "a default has to be a value that its option allows" {
  kind = each(Kind.flag, Kind.number(6, 9), Kind.number(9, 0), Kind.choice([]))
  expect RuleSet.new([Option { name: "a", kind, default: :number(5) }]) fails :invalid_default("a")
}

test "a rule set has from none to max_options options" {
  options = List.filled_by(max_options + 1, i => flag("o{i}"))
  expect RuleSet.new([]).options.is_empty()
  expect RuleSet.new(options[1..]).options.size == max_options
  expect RuleSet.new(options) fails :too_many_options
}
