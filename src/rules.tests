import random
import ./model
import ./random_rules { random_condition, random_rules }

// Returns a flag that's visible when the flags in `needs` are all on.
fn flag(name: Name, needs: [Str] = []) -> Option {
  visible_when = Condition.all_of(needs.map(other => Condition.equals(other, :flag(true))))
  Option { name, kind: :flag, default: :flag(false), visible_when }
}

fn loaded_order(options: [Option]) -> Text {
  RuleSet.new(options).options.map(option => Text(option.name)).join(" ")
}

test "two options can't share a name" {
  expect RuleSet.new([flag("a"), flag("b"), flag("a")]) fails :duplicate("a")
}

test "a default has to be a value that its option allows" {
  kind = each(Kind.flag, Kind.number(6, 9), Kind.number(9, 0), Kind.choice([]))
  expect RuleSet.new([Option { name: "a", kind, default: :number(5) }]) fails :invalid_default("a")
}

test "a rule set has from none to max_options options" {
  options = List.filled_by(max_options + 1, i => flag("o{i}"))
  expect RuleSet.new([]).options.is_empty()
  expect RuleSet.new(options[1..]).options.size == max_options
  expect RuleSet.new(options) fails :too_many_options
}

test "options keep their order, except that each follows those that it reads" {
  expect loaded_order([flag("c"), flag("a"), flag("b", ["c"])]) == "c a b"
  expect loaded_order([flag("a"), flag("b", ["d"]), flag("c"), flag("d", ["a"])]) == "a d b c"
}

test "a cycle is rejected, with just the options that are on it" {
  expect RuleSet.new([flag("a", ["a"])]) fails :cycle(["a"])
  options = [flag("x", ["a"]), flag("a", ["b"]), flag("b", ["y", "c"]), flag("c", ["a"]), flag("y")]
  expect RuleSet.new(options) fails :cycle(["a", "b", "c"])
}

test "of all the ways that three options can read each other, just those with a cycle are rejected" {
  edges = each(0..512)
  names: List<Name> = ["a", "b", "c"]
  reads = List.filled_by(3, i => List.filled_by(3, j => ((edges >> (3 * i + j)) & 1) == 1))
  var has_cycle = false
  for i in 0..3 {
    for j in 0..3 {
      for k in 0..3 {
        if reads[i][j] and (reads[j][i] or (reads[j][k] and reads[k][i])) { has_cycle = true }
      }
    }
  }

  var options = List<Option>()
  for i, name in names {
    var needs = List<Str>()
    for j, other in names {
      if reads[i][j] { needs.push(other) }
    }

    options.push(flag(name, needs))
  }

  if has_cycle {
    expect RuleSet.new(options) fails :cycle(_)
  } else {
    expect RuleSet.new(options).options.size == 3
  }
}

// Whether following rules from `name` reaches `goal` within this many steps.
fn leads_to(options: [Option], name: Str, goal: Str, steps: Int) -> Bool {
  option = options.first_where(each => each.name == name) else panic("no such option")
  others = model.names_in(option.visible_when)
  steps > 0 and others.any(other => other == goal or leads_to(options, other, goal, steps - 1))
}

test "a random rule that may read any option is rejected just if it makes a cycle" (seed: u64) {
  var rng = random.new(seed)
  for _ in 0..10 {
    var options = random_rules(edit rng)
    at = rng.below(options.size)
    options[at].visible_when = random_condition(edit rng, options, 2)
    name = options[at].name
    if leads_to(options, name, name, options.size) {
      expect RuleSet.new(options) fails :cycle(names) and names.any(each => each == name)
    } else {
      rule_set = RuleSet.new(options)
      expect RuleSet.from_stand_in(rule_set.stand_in()) == rule_set
    }
  }
}

test "a rule can only compare an option that's defined, and with a value that it allows" {
  expect RuleSet.new([flag("a", ["b"])]) fails :unknown_option("a", "b")

  delay = Option { name: "delay", kind: :number(0, 60), default: :number(5) }
  visible_when = each(Condition.equals("delay", :flag(true)), Condition.at_least("delay", 61))
  expect RuleSet.new([delay, Option { ..flag("a"), visible_when }]) fails :invalid_comparison(
    "a",
    "delay",
  )
}

test "a saved rule set reads back, whatever its numbers" (low: Int, high: Int) {
  number = Option {
    name: "n",
    kind: :number(min(low, high), max(low, high)),
    default: :number(low),
  }

  rule_set = RuleSet.new([Option { ..flag("a"), visible_when: :at_most("n", high) }, number])
  expect RuleSet.from_stand_in(rule_set.stand_in()) == rule_set
}

test "a rule may be nested max_condition_depth deep" {
  var deep = flag("a")
  for _ in 1..max_condition_depth { deep.visible_when = :all_of([deep.visible_when]) }
  expect RuleSet.new([deep]).options == [deep]

  deep.visible_when = :all_of([deep.visible_when])
  expect RuleSet.new([deep]) fails :too_deep("a")
}

test "around an option are those that it can hide, and all that they depend on" {
  rule_set = RuleSet([
    flag("a"),
    flag("b", ["a"]),
    flag("other"),
    flag("sibling", ["a"]),
    flag("c", ["b"]),
    flag("d", ["c", "other"]),
  ])
  expect rule_set.around("b").options.map(option => Text(option.name)).join(" ") == "a b other c d"
  expect rule_set.around(each("d", "unknown")).options.is_empty()
}
