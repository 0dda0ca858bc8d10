// Why values survive a change of rules or a restart, and why a machine has just one setup.
part of setup

proof fn carries_over(before: Setup, after: Setup) {
  require has_wanted_values(after, shown(before))
  claim is_carried_over(before, after)
}

// Each option's rule reads only earlier ones, so if those have kept their values, it does too.
proof fn loses_nothing(before: Setup, after: Setup, count: Size) {
  require is_carried_over(before, after),
    has_options_of(after, before),
    count <= before.rule_set.options.size
  claim every i in 0..count {
    not has_changed(before.rule_set.options[i], before.values, after.values)
  }

  if count > 0 {
    loses_nothing(before, after, count - 1)
    conditions.ignores_the_rest(
      before.rule_set.options[count - 1].visible_when,
      before.values,
      after.values,
    )
  }
}

// A rule that reads the same values gives the same answer.
proof fn stays_shown(before: Setup, after: Setup) {
  require has_options_of(after, before), has_values_of(after, before)
  claim every setting in shown(before) { shown(after).has(setting) }

  prove every option in before.rule_set.options {
    is_visible(option, before.values) == is_visible(option, after.values)
  } by {
    conditions.ignores_the_rest(option.visible_when, before.values, after.values)
  }
}

proof fn comes_back(before: Setup, after: Setup) {
  require identical(after.rule_set, before.rule_set), has_wanted_values(after, shown(before))
  claim is_same(after, before)

  options = before.rule_set.options
  carries_over(before, after)
  loses_nothing(before, after, options.size)
  prove every option in options {
    is_visible(option, before.values) == is_visible(option, after.values)
  } by {
    conditions.ignores_the_rest(option.visible_when, before.values, after.values)
  }

  filter_same(
    options,
    option => is_visible(option, before.values),
    option => is_visible(option, after.values),
  )
}

// ## Machines

// The fleet's values, with the first `count` options given those that they have on a machine.
spec fn first_values(fleet: Setup, own: Map<Text, Value>, count: Size) -> Map<Text, Value> {
  claim has_allowed_values(fleet.rule_set, result)
  claim every i, option in fleet.rule_set.options {
    if i < count <= fleet.rule_set.options.size { is_right_on_machine(option, result, fleet, own) }
  }

  if count == 0 or count > fleet.rule_set.options.size { return fleet.values }

  before = first_values(fleet, own, count - 1)
  option = fleet.rule_set.options[count - 1]
  value = if is_visible(option, before) {
    own_or_followed(option, fleet, own)
  } else {
    option.default
  }

  values = with_value(before, option.name, value)
  prove every i in 0..count {
    is_visible(fleet.rule_set.options[i], values) == is_visible(fleet.rule_set.options[i], before)
  } by {
    conditions.ignores_the_rest(fleet.rule_set.options[i].visible_when, values, before)
  }

  values
}

// A spec function can't edit a Map itself.
fn with_value(values: Map<Text, Value>, name: Str, value: Value) -> Map<Text, Value> {
  var edited = copy values
  if edit edited.get(name) is some(held) { held = value }
  edited
}

// Take some options that read only each other. If each has the same value in `a` and `b` whenever
// it has the same visibility, then they all have the same of both.
pub proof fn agree(
  rule_set: RuleSet,
  a: Map<Text, Value>,
  b: Map<Text, Value>,
  is_taken: fn(Str) -> Bool,
) {
  require are_alike(rule_set, a, b, is_taken)
  claim every option in rule_set.options {
    if is_taken(option.name) {
      a.get(option.name) == b.get(option.name) and is_visible(option, a) == is_visible(option, b)
    }
  }

  first_agree(rule_set, a, b, is_taken, rule_set.options.size)
}

pub spec fn are_alike(
  rule_set: RuleSet,
  a: Map<Text, Value>,
  b: Map<Text, Value>,
  is_taken: fn(Str) -> Bool,
) -> Bool {
  every option in rule_set.options {
    if is_taken(option.name) {
      (every name: Text {
        if reads(option.visible_when, name) { is_taken(name) }
      })
        and if is_visible(option, a) == is_visible(option, b) {
          a.get(option.name) == b.get(option.name)
        }
    }
  }
}

proof fn first_agree(
  rule_set: RuleSet,
  a: Map<Text, Value>,
  b: Map<Text, Value>,
  is_taken: fn(Str) -> Bool,
  count: Size,
) {
  require are_alike(rule_set, a, b, is_taken), count <= rule_set.options.size
  claim every i in 0..count {
    option = rule_set.options[i]
    if is_taken(option.name) {
      a.get(option.name) == b.get(option.name) and is_visible(option, a) == is_visible(option, b)
    }
  }

  if count > 0 {
    first_agree(rule_set, a, b, is_taken, count - 1)
    option = rule_set.options[count - 1]
    if is_taken(option.name) { conditions.ignores_the_rest(option.visible_when, a, b) }
  }
}

pub proof fn has_one_outcome(fleet: Setup, own: Map<Text, Value>, setup: Setup) {
  require identical(setup.rule_set, fleet.rule_set)
  require every option in fleet.rule_set.options {
    is_right_on_machine(option, setup.values, fleet, own)
  }

  claim is_alike(setup, on_machine(fleet, own))

  other = on_machine(fleet, own)
  agree(fleet.rule_set, setup.values, other.values, _ => true)
  filter_same(
    fleet.rule_set.options,
    option => is_visible(option, setup.values),
    option => is_visible(option, other.values),
  )
}

// An option's rule reads only earlier options, so a change to its value can't hide it.
pub proof fn stays_visible(
  rule_set: RuleSet,
  a: Map<Text, Value>,
  b: Map<Text, Value>,
  changed: Str,
) {
  require every option in rule_set.options {
    if option.name != changed and is_visible(option, a) == is_visible(option, b) {
      a.get(option.name) == b.get(option.name)
    }
  }

  claim every option in rule_set.options {
    if option.name == changed { is_visible(option, a) == is_visible(option, b) }
  }

  if rule_set.options.find_where(option => option.name == changed) is some(position) {
    agree(rule_set, a, b, name => is_among(rule_set, position, name))
    conditions.ignores_the_rest(rule_set.options[position].visible_when, a, b)
  }
}

spec fn is_among(rule_set: RuleSet, count: Int, name: Str) -> Bool {
  any i, option in rule_set.options { i < count and option.name == name }
}
