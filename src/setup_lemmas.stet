// Why values survive a change of rules or a restart.
part of setup

proof fn carries_over(before: Setup, after: Setup) {
  require has_wanted_values(after, shown(before))
  claim is_carried_over(before, after)
}

// Each option's rule reads only earlier ones, so if those have kept their values, it does too.
proof fn loses_nothing(before: Setup, after: Setup, count: Size) {
  require is_carried_over(before, after),
    has_options_of(after, before),
    count <= before.rule_set.options.size
  claim every i in 0..count {
    not has_changed(before.rule_set.options[i], before.values, after.values)
  }

  if count > 0 {
    loses_nothing(before, after, count - 1)
    conditions.ignores_the_rest(
      before.rule_set.options[count - 1].visible_when,
      before.values,
      after.values,
    )
  }
}

// A rule that reads the same values gives the same answer.
proof fn stays_shown(before: Setup, after: Setup) {
  require has_options_of(after, before), has_values_of(after, before)
  claim every setting in shown(before) { shown(after).has(setting) }

  prove every option in before.rule_set.options {
    is_visible(option, before.values) == is_visible(option, after.values)
  } by {
    conditions.ignores_the_rest(option.visible_when, before.values, after.values)
  }
}

proof fn comes_back(before: Setup, after: Setup) {
  require identical(after.rule_set, before.rule_set), has_wanted_values(after, shown(before))
  claim is_same(after, before)

  options = before.rule_set.options
  carries_over(before, after)
  loses_nothing(before, after, options.size)
  prove every option in options {
    is_visible(option, before.values) == is_visible(option, after.values)
  } by {
    conditions.ignores_the_rest(option.visible_when, before.values, after.values)
  }

  filter_same(
    options,
    option => is_visible(option, before.values),
    option => is_visible(option, after.values),
  )
}
