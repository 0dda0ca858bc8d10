// Why a machine ends up as it should after a change of its own, a fleet write or new rules.
part of machine

// An option's rule reads only earlier options, so a change to its own value can't hide it.
proof fn changes(
  fleet: Setup,
  old_own: Map<Text, Value>,
  edited: Map<Text, Value>,
  change: Change,
) {
  require every name: Text {
    name == as_write(change, fleet).name or edited.get(name) == old_own.get(name)
  }

  claim every option in fleet.rule_set.options {
    if option.name == as_write(change, fleet).name {
      is_visible(option, on_machine(fleet, edited).values)
        == is_visible(option, on_machine(fleet, old_own).values)
    }
  }

  setup.stays_visible(
    fleet.rule_set,
    on_machine(fleet, old_own).values,
    on_machine(fleet, edited).values,
    as_write(change, fleet).name,
  )
}

// Any right outcome of a copy shows what both machines' own values would show together.
proof fn has_one_copy(
  fleet: Setup,
  own: Map<Text, Value>,
  copied: Map<Text, Value>,
  both: Map<Text, Value>,
) {
  require is_merged(both, own, copied)
  claim every outcome: Map<Text, Value> {
    if is_copied(fleet, own, copied, outcome) {
      is_alike(on_machine(fleet, outcome), on_machine(fleet, both))
    }
  } by {
    setup.has_one_outcome(fleet, both, on_machine(fleet, outcome))
  }
}

pub proof fn shows_copy(
  fleet: Setup,
  old_own: Map<Text, Value>,
  copied: Map<Text, Value>,
  own: Map<Text, Value>,
) {
  require is_sound(fleet, old_own), is_sound(fleet, copied), is_copied(fleet, old_own, copied, own)
  claim every name, value in copied {
    shown_on(fleet, own).has(MachineSetting { setting: Setting { name, value }, is_own: true })
  }

  claim every name: Text {
    if not copied.has(name)
        and is_shown(on_machine(fleet, old_own), name)
        and is_shown(on_machine(fleet, own), name) {
      on_machine(fleet, own).values.get(name) == on_machine(fleet, old_own).values.get(name)
        and own.has(name) == old_own.has(name)
    }
  }

  now = on_machine(fleet, own)
  prove every option in fleet.rule_set.options {
    if copied.get(option.name) is some(value) {
      shown(now).has(Setting { name: option.name, value }) and own.has(option.name)
    }
  }

  prove every name, value in copied { shown(now).has(Setting { name, value }) and own.has(name) }
}

// ## Following a write on only some options

// Whether `part` has some of the options of `whole`, with the same values.
pub spec fn is_part(part: Setup, whole: Setup) -> Bool {
  setup.has_options_of(whole, part) and setup.has_values_of(whole, part)
}

// A part reads only its own options, so on a machine it has the values that the whole does.
pub proof fn part_agrees(part: Setup, whole: Setup, own: Map<Text, Value>) {
  require is_part(part, whole)
  claim every option in part.rule_set.options {
    on_machine(part, own).values.get(option.name) == on_machine(whole, own).values.get(option.name)
      and is_visible(option, on_machine(part, own).values)
        == is_visible(option, on_machine(whole, own).values)
  }

  setup.agree(part.rule_set, on_machine(part, own).values, on_machine(whole, own).values, _ => true)
}

// What a write does to the fleet, as far as a machine needs to know.
pub spec fn is_after_write(before: Setup, after: Setup, written: Str) -> Bool {
  identical(before.rule_set, after.rule_set) and every option in after.rule_set.options {
    if option.name != written and is_visible(option, after.values) {
      after.values.get(option.name) == before.values.get(option.name)
    }
  }
}

spec fn is_unaffected(name: Str, written: Str, dependents: Set<Text>) -> Bool {
  name != written and not dependents.has(name)
}

// A machine that has followed a write on the options around it has followed it on them all.
pub proof fn follows_everywhere(
  before: Setup,
  after: Setup,
  part_before: Setup,
  part_after: Setup,
  written: Str,
  old_own: Map<Text, Value>,
  own: Map<Text, Value>,
) {
  require is_after_write(before, after, written), is_sound(before, old_own)
  require is_part(part_before, before),
    is_part(part_after, after),
    identical(part_before.rule_set, part_after.rule_set)
  require rules.is_around(part_after.rule_set, after.rule_set, written)
  require follows_write(part_before, part_after, written, old_own, own),
    has_same_others(part_after, old_own, own)
  claim follows_write(before, after, written, old_own, own) and is_sound(after, own)

  was = on_machine(before, old_own)
  now = on_machine(after, own)
  part_agrees(part_before, before, old_own)
  part_agrees(part_after, after, own)
  prove every option in part_after.rule_set.options {
    is_own = is_visible(option, now.values)
      and (old_own.has(option.name) or is_kept_from_write(option, was, after, written))
    own.get(option.name) == if is_own { was.values.get(option.name) } else { none }
  }

  prove every dependents: Set<Text> {
    if rules.has_dependents(after.rule_set, written, dependents)
        and every option in after.rule_set.options {
          if dependents.has(option.name) { has_option(part_after, option.name) }
        } {
      every option in after.rule_set.options {
        if not has_option(part_after, option.name) {
          is_visible(option, was.values) == is_visible(option, now.values)
            and (option.name == written
              or before.values.get(option.name) == after.values.get(option.name))
        }
      }
    }
  } by {
    setup.agree(
      after.rule_set,
      before.values,
      after.values,
      name => is_unaffected(name, written, dependents),
    )
    prove every option in after.rule_set.options {
      if is_unaffected(option.name, written, dependents)
          and is_visible(option, was.values)
          and is_visible(option, now.values) {
        was.values.get(option.name) == now.values.get(option.name)
      }
    }

    setup.agree(
      after.rule_set,
      was.values,
      now.values,
      name => is_unaffected(name, written, dependents),
    )
    prove every option in after.rule_set.options {
      if option.name == written {
        is_visible(option, was.values) == is_visible(option, now.values)
      }
    } by {
      conditions.ignores_the_rest(option.visible_when, was.values, now.values)
    }
  }

  prove follows_write(before, after, written, old_own, own)
}

// ## What following the fleet keeps

pub proof fn keeps_unless_hidden(
  before: Setup,
  after: Setup,
  written: Setting,
  old_own: Map<Text, Value>,
  own: Map<Text, Value>,
) {
  require is_after_write(before, after, written.name),
    after.values.get(written.name) == written.value
  require is_sound(before, old_own), follows_write(before, after, written.name, old_own, own)
  claim keeps_other_values(on_machine(before, old_own), on_machine(after, own), written.name)
  claim every name, value in old_own {
    own.get(name) == if is_shown(on_machine(after, own), name) { value } else { none }
  }

  claim if is_shown(on_machine(before, old_own), written.name) {
    is_shown(on_machine(after, own), written.name)
      and on_machine(after, own).values.get(written.name)
        == (old_own.get(written.name) else written.value)
  }

  was = on_machine(before, old_own)
  now = on_machine(after, own)
  setup.stays_visible(was.rule_set, was.values, now.values, written.name)
  prove every option in was.rule_set.options {
    if old_own.get(option.name) is some(value) {
      own.get(option.name) == if is_visible(option, now.values) { value } else { none }
    }
  }

  prove if is_shown(was, written.name) { is_shown(now, written.name) }
}

pub proof fn keeps_or_lists(
  before: Setup,
  after: Setup,
  old_own: Map<Text, Value>,
  own: Map<Text, Value>,
) {
  require is_sound(before, old_own), follows_rules(before, after, old_own, own)
  claim every setting in shown(on_machine(before, old_own)) {
    dropped_settings(before, after, old_own, on_machine(after, own)).has(setting)
      or (shown(before).has(setting) and not shown(after).has(setting))
      or shown(on_machine(after, own)).has(setting)
  }

  claim every name, value in old_own {
    dropped_settings(before, after, old_own, on_machine(after, own)).has(Setting { name, value })
      or own.get(name) == value
  }

  was = on_machine(before, old_own)
  now = on_machine(after, own)
  prove dropped_settings(before, after, old_own, now)
      == shown(was).filter(setting => is_listed(setting, before, after, old_own, now)) by {
    unfold dropped_settings(before, after, old_own, now)
  }

  prove every option in before.rule_set.options {
    if old_own.get(option.name) is some(value) {
      shown(was).has(Setting { name: option.name, value })
        and is_shown(was, option.name)
        and was.values.get(option.name) == value
    }
  }

  prove every name, value in old_own {
    shown(was).has(Setting { name, value })
      and is_shown(was, name)
      and was.values.get(name) == value
  }

  prove every option in after.rule_set.options {
    if old_own.get(option.name) is some(value)
        and is_visible(option, now.values)
        and now.values.get(option.name) == value {
      own.get(option.name) == value
    }
  }

  prove every name, value in old_own {
    if shown(now).has(Setting { name, value }) { own.get(name) == value }
  }
}

// ## Machines with no own values

pub proof fn follows_write_unaided(before: Setup, after: Setup, written: Str) {
  require is_after_write(before, after, written)
  claim follows_write(before, after, written, Map(), Map())
}

pub proof fn follows_rules_unaided(before: Setup, after: Setup) {
  require setup.is_carried_over(before, after)
  claim follows_rules(before, after, Map(), Map())
  claim dropped_settings(before, after, Map(), after).is_empty()
}
