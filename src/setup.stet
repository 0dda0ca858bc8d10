// The value of every option, and the rules for changing one. Nothing here waits or uses a port.
must only panic explicitly

part setup_lemmas

import bytes { Bytes }
import ./conditions { holds, reads }
import ./rules { Option, RuleSet }
import ./values { Setting, Value, is_allowed }

// The fleet's setup and each machine's share one copy of the rules.
pub type Setup { pub readonly rule_set: Frozen<RuleSet>, pub readonly values: Map<Text, Value> }
  claim has_allowed_values(@rule_set, @values)

  // **Hidden options hold their defaults,** after every write, change of rules and restart.
  claim every option in @rule_set.options { is_settled(option, @values) }

spec fn has_allowed_values(rule_set: RuleSet, values: Map<Text, Value>) -> Bool {
  every option in rule_set.options {
    values.has(option.name) and option.kind.allows(values[option.name])
  }
}

pub spec fn is_visible(option: Option, values: Map<Text, Value>) -> Bool {
  holds(option.visible_when, values)
}

spec fn is_settled(option: Option, values: Map<Text, Value>) -> Bool {
  is_visible(option, values) or values.get(option.name) == option.default
}

// A hidden option's value follows from the rules, so only the visible ones are saved.
pub data SavedSetup is Bytes { rule_set: RuleSet, settings: List<Setting> }

pub Setup is StandIn {
  fn stand_in(self) -> SavedSetup {
    SavedSetup { rule_set: @rule_set, settings: @visible_settings() }
  }

  fn from_stand_in(take saved: SavedSetup) -> Setup? {
    claim every before: Setup {
      if is_snapshot(saved, before) { result is some(loaded) and is_same(loaded, before) }
    }

    setup = Setup(saved.rule_set, saved.settings)
    prove every before: Setup {
      if is_snapshot(old saved, before) { is_same(setup, before) }
    } by {
      comes_back(before, setup)
    }

    if setup.visible_settings() == saved.settings { setup } else { none }
  }
}

pub Setup is Bytes

// **Restarts.** A snapshot is always read back, with the same rules and the same values.
pub proof fn snapshot_reads_back(setup: Setup) {
  claim if Setup.from_stand_in(setup.stand_in()) returns found {
    found is some(loaded) and is_same(loaded, setup)
  }
}

pub type WriteRefusal = unknown_option | hidden(depends_on: List<Text>) | invalid_value

// Gives each option its wanted value if the rules allow that, and otherwise its default.
pub fn Setup.new(take rule_set: RuleSet, wanted: [Setting] = []) -> Setup {
  claim identical(result.rule_set, rule_set)
  claim has_only_options(rule_set, result.values)
  claim has_wanted_values(result, wanted)

  var values = Map<Text, Value>()
  for option in rule_set.options {
    // Without this invariant, here and in the next loop, the search is slow.
    invariant has_only_options(rule_set, values)

    values[option.name] = option.default
  }

  for at, setting in wanted {
    invariant has_only_options(rule_set, values)  // This is for speed too.
    invariant every option in rule_set.options {
      values.get(option.name) == wanted_value(option, wanted[..at])
    }

    if rule_set.find(setting.name) is some(option) and option.kind.allows(setting.value) {
      values[setting.name] = setting.value
    }
  }

  _ = reset_hidden(rule_set, edit values)
  Setup { rule_set: Frozen.of(rule_set), values }
}

// Returns what a machine that has these own values holds, if this is the fleet's setup.
pub fn Setup.with_own_values(self, own: Map<Text, Value>) -> Setup {
  claim is_alike(result, on_machine(self, own))

  var values = copy @values
  for at, option in @rule_set.options {
    invariant has_allowed_values(@rule_set, values)
    invariant every i, each in @rule_set.options {
      values.get(each.name)
        == if i < at { own_or_followed(each, self, own) } else { @values[each.name] }
    }

    if own.get(option.name) is some(value) and option.kind.allows(value) {
      values[option.name] = value
    }
  }

  _ = reset_hidden(@rule_set, edit values)
  setup = Setup { rule_set: @rule_set, values }
  proof has_one_outcome(self, own, setup)
  setup
}

// Returns this setup with only some of its options.
pub fn Setup.limited_to(self, rule_set: Frozen<RuleSet>) -> Setup {
  proved require every option in rule_set.options { @rule_set.options.has(option) }
  claim identical(result.rule_set, rule_set) and has_values_of(self, result)

  var values = Map<Text, Value>()
  for at, option in rule_set.options {
    invariant every i in 0..at {
      values.get(rule_set.options[i].name) == @values.get(rule_set.options[i].name)
    }

    values[option.name] = @values[option.name]
  }

  prove every option in rule_set.options {
    is_visible(option, values) == is_visible(option, @values)
  } by {
    conditions.ignores_the_rest(option.visible_when, values, @values)
  }

  Setup { rule_set, values }
}

// Returns just the part of this setup that a write of `name` can affect.
pub fn Setup.around(self, name: Str) -> Setup { @limited_to(Frozen.of(@rule_set.around(name))) }

pub fn Setup.visible_settings(self) -> List<Setting> {
  // **Fetching** gives exactly the visible options, with their values.
  claim result == shown(self)

  var settings = List<Setting>()
  for option in @rule_set.options {
    if option.visible_when.is_met(@values) {
      settings.push(Setting { name: option.name, value: @values[option.name] })
    }
  }

  settings
}

// Returns why this write would be refused, or none if it would be accepted.
pub fn Setup.refusal(self, setting: Setting) -> WriteRefusal? {
  claim (result is none) == accepts(self, setting)
  claim if result is some(refusal) { is_reason(refusal, self, setting) }

  option = @rule_set.find(setting.name) else return :unknown_option
  if not option.visible_when.is_met(@values) { return :hidden(option.visible_when.names()) }
  if not option.kind.allows(setting.value) { return :invalid_value }
  none
}

// Returns the options that were reset, with the values that they lost.
pub fn Setup.write(edit self, setting: Setting) -> List<Setting> {
  // **Refusals.** A write is accepted exactly when its option is visible and allows the value. One
  // that's refused changes nothing.
  claim succeeds == accepts(old self, setting)
  claim if fails { identical(self, old self) }
  claim if fails WriteRefusal(refusal) { is_reason(refusal, old self, setting) }

  // **Resets.** It returns just the other options whose values it changed, in the order of a fetch.
  claim if succeeds {
    result
      == @rule_set.options
        .filter(option => option.name != setting.name and has_changed(option, old @values, @values))
        .map(option => setting_of(option, old @values))
  }

  // **No harm.** An accepted write always takes effect, and any other option that's visible
  // afterward keeps its value.
  claim identical(@rule_set, old @rule_set)
  claim if succeeds { @values.get(setting.name) == setting.value }
  claim every option in @rule_set.options {
    if option.name != setting.name and is_visible(option, @values) {
      @values.get(option.name) == (old @values).get(option.name)
    }
  }

  if @refusal(setting) is some(refusal) { fail refusal }
  @values[setting.name] = setting.value

  // Neither this option nor any before it reads the value that was written.
  spec position = @rule_set.options.find_where(option => option.name == setting.name) else 0
  prove every i in 0..=position { is_settled(@rule_set.options[i], @values) } by {
    conditions.ignores_the_rest(@rule_set.options[i].visible_when, @values, old @values)
  }

  reset_hidden(@rule_set, edit @values)
}

// Carries the visible values over to other rules, and returns the settings that it dropped.
pub fn Setup.change_rules(edit self, take rule_set: RuleSet) -> List<Setting> {
  // **New rules.** An option keeps its value if it was visible, still is, and allows that value.
  // Every other option has its default.
  claim identical(@rule_set, rule_set)
  claim is_carried_over(old self, self)

  // **Dropped settings.** It returns just those that a fetch showed and no longer does, in order.
  claim result == shown(old self).filter(setting => not shown(self).has(setting))

  // **No harm.** Adding options to the rules, or moving them around, costs no option its value.
  claim if has_options_of(self, old self) { has_values_of(self, old self) and result.is_empty() }

  before = @visible_settings()
  self = Setup(rule_set, before)
  proof carries_over(old self, self)  // Without this, the search is slow.
  prove if has_options_of(self, old self) { has_values_of(self, old self) } by {
    loses_nothing(old self, self, (old @rule_set).options.size)
  }

  prove if has_options_of(self, old self) {
    every setting in before { shown(self).has(setting) }
  } by {
    stays_shown(old self, self)
  }

  proof filter_same(before, setting => not @shows(setting), setting => not shown(self).has(setting))
  before.filter(setting => not @shows(setting))
}

// Whether a fetch would show this option with this value.
pub fn Setup.shows(self, setting: Setting) -> Bool {
  claim result == shown(self).has(setting)

  @visible_value(setting.name) == setting.value
}

// Returns none if the option is hidden or doesn't exist.
pub fn Setup.visible_value(self, name: Str) -> read Value? {
  claim result == if is_shown(self, name) { @values.get(name) } else { none }

  option = try @rule_set.find(name)
  if option.visible_when.is_met(@values) { @values[option.name] } else { none }
}

// Gives each hidden option its default, and returns the values that were lost. When an option's
// turn comes, all that it reads have their final values. So no reset is missed, and an option that
// would only be hidden partway through keeps its value.
fn reset_hidden(rule_set: RuleSet, edit values: Map<Text, Value>) -> List<Setting> {
  proved require has_allowed_values(rule_set, values)
  claim has_allowed_values(rule_set, values)
  claim every name: Text { values.has(name) == (old values).has(name) }
  claim every option in rule_set.options {
    values[option.name]
      == if is_visible(option, values) { (old values)[option.name] } else { option.default }
  }

  claim result == rule_set.options
    .filter(option => has_changed(option, old values, values))
    .map(option => setting_of(option, old values))

  // Nothing changes before the first option that needs a reset.
  claim every count in 0..=rule_set.options.size {
    if every i in 0..count { is_settled(rule_set.options[i], old values) } {
      every i in 0..count {
        values[rule_set.options[i].name] == (old values)[rule_set.options[i].name]
      }
    }
  }

  var lost = List<Setting>()
  for at, option in rule_set.options {
    invariant has_allowed_values(rule_set, values)
    invariant every i in 0..at {
      done = rule_set.options[i]
      values[done.name]
        == if is_visible(done, values) { (old values)[done.name] } else { done.default }
    }

    invariant every i in at..rule_set.options.size {
      values.get(rule_set.options[i].name) == (old values).get(rule_set.options[i].name)
    }

    invariant every count in 0..=at {
      if every i in 0..count { is_settled(rule_set.options[i], old values) } {
        every i in 0..count {
          values[rule_set.options[i].name] == (old values)[rule_set.options[i].name]
        }
      }
    }

    invariant lost
      == rule_set.options[..at]
        .filter(each => has_changed(each, old values, values))
        .map(each => setting_of(each, old values))

    prove if every i in 0..at { is_settled(rule_set.options[i], old values) } {
      is_visible(option, values) == is_visible(option, old values)
    }

    if values[option.name] != option.default and not option.visible_when.is_met(values) {
      lost.push(Setting { name: option.name, value: values[option.name] })
      spec before = values
      values[option.name] = option.default
      prove every i in 0..=at {
        is_visible(rule_set.options[i], values) == is_visible(rule_set.options[i], before)
      } by {
        conditions.ignores_the_rest(rule_set.options[i].visible_when, values, before)
      }

      proof filter_same(
        rule_set.options[..at],
        each => has_changed(each, old values, values),
        each => has_changed(each, old values, before),
      )
    }
  }

  lost
}

// ## Terms for claims

// The visible options, with their values.
pub spec fn shown(setup: Setup) -> List<Setting> {
  setup.rule_set.options
    .filter(option => is_visible(option, setup.values))
    .map(option => setting_of(option, setup.values))
}

pub spec fn is_shown(setup: Setup, name: Str) -> Bool {
  any option in setup.rule_set.options { option.name == name and is_visible(option, setup.values) }
}

pub spec fn setting_of(option: Option, values: Map<Text, Value>) -> Setting {
  Setting { name: option.name, value: values.get(option.name) else option.default }
}

pub spec fn has_changed(option: Option, before: Map<Text, Value>, after: Map<Text, Value>) -> Bool {
  before.get(option.name) != after.get(option.name)
}

pub spec fn accepts(setup: Setup, setting: Setting) -> Bool {
  any option in setup.rule_set.options {
    option.name == setting.name
      and is_visible(option, setup.values)
      and is_allowed(option.kind, setting.value)
  }
}

// Whether this is the right reason to refuse a write. No write has two.
pub spec fn is_reason(refusal: WriteRefusal, setup: Setup, setting: Setting) -> Bool {
  options = setup.rule_set.options
  match refusal {
    :unknown_option => every option in options { option.name != setting.name }
    :hidden(depends_on) => any option in options {
      option.name == setting.name
        and not is_visible(option, setup.values)
        and every name: Text { depends_on.has(name) == reads(option.visible_when, name) }
    }
    :invalid_value => any option in options {
      option.name == setting.name
        and is_visible(option, setup.values)
        and not is_allowed(option.kind, setting.value)
    }
  }
}

spec fn has_only_options(rule_set: RuleSet, values: Map<Text, Value>) -> Bool {
  every name: Text {
    if values.has(name) {
      any option in rule_set.options { option.name == name }
    }
  }
}

spec fn has_wanted_values(setup: Setup, wanted: [Setting]) -> Bool {
  every option in setup.rule_set.options {
    setup.values.get(option.name)
      == if is_visible(option, setup.values) {
        wanted_value(option, wanted)
      } else {
        option.default
      }
  }
}

// The last of these values that's for the option and that it allows, or else its default.
spec fn wanted_value(option: Option, wanted: [Setting]) -> Value {
  claim result == option.default
    or any each in wanted { is_for(option, each) and each.value == result }
  claim if any each in wanted { is_for(option, each) } {
    any each in wanted { is_for(option, each) and each.value == result }
  }

  last = wanted.last() else return option.default
  if is_for(option, last) { last.value } else { wanted_value(option, wanted[..wanted.size - 1]) }
}

spec fn is_for(option: Option, setting: Setting) -> Bool {
  setting.name == option.name and is_allowed(option.kind, setting.value)
}

pub spec fn is_carried_over(before: Setup, after: Setup) -> Bool {
  every option in after.rule_set.options {
    is_kept = is_shown(before, option.name)
      and is_visible(option, after.values)
      and before.values.get(option.name) is some(value)
      and is_allowed(option.kind, value)
    after.values.get(option.name)
      == if is_kept { before.values[option.name] } else { option.default }
  }
}

pub spec fn has_options_of(setup: Setup, other: Setup) -> Bool {
  every option in other.rule_set.options { setup.rule_set.options.has(option) }
}

pub spec fn has_values_of(setup: Setup, other: Setup) -> Bool {
  every option in other.rule_set.options { not has_changed(option, other.values, setup.values) }
}

pub spec fn is_alike(setup: Setup, other: Setup) -> Bool {
  is_same(setup, other) and every option in other.rule_set.options {
    is_visible(option, setup.values) == is_visible(option, other.values)
  }
}

// **A machine's values.** An option holds its default if it's hidden by the machine's values, or
// else the machine's own value, or else the fleet's. Only one setup does that.
pub spec fn on_machine(fleet: Setup, own: Map<Text, Value>) -> Setup {
  opaque

  claim identical(result.rule_set, fleet.rule_set)
  claim every option in fleet.rule_set.options {
    is_right_on_machine(option, result.values, fleet, own)
  }

  // **With no own values,** that's the fleet's setup.
  claim if own.is_empty() { identical(result, fleet) }

  if own.is_empty() { return fleet }
  Setup { rule_set: fleet.rule_set, values: first_values(fleet, own, fleet.rule_set.options.size) }
}

pub spec fn is_right_on_machine(
  option: Option,
  values: Map<Text, Value>,
  fleet: Setup,
  own: Map<Text, Value>,
) -> Bool {
  values.get(option.name)
    == if is_visible(option, values) { own_or_followed(option, fleet, own) } else { option.default }
}

pub spec fn own_or_followed(option: Option, fleet: Setup, own: Map<Text, Value>) -> Value {
  if own.get(option.name) is some(value) and is_allowed(option.kind, value) {
    value
  } else {
    fleet.values.get(option.name) else option.default
  }
}

spec fn is_snapshot(saved: SavedSetup, setup: Setup) -> Bool {
  identical(saved.rule_set, setup.rule_set) and saved.settings == shown(setup)
}

spec fn is_same(setup: Setup, other: Setup) -> Bool {
  identical(setup.rule_set, other.rule_set)
    and has_values_of(setup, other)
    and shown(setup) == shown(other)
}
