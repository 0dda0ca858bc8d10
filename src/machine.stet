// How one machine differs from the fleet. Only its own values are kept, and the rest of its setup
// is worked out from the fleet's when it's needed.
must only panic explicitly

import bytes { Bytes }
import ./setup { Refusal, Setup }
import ./values { Change, MachineSetting, Setting, Value }

pub type Machine { pub readonly own: Map<Text, Value> = Map() }

pub Machine is Bytes

pub fn Machine.new() -> Machine { Machine {} }

// Whether each own value is one that the machine shows.
pub fn Machine.fits(self, fleet: Setup) -> Bool {
  setup = fleet.with_own_values(@own)
  @own.all((name, value) => setup.visible_value(name) == value)
}

pub fn Machine.visible_settings(self, fleet: Setup) -> List<MachineSetting> {
  settings = fleet.with_own_values(@own).visible_settings()
  settings.map(setting => MachineSetting { setting, is_own: @own.has(setting.name) })
}

// Returns why this change would be refused, or none if it would be accepted.
pub fn Machine.refusal(self, fleet: Setup, change: Change) -> Refusal? {
  refusal_of(change, fleet, fleet.with_own_values(@own))
}

// A release is judged as a write of the fleet's value would be.
fn refusal_of(change: Change, fleet: Setup, on_machine: Setup) -> Refusal? {
  value = match change {
    :write(setting) => setting.value
    :release(option) => fleet.values.get(option) else return :unknown_option
  }

  on_machine.refusal(Setting { name: change.option(), value })
}

// Returns the options that were reset on this machine, with the values that they lost.
pub fn Machine.change(edit self, fleet: Setup, change: Change) -> List<Setting> {
  before = fleet.with_own_values(@own)
  if refusal_of(change, fleet, before) is some(refusal) { fail refusal }

  match change {
    :write(setting) => @own[setting.name] = setting.value
    :release(option) => @own.swap_remove(option)
  }

  after = @forget_hidden(fleet)
  fleet.rule_set.options
    .filter(
      option => before.values[option.name] != option.default
        and not option.visible_when.is_met(after.values)
    )
    .map(option => Setting { name: option.name, value: before.values[option.name] })
}

// Follows a write that took the fleet from `before` to `after`, and returns the own values that
// this hid. Those setups may leave out the options that the write can't affect.
pub fn Machine.follow_write(edit self, before: Setup, after: Setup, written: Str) -> List<Setting> {
  own_settings = before.rule_set.options
    .filter(option => @own.has(option.name))
    .map(option => Setting { name: option.name, value: @own[option.name] })

  was = before.with_own_values(@own)
  for option in after.rule_set.options {
    name = option.name
    if name != written
        and after.values[name] != was.values[name]
        and option.visible_when.is_met(was.values) {
      @own[name] = was.values[name]
    }
  }

  _ = @forget_hidden(after)
  own_settings.filter(setting => not @own.has(setting.name))
}

// Follows a change of rules that took the fleet from `before` to `after`. Returns the settings that
// were dropped here, apart from followed ones that were dropped for the fleet too.
pub fn Machine.follow_rules(edit self, before: Setup, after: Setup) -> List<Setting> {
  was = before.with_own_values(@own)
  old_own = replace(edit @own, Map())
  for option in after.rule_set.options {
    if was.visible_value(option.name) is some(value)
        and option.kind.allows(value)
        and (old_own.has(option.name) or value != after.values[option.name]) {
      @own[option.name] = value
    }
  }

  now = @forget_hidden(after)
  was.visible_settings().filter(
    setting => not now.shows(setting)
      and (old_own.has(setting.name) or not before.shows(setting) or after.shows(setting))
  )
}

// Forgets the own values of options that are hidden here, and returns this machine's setup.
fn Machine.forget_hidden(edit self, fleet: Setup) -> Setup {
  setup = fleet.with_own_values(@own)
  for option in fleet.rule_set.options {
    if @own.has(option.name) and not option.visible_when.is_met(setup.values) {
      @own.swap_remove(option.name)
    }
  }

  setup
}
