// How one machine differs from the fleet. Only its own values are kept, and the rest of its setup
// is worked out from the fleet's when it's needed.
must only panic explicitly

import ./setup { Refusal, Setup }
import ./values { Change, MachineSetting, Setting, Value }

pub type Machine { pub readonly own: Map<Text, Value> = Map() }

pub fn Machine.new() -> Machine { Machine {} }

pub fn Machine.visible_settings(self, fleet: Setup) -> List<MachineSetting> {
  settings = fleet.with_own_values(@own).visible_settings()
  settings.map(setting => MachineSetting { setting, is_own: @own.has(setting.name) })
}

// Returns why this change would be refused, or none if it would be accepted.
pub fn Machine.refusal(self, fleet: Setup, change: Change) -> Refusal? {
  value = match change {
    :write(setting) => setting.value
    :release(option) => fleet.values.get(option) else return :unknown_option
  }

  fleet.with_own_values(@own).refusal(Setting { name: change.option(), value })
}

// Returns the options that were reset on this machine, with the values that they lost.
pub fn Machine.change(edit self, fleet: Setup, change: Change) -> List<Setting> {
  if @refusal(fleet, change) is some(refusal) { fail refusal }

  before = fleet.with_own_values(@own)
  match change {
    :write(setting) => @own[setting.name] = setting.value
    :release(option) => @own.swap_remove(option)
  }

  after = @forget_hidden(fleet)
  fleet.rule_set.options
    .filter(
      option => before.values[option.name] != option.default
        and not option.visible_when.is_met(after.values)
    )
    .map(option => Setting { name: option.name, value: before.values[option.name] })
}

// Forgets the own values of options that are hidden here, and returns this machine's setup.
fn Machine.forget_hidden(edit self, fleet: Setup) -> Setup {
  setup = fleet.with_own_values(@own)
  for option in fleet.rule_set.options {
    if @own.has(option.name) and not option.visible_when.is_met(setup.values) {
      @own.swap_remove(option.name)
    }
  }

  setup
}
