// How one machine differs from the fleet. Only its own values are kept, and the rest of its setup
// is worked out from the fleet's when it's needed.
must only panic explicitly

part machine_lemmas

import bytes { Bytes }
import ./conditions
import ./rules { Option }
import ./setup {
  WriteRefusal, Setup, accepts, is_alike, is_reason, is_shown, is_visible, on_machine, setting_of,
  shown,
}
import ./values { Change, MachineSetting, Setting, Value, is_allowed }

// A Map keeps its room as it empties, so whatever removes own values shrinks it.
pub type Machine { pub readonly own: Map<Text, Value> = Map() }

pub Machine is Bytes

// Why a copy is refused: its target would hide this one of its options.
pub data HiddenCopy { option: Text, depends_on: List<Text> }

pub fn Machine.new() -> Machine { Machine {} }

// Whether each own value is one that the machine shows.
pub fn Machine.fits(self, fleet: Setup) -> Bool {
  claim result == is_sound(fleet, @own)

  here = fleet.with_own_values(@own)
  @own.all((name, value) => here.visible_value(name) == value)
}

pub fn Machine.visible_settings(self, fleet: Setup) -> List<MachineSetting> {
  claim result == shown_on(fleet, @own)

  settings = fleet.with_own_values(@own).visible_settings()
  settings.map(setting => MachineSetting { setting, is_own: @own.has(setting.name) })
}

// Returns why this change would be refused, or none if it would be accepted.
pub fn Machine.refusal(self, fleet: Setup, change: Change) -> WriteRefusal? {
  claim is_verdict(result, fleet, @own, change)

  refusal_of(change, fleet, fleet.with_own_values(@own))
}

// A release is judged as a write of the fleet's value would be.
fn refusal_of(change: Change, fleet: Setup, here: Setup) -> WriteRefusal? {
  value = match change {
    :write(setting) => setting.value
    :release(option) => fleet.values.get(option) else return :unknown_option
  }

  here.refusal(Setting { name: change.option(), value })
}

// Returns the options that were reset on this machine, with the values that they lost.
pub fn Machine.change(edit self, fleet: Setup, change: Change) -> List<Setting> {
  proved require is_sound(fleet, @own)
  claim is_sound(fleet, @own)
  claim if succeeds { is_verdict(none, fleet, old @own, change) }
  claim if succeeds { is_changed(fleet, old @own, @own, change) }
  claim if succeeds {
    result == resets(on_machine(fleet, old @own), on_machine(fleet, @own))
  }

  claim if fails { identical(self, old self) }
  claim if fails WriteRefusal(refusal) { is_verdict(refusal, fleet, old @own, change) }
  claim keeps_other_values(on_machine(fleet, old @own), on_machine(fleet, @own), change.option())

  before = fleet.with_own_values(@own)
  if refusal_of(change, fleet, before) is some(refusal) { fail refusal }

  match change {
    :write(setting) => @own[setting.name] = setting.value
    :release(option) => {
      @own.swap_remove(option)
      @own.shrink_to_fit()
    }
  }

  spec edited = @own
  after = @forget_hidden(fleet)
  proof changes(fleet, old @own, edited, change)
  resets_between(before, after)
}

// Returns why a copy from `source` would be refused, or none if it would be accepted. It's judged
// with all of its values in place, since one of them may reveal another.
pub fn Machine.copy_refusal(self, fleet: Setup, source: Machine) -> HiddenCopy? {
  claim if result is some(refusal) { is_copy_reason(refusal, fleet, @own, source.own) }

  both = merged(@own, source.own)
  proof has_one_copy(fleet, @own, source.own, both)
  refusal_of_copy(source, fleet.with_own_values(both))
}

// `here` is the setup that the copy would give its target.
fn refusal_of_copy(source: Machine, here: Setup) -> HiddenCopy? {
  option = try here.rule_set.options.first_where(
    each => source.own.has(each.name) and not each.visible_when.is_met(here.values)
  )
  HiddenCopy { option: option.name, depends_on: option.visible_when.names() }
}

// Gives this machine all of the source's own values in one step. Returns the options that were
// reset here, with the values that they lost.
pub fn Machine.copy_from(edit self, fleet: Setup, source: Machine) -> List<Setting> {
  proved require is_sound(fleet, @own), is_sound(fleet, source.own)
  claim is_sound(fleet, @own)
  claim if succeeds { is_copied(fleet, old @own, source.own, @own) }
  claim if succeeds {
    result == resets(on_machine(fleet, old @own), on_machine(fleet, @own))
  }

  claim if fails { identical(self, old self) }
  claim if fails HiddenCopy(refusal) { is_copy_reason(refusal, fleet, old @own, source.own) }

  var copied = Machine { own: merged(@own, source.own) }
  proof has_one_copy(fleet, @own, source.own, copied.own)
  after = copied.forget_hidden(fleet)
  if refusal_of_copy(source, after) is some(refusal) { fail refusal }

  before = fleet.with_own_values(@own)
  self = copied
  resets_between(before, after)
}

fn merged(own: Map<Text, Value>, copied: Map<Text, Value>) -> Map<Text, Value> {
  claim is_merged(result, own, copied)

  var both = copy own
  for name, value in copied { both[name] = value }
  both
}

// Returns the options that are hidden in `after` and lost a value, with the values that they had.
fn resets_between(before: Setup, after: Setup) -> List<Setting> {
  proved require identical(before.rule_set, after.rule_set)
  claim every was: Setup, now: Setup {
    if is_alike(before, was) and is_alike(after, now) { result == resets(was, now) }
  } by {
    filter_same(
      before.rule_set.options,
      option => before.values[option.name] != option.default
        and not option.visible_when.is_met(after.values),
      option => is_reset(option, was, now),
    )
  }

  before.rule_set.options
    .filter(
      option => before.values[option.name] != option.default
        and not option.visible_when.is_met(after.values)
    )
    .map(option => Setting { name: option.name, value: before.values[option.name] })
}

// Follows a write that took the fleet from `before` to `after`, and returns the own values that
// this hid. Those setups may leave out the options that the write can't affect.
pub fn Machine.follow_write(edit self, before: Setup, after: Setup, written: Str) -> List<Setting> {
  proved require identical(before.rule_set, after.rule_set), shows_own_values(before, @own)
  claim follows_write(before, after, written, old @own, @own)
  claim has_same_others(after, old @own, @own)
  claim are_lost(result, old @own, @own)

  own_settings = before.rule_set.options
    .filter(option => @own.has(option.name))
    .map(option => Setting { name: option.name, value: @own[option.name] })

  was = before.with_own_values(@own)
  for at, option in after.rule_set.options {
    invariant has_same_others(after, old @own, @own)
    invariant every i, each in after.rule_set.options {
      @own.get(each.name)
        == if i < at and is_kept_from_write(each, was, after, written) {
          was.values.get(each.name)
        } else {
          (old @own).get(each.name)
        }
    }

    name = option.name
    if name != written
        and after.values[name] != was.values[name]
        and option.visible_when.is_met(was.values) {
      @own[name] = was.values[name]
    }
  }

  _ = @forget_hidden(after)
  prove every option in before.rule_set.options {
    if (old @own).get(option.name) is some(value) {
      own_settings.has(Setting { name: option.name, value })
    }
  }

  prove every setting in own_settings { (old @own).get(setting.name) == setting.value }
  prove every setting: Setting {
    if (old @own).get(setting.name) == setting.value and not @own.has(setting.name) {
      own_settings.has(setting)
    }
  }

  own_settings.filter(setting => not @own.has(setting.name))
}

// Follows a change of rules that took the fleet from `before` to `after`. Returns the settings that
// were dropped here, apart from followed ones that were dropped for the fleet too.
pub fn Machine.follow_rules(edit self, before: Setup, after: Setup) -> List<Setting> {
  claim is_sound(after, @own)
  claim follows_rules(before, after, old @own, @own)
  claim result == dropped_settings(before, after, old @own, on_machine(after, @own))

  was = before.with_own_values(@own)
  old_own = replace(edit @own, Map())
  for at, option in after.rule_set.options {
    invariant has_same_others(after, Map(), @own)
    invariant every i, each in after.rule_set.options {
      @own.get(each.name)
        == if i < at and is_kept_from_rules(each, was, after, old_own) {
          was.values.get(each.name)
        } else {
          none
        }
    }

    if was.visible_value(option.name) is some(value)
        and option.kind.allows(value)
        and (old_own.has(option.name) or value != after.values[option.name]) {
      @own[option.name] = value
    }
  }

  now = @forget_hidden(after)
  proof filter_same(
    shown(was),
    setting => not now.shows(setting)
      and (old_own.has(setting.name) or not before.shows(setting) or after.shows(setting)),
    setting => is_listed(setting, before, after, old_own, on_machine(after, @own)),
  )
  was.visible_settings().filter(
    setting => not now.shows(setting)
      and (old_own.has(setting.name) or not before.shows(setting) or after.shows(setting))
  )
}

// Forgets the own values of options that are hidden here, and returns this machine's setup.
fn Machine.forget_hidden(edit self, fleet: Setup) -> Setup {
  claim is_alike(result, on_machine(fleet, old @own)) and is_alike(result, on_machine(fleet, @own))
  claim has_same_others(fleet, old @own, @own)
  claim every option in fleet.rule_set.options {
    @own.get(option.name)
      == if is_visible(option, result.values) { (old @own).get(option.name) } else { none }
  }

  here = fleet.with_own_values(@own)
  count = @own.size
  for at, option in fleet.rule_set.options {
    invariant has_same_others(fleet, old @own, @own)
    invariant every i, each in fleet.rule_set.options {
      @own.get(each.name)
        == if i >= at or is_visible(each, here.values) { (old @own).get(each.name) } else { none }
    }

    if @own.has(option.name) and not option.visible_when.is_met(here.values) {
      @own.swap_remove(option.name)
    }
  }

  if @own.size < count { @own.shrink_to_fit() }
  proof setup.has_one_outcome(fleet, @own, here)
  here
}

// ## Terms for claims

// Each own value is for an option that's visible on the machine and allows it.
pub spec fn is_sound(fleet: Setup, own: Map<Text, Value>) -> Bool {
  opaque
  shows_own_values(fleet, own) and every name: Text {
    if own.has(name) { has_option(fleet, name) }
  }
}

pub spec fn shows_own_values(fleet: Setup, own: Map<Text, Value>) -> Bool {
  every option in fleet.rule_set.options {
    if own.get(option.name) is some(value) {
      is_visible(option, on_machine(fleet, own).values) and is_allowed(option.kind, value)
    }
  }
}

pub spec fn has_option(fleet: Setup, name: Str) -> Bool {
  any option in fleet.rule_set.options { option.name == name }
}

// Own values that aren't for any of this setup's options are left as they were.
pub spec fn has_same_others(
  fleet: Setup,
  old_own: Map<Text, Value>,
  own: Map<Text, Value>,
) -> Bool {
  every name: Text {
    has_option(fleet, name) or own.get(name) == old_own.get(name)
  }
}

// Every option but this one, if it was visible and still is, has the value that it had.
pub spec fn keeps_other_values(was: Setup, now: Setup, changed: Str) -> Bool {
  every option in was.rule_set.options {
    if option.name != changed
        and is_visible(option, was.values)
        and is_visible(option, now.values) {
      now.values.get(option.name) == was.values.get(option.name)
    }
  }
}

pub spec fn shown_on(fleet: Setup, own: Map<Text, Value>) -> List<MachineSetting> {
  shown(on_machine(fleet, own))
    .map(setting => MachineSetting { setting, is_own: own.has(setting.name) })
}

// The write that a change is judged as. A release of an unknown option is refused for any value.
pub spec fn as_write(change: Change, fleet: Setup) -> Setting {
  match change {
    :write(setting) => setting
    :release(name) => Setting { name, value: fleet.values.get(name) else :flag(false) }
  }
}

// Whether this is the right reason to refuse a change, or else it's right to accept it.
pub spec fn is_verdict(
  refusal: WriteRefusal?,
  fleet: Setup,
  own: Map<Text, Value>,
  change: Change,
) -> Bool {
  if refusal is some(reason) {
    is_reason(reason, on_machine(fleet, own), as_write(change, fleet))
  } else {
    accepts(on_machine(fleet, own), as_write(change, fleet))
  }
}

// A write's value becomes own, a release's option follows the fleet, and every other own value
// stays unless its option is now hidden.
pub spec fn is_changed(
  fleet: Setup,
  old_own: Map<Text, Value>,
  own: Map<Text, Value>,
  change: Change,
) -> Bool {
  written = as_write(change, fleet)
  now = on_machine(fleet, own)
  every option in fleet.rule_set.options {
    if option.name == written.name {
      is_visible(option, now.values)
        and now.values.get(option.name) == written.value
        and own.has(option.name) == (change is :write(_))
    } else {
      own.get(option.name)
        == if is_visible(option, now.values) { old_own.get(option.name) } else { none }
    }
  }
}

// The target shows each of the source's own values as its own, and every other own value stays
// unless its option is now hidden.
pub spec fn is_copied(
  fleet: Setup,
  old_own: Map<Text, Value>,
  copied: Map<Text, Value>,
  own: Map<Text, Value>,
) -> Bool {
  now = on_machine(fleet, own)
  every option in fleet.rule_set.options {
    if copied.get(option.name) is some(value) {
      is_visible(option, now.values)
        and now.values.get(option.name) == value
        and own.get(option.name) == value
    } else {
      own.get(option.name)
        == if is_visible(option, now.values) { old_own.get(option.name) } else { none }
    }
  }
}

// A copy is only refused as hidden if no own values at all would be a right outcome of it.
pub spec fn is_copy_reason(
  refusal: HiddenCopy,
  fleet: Setup,
  own: Map<Text, Value>,
  copied: Map<Text, Value>,
) -> Bool {
  copied.has(refusal.option)
    and every outcome: Map<Text, Value> { not is_copied(fleet, own, copied, outcome) }
}

spec fn is_merged(both: Map<Text, Value>, own: Map<Text, Value>, copied: Map<Text, Value>) -> Bool {
  every name: Text {
    both.get(name) == if copied.has(name) { copied.get(name) } else { own.get(name) }
  }
}

// The options that became hidden, where that changed a value.
pub spec fn resets(was: Setup, now: Setup) -> List<Setting> {
  was.rule_set.options
    .filter(option => is_reset(option, was, now))
    .map(option => setting_of(option, was.values))
}

spec fn is_reset(option: Option, was: Setup, now: Setup) -> Bool {
  is_visible(option, was.values)
    and not is_visible(option, now.values)
    and was.values.get(option.name) != now.values.get(option.name)
}

// An option that stays visible has the value that it showed as its own if it did before, or if the
// fleet's now differs and wasn't the one written. No other option has an own value.
pub spec fn follows_write(
  before: Setup,
  after: Setup,
  written: Str,
  old_own: Map<Text, Value>,
  own: Map<Text, Value>,
) -> Bool {
  opaque
  was = on_machine(before, old_own)
  every option in after.rule_set.options {
    is_own = is_visible(option, on_machine(after, own).values)
      and (old_own.has(option.name) or is_kept_from_write(option, was, after, written))
    own.get(option.name) == if is_own { was.values.get(option.name) } else { none }
  }
}

spec fn is_kept_from_write(option: Option, was: Setup, after: Setup, written: Str) -> Bool {
  option.name != written
    and is_visible(option, was.values)
    and was.values.get(option.name) != after.values.get(option.name)
}

// Whether these are just the own values that are gone.
pub spec fn are_lost(
  settings: [Setting],
  old_own: Map<Text, Value>,
  own: Map<Text, Value>,
) -> Bool {
  opaque
  every setting: Setting {
    settings.has(setting)
      == (old_own.get(setting.name) == setting.value and not own.has(setting.name))
  }
}

// An option that stays visible, and allows the value that it showed, has that as its own if it did
// before or if the fleet's now differs. No other option has an own value.
pub spec fn follows_rules(
  before: Setup,
  after: Setup,
  old_own: Map<Text, Value>,
  own: Map<Text, Value>,
) -> Bool {
  opaque
  was = on_machine(before, old_own)
  every option in after.rule_set.options {
    is_own = is_visible(option, on_machine(after, own).values)
      and is_kept_from_rules(option, was, after, old_own)
    own.get(option.name) == if is_own { was.values.get(option.name) } else { none }
  }
}

spec fn is_kept_from_rules(
  option: Option,
  was: Setup,
  after: Setup,
  old_own: Map<Text, Value>,
) -> Bool {
  is_shown(was, option.name)
    and was.values.get(option.name) is some(value)
    and is_allowed(option.kind, value)
    and (old_own.has(option.name) or after.values.get(option.name) != value)
}

// What the machine showed and no longer does, apart from followed settings that the fleet dropped.
pub spec fn dropped_settings(
  before: Setup,
  after: Setup,
  old_own: Map<Text, Value>,
  now: Setup,
) -> List<Setting> {
  opaque
  shown(on_machine(before, old_own))
    .filter(setting => is_listed(setting, before, after, old_own, now))
}

spec fn is_listed(
  setting: Setting,
  before: Setup,
  after: Setup,
  old_own: Map<Text, Value>,
  now: Setup,
) -> Bool {
  is_listed_for_fleet = shown(before).has(setting) and not shown(after).has(setting)
  not shown(now).has(setting) and (old_own.has(setting.name) or not is_listed_for_fleet)
}
