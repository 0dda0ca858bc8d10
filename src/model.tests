// A slow, plain store, written from the words of SPEC.md, README.md and NOTES.md. It shares the
// real one's types and none of its code, and it only uses a dependency order to list options.
import ./conditions { Condition }
import ./fleet { Lost, MachineLoss }
import ./protocol { Reply, Request }
import ./rules { Option }
import ./values { Change, Kind, MachineSetting, Name, Setting, Value }

pub data Model {
  options: List<Option>,
  written: Map<Text, Value> = Map(),      // the fleet's values that haven't been reset since
  own: Map<(Text, Text), Value> = Map(),  // by machine and option
}

pub fn Model.answer(edit self, request: Request) -> Reply { @answer_and_log(request).0 }

// Also returns the resets that the log should have.
pub fn Model.answer_and_log(edit self, request: Request) -> (Reply, Lost) {
  nothing = Lost { settings: [] }
  match request {
    :fetch_machine(machine) | :change_machine(machine, _) if Name.of(machine) is none =>
      (:invalid_machine, nothing)
    :fetch => (:settings(@shown()), nothing)
    :fetch_machine(machine) => (:machine_settings(@shown_on(machine)), nothing)
    :list_machines => (:machines(@machines()), nothing)
    :write(setting) => {
      if @refusal(none, setting) is some(reply) { return (reply, nothing) }
      accepted(@write(setting))
    }
    :change_machine(machine, change) => {
      if @machine_refusal(machine, change) is some(reply) { return (reply, nothing) }
      accepted(Lost { machine: Name(machine), settings: @change_machine(machine, change) })
    }
    :copy_machine(source, target) => {
      if @copy_refusal(source, target) is some(reply) { return (reply, nothing) }
      accepted(Lost { machine: Name(target), settings: @copy_machine(source, target) })
    }
  }
}

pub fn Model.shown(self, machine: Str? = none) -> List<Setting> {
  visible = @listed().filter(option => @is_true(machine, option.visible_when))
  visible.map(option => Setting { name: option.name, value: @value(machine, option.name) })
}

pub fn Model.shown_on(self, machine: Str) -> List<MachineSetting> {
  @shown(machine)
    .map(setting => MachineSetting { setting, is_own: @own.has((machine, setting.name)) })
}

pub fn Model.machines(self) -> List<Name> {
  Set.of(@own.keys().map(key => Name(key.0))).keys().sorted()
}

// Returns the settings that were dropped: a fetch showed them before, and doesn't now.
pub fn Model.change_rules(edit self, options: [Option]) -> Lost {
  before = copy self
  self = Model { options }
  for setting in before.shown() {
    if @permits(setting) { @written[setting.name] = setting.value }
  }

  _ = @forget_hidden()
  after = @shown()
  var lost = Lost { settings: before.shown().filter(setting => not after.has(setting)) }
  for machine in before.machines() {
    showed = before.shown_on(machine)
    @keep(machine, showed)
    listed = showed.filter(each => each.is_own or not lost.settings.has(each.setting))
    @add_losses(edit lost, machine, listed)
  }

  lost
}

pub fn permits(kind: Kind, value: Value) -> Bool {
  match (kind, value) {
    (:flag, :flag(_)) => true
    (:number(low, high), :number(number)) => low <= number <= high
    (:choice(choices), :choice(choice)) => choices.count(each => each == choice) > 0
    else => false
  }
}

fn Model.permits(self, setting: Setting) -> Bool {
  @options.any(each => each.name == setting.name and permits(each.kind, setting.value))
}

fn accepted(lost: Lost) -> (Reply, Lost) {
  (:accepted(lost.settings.map(setting => setting.name)), lost)
}

fn Model.refusal(self, machine: Str?, setting: Setting) -> Reply? {
  option = @options.first_where(each => each.name == setting.name) else return :unknown_option
  if not @is_true(machine, option.visible_when) { return :hidden }
  if not permits(option.kind, setting.value) { return :invalid_value }
  none
}

fn Model.write(edit self, setting: Setting) -> Lost {
  before = copy self
  @written[setting.name] = setting.value
  var lost = Lost { settings: @forget_hidden() }
  for machine in before.machines() {
    showed = before.shown_on(machine)
    @keep(machine, showed.filter(each => each.is_own or each.setting.name != setting.name))
    @add_losses(edit lost, machine, showed.filter(each => each.is_own))
  }

  lost
}

// Resets the fleet's hidden options, and returns the values that they lost.
fn Model.forget_hidden(edit self) -> List<Setting> {
  var reset = List<Setting>()
  for hidden in @listed().filter(each => not @is_true(none, each.visible_when)) {
    if @written.swap_remove(hidden.name) is some(value) and value != hidden.default {
      reset.push(Setting { name: hidden.name, value })
    }
  }

  reset
}

fn Model.machine_refusal(self, machine: Str, change: Change) -> Reply? {
  match change {
    :write(setting) => {
      if @refusal(machine, setting) is some(reply) { return reply }
      others = @machines().count(other => other != machine)
      if others == 1000 { :too_many_machines } else { none }
    }
    :release(name) => {
      if not @options.any(each => each.name == name) { return :unknown_option }
      @refusal(machine, Setting { name, value: @value(none, name) })
    }
  }
}

// Returns the settings that it hid, where that changed a value.
fn Model.change_machine(edit self, machine: Str, change: Change) -> List<Setting> {
  before = @shown(machine)
  match change {
    :write(setting) => @own[(machine, setting.name)] = setting.value
    :release(name) => @own.swap_remove((machine, name))
  }

  @forget_hidden_on(machine, before)
}

// A copy is tried out. It's refused unless the target then shows each of the source's own values.
fn Model.copy_refusal(self, source: Str, target: Str) -> Reply? {
  if Name.of(source) is none or Name.of(target) is none { return :invalid_machine }

  var trial = copy self
  _ = trial.copy_machine(source, target)
  shown = trial.shown_on(target)
  if @shown_on(source).any(each => each.is_own and not shown.has(each)) { return :hidden }
  if trial.machines().size > 1000 { :too_many_machines } else { none }
}

fn Model.copy_machine(edit self, source: Str, target: Str) -> List<Setting> {
  before = @shown(target)
  for each in @shown_on(source) {
    if each.is_own { @own[(target, each.setting.name)] = each.setting.value }
  }

  @forget_hidden_on(target, before)
}

// Resets what a machine showed before and doesn't now, and returns the values that this changed.
fn Model.forget_hidden_on(edit self, machine: Str, before: [Setting]) -> List<Setting> {
  after = @shown(machine)
  hidden = before.filter(setting => not after.any(each => each.name == setting.name))
  for setting in hidden { @own.swap_remove((machine, setting.name)) }
  hidden.filter(setting => @value(machine, setting.name) != setting.value)
}

// Has a machine keep each of these values whose option is still visible there and allows it. It's
// own if it was before, or if the fleet's now differs.
fn Model.keep(edit self, machine: Str, showed: [MachineSetting]) {
  allowed = showed.filter(each => @permits(each.setting))
  for each in allowed { @own[(machine, each.setting.name)] = each.setting.value }

  shown = @shown(machine)
  for MachineSetting { setting, is_own } in allowed {
    if not shown.has(setting) or not (is_own or @value(none, setting.name) != setting.value) {
      @own.swap_remove((machine, setting.name))
    }
  }
}

// Adds those of these settings that the machine no longer shows.
fn Model.add_losses(self, edit lost: Lost, machine: Name, showed: [MachineSetting]) {
  settings = showed.map(each => each.setting).filter(setting => not @shown(machine).has(setting))
  if not settings.is_empty() { lost.on_machines.push(MachineLoss { machine, settings }) }
}

// The options in the file's order, except that each comes after those that its rule reads.
fn Model.listed(self) -> List<Option> {
  var listed = List<Option>()
  for option in @options { @add_to_list(edit listed, option.name) }
  listed
}

fn Model.add_to_list(self, edit listed: List<Option>, name: Str) {
  if listed.any(each => each.name == name) { return }
  option = @options.first_where(each => each.name == name) else panic("no such option")
  for other in names_in(option.visible_when) { @add_to_list(edit listed, other) }
  listed.push(option)
}

pub fn names_in(condition: Condition) -> List<Text> {
  match condition {
    :equals(name, _) | :at_least(name, _) | :at_most(name, _) => [name]
    :all_of(parts) | :any_of(parts) | :none_of(parts) => parts.flat_map(part => names_in(part))
  }
}

// An option's value on a machine, or for the fleet if there's none.
fn Model.value(self, machine: Str?, name: Str) -> Value {
  option = @options.first_where(each => each.name == name) else panic("no such option")
  if not @is_true(machine, option.visible_when) { return option.default }
  if machine is some(own_name) { return @own.get((own_name, name)) else @value(none, name) }
  @written.get(name) else option.default
}

fn Model.is_true(self, machine: Str?, condition: Condition) -> Bool {
  match condition {
    :equals(name, value) => @value(machine, name) == value
    :at_least(name, bound) => @value(machine, name) is :number(number) and not number < bound
    :at_most(name, bound) => @value(machine, name) is :number(number) and not number > bound
    :all_of(parts) => parts.count(part => @is_true(machine, part)) == parts.size
    :any_of(parts) => parts.count(part => @is_true(machine, part)) > 0
    :none_of(parts) => parts.count(part => @is_true(machine, part)) == 0
  }
}
