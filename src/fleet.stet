// The fleet's setup, and the machines that differ from it. Nothing here waits or uses a port.
must only panic explicitly

import bytes { Bytes }
import server/state_machine
import ./machine { Machine }
import ./rules { RuleSet }
import ./setup { Refusal, Setup }
import ./values { Change, MachineSetting, Name, Setting }

pub const max_machines = 1000

// `machines` has just those that have own values.
pub type Fleet { pub readonly setup: Setup, machines: Map<Name, Machine> }

// The values that a command took from options, by resetting or dropping them.
pub data Lost {
  settings: List<Setting>,              // on the fleet, or on the machine that the command was for
  on_machines: List<MachineLoss> = [],  // on the machines that it reached, in the list's order
}

pub data MachineLoss { machine: Name, settings: List<Setting> }

pub fn Lost.is_empty(self) -> Bool { @settings.is_empty() and @on_machines.is_empty() }

// Visits each setting in order, with the machine that it reached, if any.
pub fn Lost.each(self, visit: fn(Str?, Setting)) {
  for setting in @settings { visit(none, setting) }
  for loss in @on_machines {
    for setting in loss.settings { visit(loss.machine, setting) }
  }
}

pub fn Fleet.new(take setup: Setup) -> Fleet { Fleet { setup, machines: Map() } }

// ## One machine

pub fn Fleet.machine_names(self) -> List<Name> { @machines.keys().sorted() }

pub fn Fleet.machine_settings(self, name: Name) -> List<MachineSetting> {
  @machine(name).visible_settings(@setup)
}

// Returns why this change would be refused, or none if it would be accepted.
pub fn Fleet.machine_refusal(self, name: Name, change: Change) -> Refusal? {
  if @machine(name).refusal(@setup, change) is some(refusal) { return refusal }
  if @has_room_for(name, change) { none } else { :too_many_machines }
}

pub fn Fleet.change_machine(edit self, name: Name, change: Change) -> Lost {
  var machine = @machine(name)
  resets = machine.change(@setup, change)
  if not @has_room_for(name, change) { fail Refusal.too_many_machines }

  if machine.own.is_empty() { @machines.swap_remove(name) } else { @machines[name] = machine }
  Lost { settings: resets }
}

fn Fleet.has_room_for(self, name: Name, change: Change) -> Bool {
  @machines.size < max_machines or @machines.has(name) or change is :release(_)
}

fn Fleet.machine(self, name: Name) -> Machine { @machines.get(name) else Machine() }

// ## The whole fleet

pub fn Fleet.write(edit self, setting: Setting) -> Lost {
  if @machines.is_empty() { return Lost { settings: @setup.write(setting) } }

  // Each machine's values have to be worked out, which for every option could take seconds.
  related = @setup.rule_set.around(setting.name)
  before = @setup.limited_to(related)
  resets = @setup.write(setting)
  after = @setup.limited_to(related)

  var losses = List<MachineLoss>()
  for name, edit machine in @machines {
    lost = machine.follow_write(before, after, setting.name)
    if not lost.is_empty() { losses.push(MachineLoss { machine: name, settings: lost }) }
  }

  @machines.retain((_, machine) => not machine.own.is_empty())
  losses.sort_by(loss => loss.machine[..])
  Lost { settings: resets, on_machines: losses }
}

pub fn Fleet.change_rules(edit self, take rule_set: RuleSet) -> Lost {
  before = copy @setup
  dropped = @setup.change_rules(rule_set)
  var losses = List<MachineLoss>()
  for name, edit machine in @machines {
    lost = machine.follow_rules(before, @setup)
    if not lost.is_empty() { losses.push(MachineLoss { machine: name, settings: lost }) }
  }

  @machines.retain((_, machine) => not machine.own.is_empty())
  losses.sort_by(loss => loss.machine[..])
  Lost { settings: dropped, on_machines: losses }
}

// Returns the settings that a change to these rules would drop.
pub fn Fleet.dropped_by(self, take rule_set: RuleSet) -> Lost {
  var trial = copy self
  trial.change_rules(rule_set)
}

// ## Snapshots

// The fleet's row comes first. Each machine has its own, since together they may be too large to
// copy.
pub type Row = fleet(Setup) | machine(Name, Machine)

pub Row is Bytes

pub Fleet is state_machine.InRows {
  fn each_row(self, save: fn(take Row)) {
    save(:fleet(@setup))
    for name, machine in @machines { save(:machine(name, machine)) }
  }

  fn restore(edit self, row: Row) {
    match row {
      :fleet(setup) => self = Fleet(setup)
      :machine(name, machine) => {
        if @machines.size >= max_machines or machine.own.is_empty() or not machine.fits(@setup) {
          panic("a snapshot has only machines that the store could hold")
        }

        @machines[name] = machine
      }
    }
  }

  // Before there were machines, a snapshot was the fleet's setup.
  fn restore_whole(edit self, saved: [u8]) -> Bool {
    self = Fleet(bytes.try_decode<Setup>(saved) else return false)
    true
  }
}
