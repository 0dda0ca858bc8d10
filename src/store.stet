// Keeps the Fleet in memory and saves it as a log of commands. Commands and queries run one at a
// time, and nobody is told of a change until it's on disk.
import bytes { Bytes }
import error
import server/state_machine
import ./budget
import ./fleet { Fleet, Lost, Refusal }
import ./rules { RuleSet }
import ./setup { Setup }
import ./values { Change, MachineSetting, Name, Setting }

// A change of rules is logged too, so a restart replays each write under the rules of its time.
pub type Command =
  | write(Setting)
  | change_machine(Name, Change)
  | change_rules(RuleSet)
  | copy_machine(source: Name, target: Name)

pub Command is Bytes

// The commands that a console may give. Only a start can change the rules.
pub type Update =
  | write(Setting)
  | change_machine(Name, Change)
  | copy_machine(source: Name, target: Name)

pub type Query =
  | visible_settings
  | machine_settings(Name)
  | machine_names
  | rule_set
  | dropped_by(RuleSet)
  | memory_wanted(RuleSet, limit: Size)

pub type Found =
  | visible_settings(List<Setting>)
  | machine_settings(List<MachineSetting>)
  | machine_names(List<Name>)
  | rule_set(RuleSet)
  | dropped(Lost)
  | memory_wanted(Int?)

// Why a command isn't run.
pub type Objection = refused(Refusal) | memory_is_full

pub shared port Store = state_machine.Machine<Fleet, Command, Query, Lost, Objection, Found>

// Loads what was saved in `folder`, and keeps the store open while `serve` runs. Until
// `change_rules` is called, it has the rules that were saved, and a new store has no options.
pub fn run(folder: Path, max_own_values: Int, serve: concurrent fn() fails error.Error) {
  state_machine.run(
    Store,
    folder,
    () => Fleet(Setup(RuleSet.empty())),
    config: state_machine.Config<Command> { may_grow: may_grow(_) },
    execute: (fleet, command) => execute(edit fleet, command) catch e { fail Objection.refused(e) },
    look_up: look_up,
    serve: serve,
    precheck: (fleet, command) => precheck(fleet, command, max_own_values),
  )
}

// ## Commands

pub fn apply(update: Update) -> Lost {
  submit(match update {
    :write(setting) => :write(setting)
    :change_machine(machine, change) => :change_machine(machine, change)
    :copy_machine(source, target) => :copy_machine(source, target)
  })
}

// Returns the settings that were dropped.
pub fn change_rules(rule_set: RuleSet) -> Lost {
  submit(:change_rules(rule_set)) catch Refusal(_) { panic("only a write can be refused") }
}

// An error has an HTTP status, though no console sees it. This one is Insufficient Storage, which
// state_machine also gives for a full disk, and it counts as having had no effect.
const insufficient_storage = 507

// Fails with a Refusal, or with an error if the command doesn't fit in memory or can't be saved.
fn submit(take command: Command) -> Lost {
  state_machine.execute(Store, command) catch Objection(objection) {
    match objection {
      :refused(refusal) => fail refusal
      :memory_is_full =>
        fail error.new(insufficient_storage, "memory is full, so nothing was saved")
    }
  }
}

// Keeps writes that are refused, or don't fit, out of the log on disk. So a restart replays the
// rest whatever memory it has.
fn precheck(fleet: Fleet, command: Command, max_own_values: Int) {
  if refusal_of(fleet, command) is some(refusal) { fail Objection.refused(refusal) }
  if not has_memory_for(fleet, command, max_own_values) { fail Objection.memory_is_full }
}

fn refusal_of(fleet: Fleet, command: Command) -> Refusal? {
  match command {
    :write(setting) => :bad_write(try fleet.setup.refusal(setting))
    :change_machine(machine, change) => fleet.machine_refusal(machine, change)
    :change_rules(_) => none
    :copy_machine(source, target) => fleet.copy_refusal(source, target)
  }
}

// A release adds nothing, and a start has checked the memory for its rules already.
fn has_memory_for(fleet: Fleet, command: Command, max_own_values: Int) -> Bool {
  match command {
    :write(setting) => budget.has_memory_for_fleet_write(fleet, setting, max_own_values)
    :change_machine(_, :write(_)) | :copy_machine(_, _) =>
      budget.has_memory_for_machine_change(fleet, max_own_values)
    :change_machine(_, :release(_)) | :change_rules(_) => true
  }
}

// When memory is short, a release is still accepted, so that a console can make room.
fn may_grow(command: Command) -> Bool { command is not :change_machine(_, :release(_)) }

fn execute(edit fleet: Fleet, command: Command) -> Lost {
  match command {
    :write(setting) => fleet.write(setting) catch reason { fail Refusal.bad_write(reason) }
    :change_machine(machine, change) => fleet.change_machine(machine, change)
    :change_rules(rule_set) => fleet.change_rules(rule_set)
    :copy_machine(source, target) => fleet.copy_machine(source, target)
  }
}

// ## Queries

pub fn visible_settings() -> List<Setting> {
  :visible_settings(settings) = ask(:visible_settings) else wrong_kind()
  settings
}

pub fn machine_settings(machine: Name) -> List<MachineSetting> {
  :machine_settings(settings) = ask(:machine_settings(machine)) else wrong_kind()
  settings
}

pub fn machine_names() -> List<Name> {
  :machine_names(names) = ask(:machine_names) else wrong_kind()
  names
}

pub fn has_rules(rule_set: RuleSet) -> Bool { ask(:rule_set) == :rule_set(rule_set) }

// Returns the settings that `change_rules` would drop, and changes nothing.
pub fn dropped_by(rule_set: RuleSet) -> Lost {
  if has_rules(rule_set) { return Lost { settings: [] } }

  :dropped(lost) = ask(:dropped_by(rule_set)) else wrong_kind()
  lost
}

// Returns the memory that it takes to serve the saved data under these rules, if that's over the
// limit.
pub fn memory_wanted(rule_set: RuleSet, limit: Size) -> Int? {
  :memory_wanted(wanted) = ask(:memory_wanted(rule_set, limit)) else wrong_kind()
  wanted
}

fn ask(take query: Query) -> Found { state_machine.look_up(Store, query) }

fn wrong_kind() -> never { panic("a query gets its own kind of result") }

fn look_up(fleet: Fleet, query: Query) -> Found {
  match query {
    :visible_settings => :visible_settings(fleet.setup.visible_settings())
    :machine_settings(machine) => :machine_settings(fleet.machine_settings(machine))
    :machine_names => :machine_names(fleet.machine_names())
    :rule_set => :rule_set(fleet.setup.rule_set)
    :dropped_by(rule_set) => :dropped(fleet.dropped_by(rule_set))
    :memory_wanted(rule_set, limit) => :memory_wanted(budget.memory_wanted(fleet, rule_set, limit))
  }
}
