// Keeps the Fleet in memory and saves it as a log of commands. Commands and queries run one at a
// time, and nobody is told of a change until it's on disk.
import bytes { Bytes }
import error
import logging
import server/state_machine
import ./fleet { Fleet, Lost }
import ./rules { RuleSet }
import ./setup { Refusal, Setup }
import ./values { Setting }

// A change of rules is logged too, so a restart replays each write under the rules of its time.
pub type Command = write(Setting) | change_rules(RuleSet)

pub Command is Bytes

pub type Query = visible_settings | rule_set | dropped_by(RuleSet)

pub type Found = visible_settings(List<Setting>) | rule_set(RuleSet) | dropped(Lost)

pub shared port Store = state_machine.Machine<Fleet, Command, Query, Lost, Refusal, Found>

// Loads what was saved in `folder`, and keeps the store open while `serve` runs. Until `use_rules`
// is called, it has the rules that were saved, and a new store has no options.
pub fn run(folder: Path, serve: concurrent fn() fails error.Error) {
  state_machine.run(
    Store,
    folder,
    () => Fleet(Setup(RuleSet.empty())),
    execute: (fleet, command) => execute(edit fleet, command),
    look_up: look_up,
    serve: serve,
    precheck: precheck,
  )
}

pub fn write(setting: Setting) -> Lost { state_machine.execute(Store, :write(setting)) }

pub fn visible_settings() -> List<Setting> {
  :visible_settings(settings) = state_machine.look_up(Store, :visible_settings)
    else panic("a query gets its own kind of result")
  settings
}

// Returns the settings that `use_rules` would drop, and changes nothing.
pub fn dropped_by(rule_set: RuleSet) -> Lost {
  if has_rules(rule_set) { return Lost { settings: [] } }

  :dropped(lost) = state_machine.look_up(Store, :dropped_by(rule_set))
    else panic("a query gets its own kind of result")
  lost
}

// If the rules haven't changed this writes nothing, so the store can start on a full disk.
pub fn use_rules(rule_set: RuleSet) {
  if has_rules(rule_set) { return }

  lost = state_machine.execute(Store, :change_rules(rule_set)) catch Refusal(_) {
    panic("only a write can be refused")
  }

  logging.info("rules changed")
  for setting in lost.settings {
    logging.warn("value dropped by new rules", [
      ("option", "{setting.name}"),
      ("was", "{setting.value}"),
    ])
  }
}

fn has_rules(rule_set: RuleSet) -> Bool {
  state_machine.look_up(Store, :rule_set) == :rule_set(rule_set)
}

fn execute(edit fleet: Fleet, command: Command) -> Lost {
  match command {
    :write(setting) => fleet.write(setting)
    :change_rules(rule_set) => fleet.change_rules(rule_set)
  }
}

// Keeps refused writes out of the log on disk.
fn precheck(fleet: Fleet, command: Command) {
  if command is :write(setting) and fleet.setup.refusal(setting) is some(refusal) { fail refusal }
}

fn look_up(fleet: Fleet, query: Query) -> Found {
  match query {
    :visible_settings => :visible_settings(fleet.setup.visible_settings())
    :rule_set => :rule_set(fleet.setup.rule_set)
    :dropped_by(rule_set) => :dropped(fleet.dropped_by(rule_set))
  }
}
