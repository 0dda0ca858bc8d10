// Keeps the Setup in memory and saves it as a log of commands. Commands and queries run one at a
// time, and nobody is told of a change until it's on disk.
import bytes { Bytes }
import error
import server/state_machine
import ./rules { RuleSet }
import ./setup { Refusal, Setup }
import ./values { Setting }

pub type Command = write(Setting)

pub Command is Bytes

pub type Query = visible_settings

pub shared port Store =
  state_machine.Machine<Setup, Command, Query, List<Setting>, Refusal, List<Setting>>

// Loads what was saved in `folder`, and keeps the store open while `serve` runs.
pub fn run(folder: Path, rule_set: RuleSet, serve: concurrent fn() fails error.Error) {
  state_machine.run(
    Store,
    folder,
    () => Setup.new(rule_set),
    execute: (setup, command) => execute(edit setup, command),
    look_up: (setup, _) => setup.visible_settings(),
    serve: serve,
    precheck: precheck,
  )
}

// Returns the options that were reset, with the values that they lost.
pub fn write(setting: Setting) -> List<Setting> { state_machine.execute(Store, :write(setting)) }

pub fn visible_settings() -> List<Setting> { state_machine.look_up(Store, :visible_settings) }

fn execute(edit setup: Setup, command: Command) -> List<Setting> {
  match command {
    :write(setting) => setup.write(setting)
  }
}

// Keeps refused writes out of the log on disk.
fn precheck(setup: Setup, command: Command) {
  match command {
    :write(setting) => if setup.refusal(setting) is some(refusal) { fail refusal }
  }
}
