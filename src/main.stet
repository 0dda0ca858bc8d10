// setup-store --listen HOST:PORT --rules FILE [--data FOLDER] [--drop-values]
//
// Keeps the firmware options of a fleet of machines, for consoles to fetch and change. README.md
// describes the rules file and the protocol.

import cli
import net { LocalPort, Net }
import runtime
import semaphore
import serving
import settings
import system
import server/config
import server/listener
import server/state_machine
import ./budget { Costs }
import ./new_rules
import ./rules { Option, RuleSet }
import ./store { Store }
import ./talk { Turns }

// **A start that can't listen** changes neither the rules nor a value.
claim before state_machine.execute(_, _) { net.listen returned _ }

// **Without --drop-values,** the rules only change once the store has said that they drop nothing.
claim before store.change_rules(rule_set) {
  (any cli.read<Flags>(_, _, _, _, _) returned flags { flags.drop_values })
    or any store.dropped_by(tried) returned dropped {
      identical(tried, rule_set) and dropped.is_empty()
    }
}

// **A start that's short of memory** neither listens nor changes the rules.
claim before net.listen { store.memory_wanted returned none }

data Flags is cli.Cli {
  listen: net.Address,  // where consoles connect
  rules: cli.File,      // the JSON file that defines the options
  data: cli.File?,      // the folder that the settings are saved in (data by default)
  drop_values: Bool,    // start even if these rules drop settings
}

fn load_rules(file: Path) -> RuleSet {
  options = settings.json_file<List<Option>>(file)
  RuleSet.new(options) catch problem { fail config.exit_error(2, "{file}: {problem}") }
}

fn check_memory(rule_set: RuleSet, limit: Size) {
  wanted = store.memory_wanted(rule_set, limit) else return
  size = wanted.ceil_div(1 << 20)
  fail config.exit_error(
    1,
    "memory is short: these rules and data need STET_MEMORY={size}M or more",
  )
}

fn serve(address: net.Address, rule_set: RuleSet, max_consoles: Int) {
  // New rules may drop values for good, so they wait until the store has its address.
  socket = net.listen(address.host, address.port)
  port = LocalPort.of_conn(socket) else panic("a TCP listener has a port")
  new_rules.put_to_use(rule_set)
  gates = rule_set.gates()

  // From here on, log lines are dropped if they aren't read in time.
  _serving = serving.begin()
  Console.line("listening on {address.line_with_port(port)}")
  listener.serve_on(
    socket,
    talk.listener_options(max_consoles),
    () => Net.accept(socket),
    connection => talk.handle_connection(edit connection, gates),
    on_end: (_, _) => {},  // The protocol has no message for a console that's cut off.
  )
}

// README.md lists the exit codes.
fn main() {
  system.private_file_modes()  // so that this machine's other users can't read what it saves
  flags = cli.read<Flags>("setup-store")
  rule_set = load_rules(flags.rules.path())
  folder: Path = flags.data?.path() else "data"
  memory_limit = runtime.read(:memory_limit) else Size.max_items()
  costs = Costs(rule_set)
  turns = semaphore.Semaphore.new(costs.max_hiding_writes(memory_limit))
  with Store = state_machine.new(), Turns = turns {
    store.run(folder, costs.max_own_values(memory_limit), () => {
      check_memory(rule_set, memory_limit)
      if not flags.drop_values { new_rules.check_nothing_is_dropped(rule_set) }
      serve(flags.listen, rule_set, costs.max_consoles(memory_limit))
    })
  }
}
