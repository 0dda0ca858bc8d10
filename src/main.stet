// setup-store --listen HOST:PORT --rules FILE [--data FOLDER]
//
// Keeps the firmware options of a fleet of machines, for consoles to fetch and change. README.md
// describes the rules file and the protocol.

import cli
import net { LocalPort, Net }
import serving
import settings
import system
import server/config
import server/listener
import server/state_machine
import ./rules { Option, RuleSet }
import ./store { Store }
import ./talk

// **A start that can't listen** changes neither the rules nor a value.
claim before state_machine.execute(_, _) { net.listen returned _ }

data Flags is cli.Cli {
  listen: net.Address,  // where consoles connect
  rules: cli.File,      // the JSON file that defines the options
  data: cli.File?,      // the folder that the settings are saved in (data by default)
}

fn load_rules(file: Path) -> RuleSet {
  options = settings.json_file<List<Option>>(file)
  RuleSet.new(options) catch problem { fail config.exit_error(2, "{file}: {problem}") }
}

fn serve(address: net.Address, rule_set: RuleSet) {
  // New rules may drop values for good, so they wait until the store has its address.
  socket = net.listen(address.host, address.port)
  port = LocalPort.of_conn(socket) else panic("a TCP listener has a port")
  store.use_rules(rule_set)

  // From here on, log lines are dropped if they aren't read in time.
  _serving = serving.begin()
  Console.line("listening on {address.line_with_port(port)}")
  listener.serve_on(
    socket,
    talk.listener_options(rule_set.options.size),
    () => Net.accept(socket),
    connection => talk.handle_connection(edit connection),
    talk.send_goodbye,
  )
}

// The exit code is 2 for a bad flag or rule set, 3 if the data is in use, 4 if it's damaged, and 1
// for any other failure.
fn main() {
  system.private_file_modes()  // so that this machine's other users can't read what it saves
  flags = cli.read<Flags>("setup-store")
  rule_set = load_rules(flags.rules.path())
  folder: Path = flags.data?.path() else "data"
  with Store = state_machine.new() { store.run(folder, () => serve(flags.listen, rule_set)) }
}
