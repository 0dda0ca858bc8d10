// How the consoles in a scene talk to the store.
import server/scenarios { close, write_bytes }
import ./protocol { Reply, Request }
import ./values { Setting, Value }

pub fn write_of(name: Str, value: Value) -> Request { :write(Setting { name, value }) }

pub fn write_on(machine: Str, name: Str, value: Value) -> Request {
  :change_machine(machine, :write(Setting { name, value }))
}

pub fn request_frame(request: Request) -> List<u8> {
  protocol.frame(protocol.encode_request(request))
}

pub fn reply_frame(reply: Reply) -> List<u8> { protocol.frame(protocol.encode_reply(reply)) }

// Sends a request on the named connection, which stays open. If no reply comes, it returns none and
// hangs up, so that a late reply isn't taken for the next one.
pub fn ask(console: Str, request: Request) -> Reply? {
  protocol.decode_reply(try ask_bytes(console, protocol.encode_request(request)))
}

pub fn ask_bytes(console: Str, message: [u8]) -> List<u8>? {
  frame = write_bytes(console, protocol.frame(message), 5s).bytes()
  size = frame.be32(0) else {
    close(console)
    return none
  }

  expect frame.size == protocol.header_size + size
  copy frame[protocol.header_size..]
}

pub fn set(console: Str, name: Str, value: Value) -> Reply? { ask(console, write_of(name, value)) }

// Gives settings as in "network_boot=true boot_delay=5".
pub fn menu_text(settings: [Setting]) -> Text {
  settings.map(setting => "{setting.name}={setting.value}").join(" ")
}

// Returns what a console is shown.
pub fn menu(console: Str) -> Text {
  :settings(settings) = (ask(console, :fetch) else panic("no reply")) else panic("not settings")
  menu_text(settings)
}

// ## Machines

pub fn set_on(machine: Str, name: Str, value: Value) -> Reply? {
  ask("machines", write_on(machine, name, value))
}

pub fn release(machine: Str, name: Str) -> Reply? {
  ask("machines", :change_machine(machine, :release(name)))
}

pub fn copy_machine(source: Str, target: Str) -> Reply? {
  ask("machines", :copy_machine(source, target))
}

// Returns what a machine shows, as `menu` does, with a star after each own value.
pub fn menu_of(machine: Str) -> Text {
  reply = ask("machines", :fetch_machine(machine)) else panic("no reply")
  :machine_settings(settings) = reply else panic("not a machine's settings")
  settings
    .map(each => "{each.setting.name}={each.setting.value}" + if each.is_own { "*" } else { "" })
    .join(" ")
}

pub fn listed_machines() -> List<Text> {
  :machines(names) = (ask("machines", :list_machines) else panic("no reply")) else panic("no list")
  names
}
