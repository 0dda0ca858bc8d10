// Helpers for the scenes, which run the real main on a simulated network, disk and clock.
import server/scenarios { close, write_bytes }
import ./protocol { Reply, Request }
import ./values { Setting, Value }

pub const lab_rules: [u8] = embed "../lab.json"

pub const flags: [Str] = ["--listen", "127.0.0.1:8090", "--rules", "rules.json"]

// A start's arguments also apply to later starts, until one is given others.
pub const plain_start: List<Text> = flags.map(flag => Text(flag))
pub const dropping_start: List<Text> = plain_start + ["--drop-values"]

pub fn request_frame(request: Request) -> List<u8> {
  protocol.frame(protocol.encode_request(request))
}

pub fn reply_frame(reply: Reply) -> List<u8> { protocol.frame(protocol.encode_reply(reply)) }

// Sends a request on the named connection, which stays open. If no reply comes, it returns none and
// hangs up, so that a late reply isn't taken for the next one.
pub fn ask(console: Str, request: Request) -> Reply? {
  frame = write_bytes(console, request_frame(request), 5s).bytes()
  size = frame.be32(0) else {
    close(console)
    return none
  }

  expect frame.size == protocol.header_size + size
  protocol.decode_reply(frame[protocol.header_size..])
}

pub fn set(console: Str, name: Str, value: Value) -> Reply? {
  ask(console, :write(Setting { name, value }))
}

// Returns what a console is shown, as in "network_boot=true boot_delay=5".
pub fn menu(console: Str) -> Text {
  :settings(settings) = (ask(console, :fetch) else panic("no reply")) else panic("not settings")
  settings.map(setting => "{setting.name}={setting.value}").join(" ")
}
