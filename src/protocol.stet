// The messages between a console and the store, and their bytes. README.md gives the format.
import cursor { Cursor }
import leb128
import ./values { Setting, Value }

pub type Request = fetch | write(Setting)

pub type Reply =
  | settings(List<Setting>)
  | accepted(reset: List<Text>)
  | hidden
  | unknown_option
  | invalid_value
  | try_later    // The store couldn't do it just now, and nothing has changed.
  | unconfirmed  // The write may or may not have been saved.
  | malformed

// A message has an unknown tag, text that isn't UTF-8, or bytes after its end.
pub data Malformed {}

// ## Frames

pub const header_size = 4

// Puts a message's size in front of it.
pub fn frame(message: [u8]) -> List<u8> {
  var out = List<u8>()
  out.put_be32(u32(message.size))
  out.extend(message)
  out
}

// ## Requests

pub fn encode_request(request: Request) -> List<u8> {
  match request {
    :fetch => [0x01]
    :write(setting) => {
      var out: List<u8> = [0x02]
      put_setting(edit out, setting)
      out
    }
  }
}

pub fn decode_request(message: [u8]) -> Request fails cursor.Error | Malformed {
  var input = cursor.new(message)
  request: Request = match input.u8() {
    0x01 => :fetch
    0x02 => :write(read_setting(edit input))
    else => fail Malformed {}
  }

  if not input.is_at_end() { fail Malformed {} }
  request
}

// ## Replies

pub fn encode_reply(reply: Reply) -> List<u8> {
  match reply {
    :settings(settings) => {
      var out: List<u8> = [0x81]
      put_settings(edit out, settings)
      out
    }
    :accepted(reset) => {
      var out: List<u8> = [0x82]
      put_texts(edit out, reset)
      out
    }
    :hidden => [0xe0]
    :unknown_option => [0xe1]
    :invalid_value => [0xe2]
    :try_later => [0xf0]
    :unconfirmed => [0xf1]
    :malformed => [0xff]
  }
}

pub fn decode_reply(message: [u8]) -> Reply fails cursor.Error | Malformed {
  var input = cursor.new(message)
  reply: Reply = match input.u8() {
    0x81 => :settings(read_settings(edit input))
    0x82 => :accepted(read_texts(edit input))
    0xe0 => :hidden
    0xe1 => :unknown_option
    0xe2 => :invalid_value
    0xf0 => :try_later
    0xf1 => :unconfirmed
    0xff => :malformed
    else => fail Malformed {}
  }

  if not input.is_at_end() { fail Malformed {} }
  reply
}

// ## Text

fn put_text(edit out: List<u8>, text: Str) { cursor.put_length_prefixed(edit out, text.bytes) }

fn read_text(edit input: Cursor) -> Text {
  copy (input.length_prefixed().utf8() else fail Malformed {})
}

fn put_texts(edit out: List<u8>, texts: [Text]) {
  leb128.put(edit out, u64(texts.size))
  for text in texts { put_text(edit out, text) }
}

fn read_texts(edit input: Cursor) -> List<Text> {
  count = input.varint_size()
  var texts = List<Text>()
  for _ in 0..count { texts.push(read_text(edit input)) }
  texts
}

// ## Values

fn put_value(edit out: List<u8>, value: Value) {
  match value {
    :flag(is_on) => out.push(if is_on { 1 } else { 0 })
    :number(number) => {
      out.push(2)
      leb128.put_zigzag(edit out, number)
    }
    :choice(choice) => {
      out.push(3)
      put_text(edit out, choice)
    }
  }
}

fn read_value(edit input: Cursor) -> Value {
  match input.u8() {
    0 => :flag(false)
    1 => :flag(true)
    2 => :number(input.zigzag_varint())
    3 => :choice(read_text(edit input))
    else => fail Malformed {}
  }
}

// ## Settings

fn put_setting(edit out: List<u8>, setting: Setting) {
  put_text(edit out, setting.name)
  put_value(edit out, setting.value)
}

fn read_setting(edit input: Cursor) -> Setting {
  name = read_text(edit input)
  Setting { name, value: read_value(edit input) }
}

fn put_settings(edit out: List<u8>, settings: [Setting]) {
  leb128.put(edit out, u64(settings.size))
  for setting in settings { put_setting(edit out, setting) }
}

fn read_settings(edit input: Cursor) -> List<Setting> {
  count = input.varint_size()
  var settings = List<Setting>()
  for _ in 0..count { settings.push(read_setting(edit input)) }
  settings
}
