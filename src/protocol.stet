// The messages between a console and the store, and their bytes. README.md gives the format.
//
// Each part of a message has a spec function that gives its bytes. Its writer claims to append
// those, and its reader claims that if they come next, it returns the same value and passes them.
must only panic explicitly

import cursor { Cursor }
import leb128
import ./values { Change, MachineSetting, Setting, Value }

// A machine's name is any text here, since a bad one is refused and doesn't end the connection.
pub type Request =
  | fetch
  | write(Setting)
  | fetch_machine(machine: Text)
  | change_machine(machine: Text, change: Change)
  | list_machines
  | copy_machine(source: Text, target: Text)

pub type Reply =
  | settings(List<Setting>)
  | accepted(reset: List<Text>)
  | machine_settings(List<MachineSetting>)
  | machines(List<Text>)
  | hidden
  | unknown_option
  | invalid_value
  | invalid_machine
  | too_many_machines
  | try_later    // The store couldn't do it just now, and nothing has changed.
  | unconfirmed  // The write may or may not have been saved.
  | malformed

// A message has an unknown tag, text that isn't UTF-8, or bytes after its end.
pub data Malformed {}

// **Round trips.** Decoding an encoded request or reply gives back the same message.
pub proof fn request_reads_back(request: Request) {
  claim decode_request(encode_request(request)) == request
}

pub proof fn reply_reads_back(reply: Reply) { claim decode_reply(encode_reply(reply)) == reply }

// ## Frames

pub const header_size = 4

// Puts a message's size in front of it.
pub fn frame(message: [u8]) -> List<u8> {
  require message.size < 1 << 32
  claim result.be32(0) == u32(message.size) and result[header_size..] == message

  var out = List<u8>()
  out.put_be32(u32(message.size))
  out.extend(message)
  out
}

// ## Requests

pub fn encode_request(request: Request) -> List<u8> {
  match request {
    :fetch => [0x01]
    :write(setting) => {
      var out: List<u8> = [0x02]
      put_setting(edit out, setting)
      out
    }
    :fetch_machine(machine) => {
      var out: List<u8> = [0x03]
      put_text(edit out, machine)
      out
    }
    :change_machine(machine, :write(setting)) => {
      var out: List<u8> = [0x04]
      put_text(edit out, machine)
      put_setting(edit out, setting)
      out
    }
    :change_machine(machine, :release(option)) => {
      var out: List<u8> = [0x05]
      put_text(edit out, machine)
      put_text(edit out, option)
      out
    }
    :list_machines => [0x06]
    :copy_machine(source, target) => {
      var out: List<u8> = [0x07]
      put_text(edit out, source)
      put_text(edit out, target)
      out
    }
  }
}

pub fn decode_request(message: [u8]) -> Request fails cursor.Error | Malformed {
  var input = cursor.new(message)
  request: Request = match input.u8() {
    0x01 => :fetch
    0x02 => :write(read_setting(edit input))
    0x03 => :fetch_machine(read_text(edit input))
    0x04 => :change_machine(read_text(edit input), :write(read_setting(edit input)))
    0x05 => :change_machine(read_text(edit input), :release(read_text(edit input)))
    0x06 => :list_machines
    0x07 => :copy_machine(read_text(edit input), read_text(edit input))
    else => fail Malformed {}
  }

  if not input.is_at_end() { fail Malformed {} }
  request
}

// ## Replies

pub fn encode_reply(reply: Reply) -> List<u8> {
  match reply {
    :settings(settings) => {
      var out: List<u8> = [0x81]
      put_settings(edit out, settings)
      out
    }
    :accepted(reset) => {
      var out: List<u8> = [0x82]
      put_texts(edit out, reset)
      out
    }
    :machine_settings(settings) => {
      var out: List<u8> = [0x83]
      put_machine_settings(edit out, settings)
      out
    }
    :machines(names) => {
      var out: List<u8> = [0x84]
      put_texts(edit out, names)
      out
    }
    :hidden => [0xe0]
    :unknown_option => [0xe1]
    :invalid_value => [0xe2]
    :invalid_machine => [0xe3]
    :too_many_machines => [0xe4]
    :try_later => [0xf0]
    :unconfirmed => [0xf1]
    :malformed => [0xff]
  }
}

pub fn decode_reply(message: [u8]) -> Reply fails cursor.Error | Malformed {
  var input = cursor.new(message)
  reply: Reply = match input.u8() {
    0x81 => :settings(read_settings(edit input))
    0x82 => :accepted(read_texts(edit input))
    0x83 => :machine_settings(read_machine_settings(edit input))
    0x84 => :machines(read_texts(edit input))
    0xe0 => :hidden
    0xe1 => :unknown_option
    0xe2 => :invalid_value
    0xe3 => :invalid_machine
    0xe4 => :too_many_machines
    0xf0 => :try_later
    0xf1 => :unconfirmed
    0xff => :malformed
    else => fail Malformed {}
  }

  if not input.is_at_end() { fail Malformed {} }
  reply
}

// ## Text

spec fn text_bytes(text: Str) -> List<u8> { leb128.encoding(text.size) + text.bytes }

fn put_text(edit out: List<u8>, text: Str) {
  claim out == old out + text_bytes(text)

  cursor.put_length_prefixed(edit out, text.bytes)
}

fn read_text(edit input: Cursor) -> Text {
  claim every text: Text {
    if (old input.rest).starts_with(text_bytes(text)) {
      succeeds and result == text and old input.rest == text_bytes(text) + input.rest
    }
  }

  copy (input.length_prefixed().utf8() else fail Malformed {})
}

spec fn texts_bytes(texts: [Text]) -> List<u8> {
  leb128.encoding(texts.size) + texts.flat_map(text => text_bytes(text))
}

fn put_texts(edit out: List<u8>, texts: [Text]) {
  claim out == old out + texts_bytes(texts)

  leb128.put(edit out, u64(texts.size))
  for i, text in texts {
    invariant out
      == old out + leb128.encoding(texts.size) + texts[..i].flat_map(text => text_bytes(text))

    put_text(edit out, text)
  }
}

fn read_texts(edit input: Cursor) -> List<Text> {
  claim every texts: List<Text> {
    if (old input.rest).starts_with(texts_bytes(texts)) {
      succeeds and result == texts and old input.rest == texts_bytes(texts) + input.rest
    }
  }

  count = input.varint_size()
  var found = List<Text>()
  for i in 0..count {
    invariant every texts: List<Text> {
      if (old input.rest).starts_with(texts_bytes(texts)) {
        count == texts.size
          and found == texts[..i]
          and old input.rest
            == leb128.encoding(count) + texts[..i].flat_map(text => text_bytes(text)) + input.rest
      }
    }

    found.push(read_text(edit input))
  }

  found
}

// ## Values

spec fn value_bytes(value: Value) -> List<u8> {
  match value {
    :flag(is_on) => if is_on { [1] } else { [0] }
    :number(number) => [2] + leb128.encoding(Int(leb128.zigzag(number)))
    :choice(choice) => [3] + text_bytes(choice)
  }
}

fn put_value(edit out: List<u8>, value: Value) {
  claim out == old out + value_bytes(value)

  match value {
    :flag(is_on) => out.push(if is_on { 1 } else { 0 })
    :number(number) => {
      out.push(2)
      leb128.put_zigzag(edit out, number)
    }
    :choice(choice) => {
      out.push(3)
      put_text(edit out, choice)
    }
  }
}

fn read_value(edit input: Cursor) -> Value {
  claim every value: Value {
    if (old input.rest).starts_with(value_bytes(value)) {
      succeeds and result == value and old input.rest == value_bytes(value) + input.rest
    }
  }

  match input.u8() {
    0 => :flag(false)
    1 => :flag(true)
    2 => :number(input.zigzag_varint())
    3 => :choice(read_text(edit input))
    else => fail Malformed {}
  }
}

// ## Settings

spec fn setting_bytes(setting: Setting) -> List<u8> {
  text_bytes(setting.name) + value_bytes(setting.value)
}

fn put_setting(edit out: List<u8>, setting: Setting) {
  claim out == old out + setting_bytes(setting)

  put_text(edit out, setting.name)
  put_value(edit out, setting.value)
}

fn read_setting(edit input: Cursor) -> Setting {
  claim every setting: Setting {
    if (old input.rest).starts_with(setting_bytes(setting)) {
      succeeds and result == setting and old input.rest == setting_bytes(setting) + input.rest
    }
  }

  name = read_text(edit input)
  Setting { name, value: read_value(edit input) }
}

spec fn settings_bytes(settings: [Setting]) -> List<u8> {
  leb128.encoding(settings.size) + settings.flat_map(setting_bytes)
}

fn put_settings(edit out: List<u8>, settings: [Setting]) {
  claim out == old out + settings_bytes(settings)

  leb128.put(edit out, u64(settings.size))
  for i, setting in settings {
    invariant out
      == old out + leb128.encoding(settings.size) + settings[..i].flat_map(setting_bytes)

    put_setting(edit out, setting)
  }
}

fn read_settings(edit input: Cursor) -> List<Setting> {
  claim every settings: List<Setting> {
    if (old input.rest).starts_with(settings_bytes(settings)) {
      succeeds and result == settings and old input.rest == settings_bytes(settings) + input.rest
    }
  }

  count = input.varint_size()
  var found = List<Setting>()
  for i in 0..count {
    invariant every settings: List<Setting> {
      if (old input.rest).starts_with(settings_bytes(settings)) {
        count == settings.size
          and found == settings[..i]
          and old input.rest
            == leb128.encoding(count) + settings[..i].flat_map(setting_bytes) + input.rest
      }
    }

    found.push(read_setting(edit input))
  }

  found
}

// ## A machine's settings

spec fn machine_setting_bytes(each: MachineSetting) -> List<u8> {
  setting_bytes(each.setting) + if each.is_own { [1] } else { [0] }
}

fn put_machine_setting(edit out: List<u8>, each: MachineSetting) {
  claim out == old out + machine_setting_bytes(each)

  put_setting(edit out, each.setting)
  out.push(if each.is_own { 1 } else { 0 })
}

fn read_machine_setting(edit input: Cursor) -> MachineSetting {
  claim every each: MachineSetting {
    if (old input.rest).starts_with(machine_setting_bytes(each)) {
      succeeds and result == each and old input.rest == machine_setting_bytes(each) + input.rest
    }
  }

  setting = read_setting(edit input)
  match input.u8() {
    0 => MachineSetting { setting, is_own: false }
    1 => MachineSetting { setting, is_own: true }
    else => fail Malformed {}
  }
}

spec fn machine_settings_bytes(settings: [MachineSetting]) -> List<u8> {
  leb128.encoding(settings.size) + settings.flat_map(machine_setting_bytes)
}

fn put_machine_settings(edit out: List<u8>, settings: [MachineSetting]) {
  claim out == old out + machine_settings_bytes(settings)

  leb128.put(edit out, u64(settings.size))
  for i, setting in settings {
    invariant out
      == old out + leb128.encoding(settings.size) + settings[..i].flat_map(machine_setting_bytes)

    put_machine_setting(edit out, setting)
  }
}

fn read_machine_settings(edit input: Cursor) -> List<MachineSetting> {
  claim every settings: List<MachineSetting> {
    if (old input.rest).starts_with(machine_settings_bytes(settings)) {
      succeeds
        and result == settings
        and old input.rest == machine_settings_bytes(settings) + input.rest
    }
  }

  count = input.varint_size()
  var found = List<MachineSetting>()
  for i in 0..count {
    invariant every settings: List<MachineSetting> {
      if (old input.rest).starts_with(machine_settings_bytes(settings)) {
        count == settings.size
          and found == settings[..i]
          and old input.rest
            == leb128.encoding(count) + settings[..i].flat_map(machine_setting_bytes) + input.rest
      }
    }

    found.push(read_machine_setting(edit input))
  }

  found
}
