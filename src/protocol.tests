test "a request reads back" (request: Request) {
  expect decode_request(encode_request(request)) == request
}

test "a reply reads back" (reply: Reply) { expect decode_reply(encode_reply(reply)) == reply }

test "a frame begins with its message's size" {
  expect frame(encode_request(:fetch)) == [0, 0, 0, 1, 0x01]
  expect frame(List.filled(258, u8(7)))[..5] == [0, 0, 1, 2, 7]
}

test "each kind of value, worked by hand" {
  settings: List<Setting> = [
    Setting { name: "a", value: :flag(false) },
    Setting { name: "b", value: :flag(true) },
    Setting { name: "c", value: :number(-65) },
    Setting { name: "d", value: :choice("xy") },
  ]
  message: List<u8> = [0x81, 4, 1, 'a', 0, 1, 'b', 1, 1, 'c', 2, 0x81, 1, 1, 'd', 3, 2, 'x', 'y']
  expect encode_reply(:settings(settings)) == message
  expect decode_reply(message) == :settings(settings)
}

test "a write, worked by hand" {
  request = Request.write(Setting { name: "on", value: :number(30) })
  expect encode_request(request) == [0x02, 2, 'o', 'n', 2, 60]
  expect decode_request([0x02, 2, 'o', 'n', 2, 60]) == request
}

test "each request for a machine, worked by hand" {
  write = Change.write(Setting { name: "on", value: :number(8) })
  (request, message) = each<(Request, List<u8>)>(
    (:fetch_machine("pc"), [0x03, 2, 'p', 'c']),
    (:change_machine("pc", write), [0x04, 2, 'p', 'c', 2, 'o', 'n', 2, 16]),
    (:change_machine("pc", :release("on")), [0x05, 2, 'p', 'c', 2, 'o', 'n']),
    (:list_machines, [0x06]),
    (:copy_machine("pc", "m"), [0x07, 2, 'p', 'c', 1, 'm']),
  )
  expect encode_request(request) == message
}

test "a machine's settings, worked by hand" {
  settings: List<MachineSetting> = [
    MachineSetting { setting: Setting { name: "a", value: :flag(false) }, is_own: true },
    MachineSetting { setting: Setting { name: "b", value: :number(1) }, is_own: false },
  ]
  expect encode_reply(:machine_settings(settings)) == [0x83, 2, 1, 'a', 0, 1, 1, 'b', 2, 2, 0]
  expect decode_reply([0x83, 1, 1, 'a', 0, 2]) fails Malformed {}
}

test "each reply has the tag that README.md gives it" {
  (reply, message) = each<(Reply, List<u8>)>(
    (:accepted(["a", "bc"]), [0x82, 2, 1, 'a', 2, 'b', 'c']),
    (:machines(["a", "bc"]), [0x84, 2, 1, 'a', 2, 'b', 'c']),
    (:hidden, [0xe0]),
    (:unknown_option, [0xe1]),
    (:invalid_value, [0xe2]),
    (:invalid_machine, [0xe3]),
    (:too_many_machines, [0xe4]),
    (:try_later, [0xf0]),
    (:unconfirmed, [0xf1]),
    (:malformed, [0xff]),
  )
  expect encode_reply(reply) == message
}

test "a message that's cut short, too long or of an unknown kind isn't read" {
  expect decode_request([]) fails cursor.Error { .. }
  expect decode_request([0x01, 0]) fails Malformed {}
  expect decode_request([0x02, 1, 0xff, 0]) fails Malformed {}
  expect decode_request([0x81]) fails Malformed {}
  expect decode_reply([0x81, 0xff, 0xff, 0xff, 0x7f]) fails cursor.Error { .. }
  expect decode_reply([0x01]) fails Malformed {}
  expect decode_reply([0x81, 0, 0]) fails Malformed {}
  expect decode_reply([0x81, 1, 1, 'a', 4]) fails Malformed {}
}
