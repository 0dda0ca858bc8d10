test "a request reads back" (request: Request) {
  expect decode_request(encode_request(request)) == request
}

test "a reply reads back" (reply: Reply) { expect decode_reply(encode_reply(reply)) == reply }

test "a frame begins with its message's size" {
  expect frame(encode_request(:fetch)) == [0, 0, 0, 1, 0x01]
  expect frame(List.filled(258, u8(7)))[..5] == [0, 0, 1, 2, 7]
}

test "each kind of value, worked by hand" {
  settings: List<Setting> = [
    Setting { name: "a", value: :flag(false) },
    Setting { name: "b", value: :flag(true) },
    Setting { name: "c", value: :number(-65) },
    Setting { name: "d", value: :choice("xy") },
  ]
  message: List<u8> = [0x81, 4, 1, 'a', 0, 1, 'b', 1, 1, 'c', 2, 0x81, 1, 1, 'd', 3, 2, 'x', 'y']
  expect encode_reply(:settings(settings)) == message
  expect decode_reply(message) == :settings(settings)
}

test "a message that's cut short, too long or of an unknown kind isn't read" {
  expect decode_request([]) fails cursor.Error { .. }
  expect decode_request([0x01, 0]) fails Malformed {}
  expect decode_request([0x81]) fails Malformed {}
  expect decode_reply([0x81, 0xff, 0xff, 0xff, 0x7f]) fails cursor.Error { .. }
  expect decode_reply([0x81, 0, 0]) fails Malformed {}
  expect decode_reply([0x81, 1, 1, 'a', 4]) fails Malformed {}
}
