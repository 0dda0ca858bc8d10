test "a number may be at either end of its range, and no further" {
  kind = Kind.number(-2, 60)
  expect kind.allows(:number(each(-2, 0, 60)))
  expect not kind.allows(:number(each(-3, 61, Int.min_value(), Int.max_value())))
}

test "a choice has to be one of those listed" {
  kind = Kind.choice(["off", "aes256"])
  expect kind.allows(:choice(each("off", "aes256")))
  expect not kind.allows(:choice(each("", "OFF", "aes")))
}

test "a value of another kind is never allowed" {
  expect Kind.flag.allows(:flag(each(false, true)))
  expect not Kind.flag.allows(:number(1))
  expect not Kind.number(0, 1).allows(:flag(true))
  expect not Kind.choice(["1"]).allows(:number(1))
}

test "a name is 1 to 100 ASCII letters, digits, _, - or ." {
  for name in [Text("a"), "Az09_-.", "n".repeat(100)] { expect Name.of(name) is not none }
  for name in [Text(""), "a,b", "a\n", "é", "n".repeat(101)] { expect Name.of(name) is none }
}
