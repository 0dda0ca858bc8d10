import random
import ./flag_options { flag, off, on }
import ./model { Model }
import ./random_rules { random_rules, random_setting }
import ./rules { Option }

// Writes a flag, and returns the names of the options that were reset.
fn Setup.turn(edit self, name: Str, is_on: Bool) -> Text {
  @write(Setting { name, value: :flag(is_on) }).map(lost => lost.name).join(" ")
}

// Returns the visible flags, as in "+a -b" if a is on and b is off.
fn Setup.shown(self) -> Text {
  @visible_settings()
    .map(setting => (if setting.value == :flag(true) { "+" } else { "-" }) + setting.name)
    .join(" ")
}

test "a write to a hidden option is refused, whatever the value" {
  var setup = Setup(RuleSet([flag("a", false), flag("b", false, :any_of([on("a"), on("a")]))]))
  value = each(Value.flag(true), Value.flag(false), Value.number(1))
  expect setup.write(Setting { name: "b", value }) fails :hidden(["a"])

  _ = setup.turn("a", true)
  expect setup.shown() == "+a -b"
}

test "resets follow a chain, even one that's listed backward" {
  options = [flag("c", false, on("b")), flag("b", false, on("a")), flag("a", false)]
  var setup = Setup(RuleSet(options))
  for name in ["a", "b", "c"] { expect setup.turn(name, true) == "" }

  expect setup.turn("a", false) == "b c"
  expect setup.shown() == "-a"

  for name in ["a", "b"] { _ = setup.turn(name, true) }
  expect setup.shown() == "+a +b -c"
}

test "an option that would only be hidden partway through the resets keeps its value" {
  options = [
    flag("c", false, :any_of([on("a"), off("b")])),
    flag("b", false, on("a")),
    flag("a", true),
  ]
  var setup = Setup(RuleSet(options))
  for name in ["b", "c"] { _ = setup.turn(name, true) }

  expect setup.turn("a", false) == "b"
  expect setup.shown() == "-a +c"
}

test "a reset can reveal an option" {
  var setup =
    Setup(RuleSet([flag("a", true), flag("b", false, on("a")), flag("c", true, off("b"))]))
  _ = setup.turn("c", false)
  expect setup.turn("b", true) == "c"
  expect setup.turn("a", false) == "b"
  expect setup.shown() == "-a +c"
}

test "a rule reads a hidden option as its default" {
  var setup = Setup(RuleSet([flag("a", true), flag("b", true, on("a")), flag("c", false, on("b"))]))
  _ = setup.turn("c", true)
  expect setup.turn("a", false) == ""
  expect setup.shown() == "-a +c"
}

test "new rules keep the values that they allow, and return the rest" {
  options = [
    flag("gone", false),
    flag("kept", false),
    flag("retyped", false),
    flag("hid", false),
    flag("next", false, on("hid")),
  ]
  var setup = Setup(RuleSet(options))
  for option in options { _ = setup.turn(option.name, true) }

  retyped = Option { name: "retyped", kind: :number(0, 9), default: :number(0) }
  new_options = [
    flag("new", true),
    flag("kept", false),
    retyped,
    flag("hid", false, off("kept")),
    flag("next", false, on("hid")),
  ]
  lost = setup.change_rules(RuleSet(new_options))
  expect lost.map(setting => "{setting.name}={setting.value}").join(" ")
    == "gone=true retyped=true hid=true next=true"
  expect setup.shown() == "+new +kept -retyped"
}

test "an option that new rules hide is dropped, even if its value is the old or the new default" {
  var setup = Setup(RuleSet([flag("a", false), flag("b", false)]))
  is_on = each(false, true)
  _ = setup.turn("b", is_on)

  new_rules = RuleSet([flag("a", false), flag("b", each(false, true), on("a"))])
  expect setup.change_rules(new_rules) == [Setting { name: "b", value: :flag(is_on) }]
  expect setup.shown() == "-a"
}

test "a changed default only applies to an option that was hidden" {
  var setup = Setup(RuleSet([flag("a", false), flag("b", false, on("a"))]))
  expect setup.change_rules(RuleSet([flag("a", true), flag("b", true)])).is_empty()
  expect setup.shown() == "-a +b"
}

// ## Against the model

test "random writes, changes of rules and snapshots agree with the model" (seed: u64) {
  var rng = random.new(seed), plain = Model { options: random_rules(edit rng) }
  var setup = Setup(RuleSet(plain.options))
  expect setup.visible_settings() == plain.shown()

  for _ in 0..4 {
    for _ in 0..40 {
      setting = random_setting(edit rng, plain.options)
      match plain.answer(:write(setting)) {
        :accepted(reset) => expect setup.write(setting).map(lost => lost.name) == reset
        :hidden => expect setup.write(setting) fails :hidden(_)
        :unknown_option => expect setup.write(setting) fails :unknown_option
        :invalid_value => expect setup.write(setting) fails :invalid_value
        else => panic("not a reply to a write")
      }

      expect setup.visible_settings() == plain.shown()
    }

    setup = bytes.try_decode<Setup>(bytes.encode(setup)) else panic("a snapshot is read back")
    expect setup.visible_settings() == plain.shown()

    options = random_rules(edit rng, plain.options)
    dropped = plain.change_rules(options).settings
    expect setup.change_rules(RuleSet(options)) == dropped
    expect setup.visible_settings() == plain.shown()
  }
}

test "a snapshot whose settings break its rules isn't read" {
  rule_set = RuleSet([flag("a", false), flag("b", false, on("a"))])
  a_is_off = Setting { name: "a", value: :flag(false) }
  settings = each<List<Setting>>(
    [],
    [Setting { name: "a", value: :number(0) }],
    [a_is_off, Setting { name: "b", value: :flag(true) }],
    [a_is_off, Setting { name: "c", value: :flag(true) }],
  )
  expect Setup.from_stand_in(SavedSetup { rule_set, settings }) is none
}
