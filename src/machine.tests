import ./conditions { Condition }
import ./flag_options { flag, off, on }
import ./rules { Option, RuleSet }

// Each is visible when the one before it is on.
const chain: List<Option> = [flag("a", false), flag("b", false, on("a")), flag("c", false, on("b"))]

// Reads settings such as "+a -b", in which a is on and b is off.
fn parse(text: Str) -> List<Setting> {
  text.words().map(word => Setting { name: word[1..], value: :flag(word[0] == '+') })
}

fn word(setting: Setting) -> Text {
  (if setting.value == :flag(true) { "+" } else { "-" }) + setting.name
}

fn fleet_with(options: [Option], settings: Str) -> Setup {
  Setup(RuleSet(options), parse(settings))
}

// Writes each of these settings, and returns all the resets.
fn Machine.write(edit self, fleet: Setup, settings: Str) -> Text {
  var resets = List<Setting>()
  for setting in parse(settings) { resets.append(@change(fleet, :write(setting))) }
  resets.map(word).join(" ")
}

fn Machine.release(edit self, fleet: Setup, option: Str) -> Text {
  @change(fleet, :release(option)).map(word).join(" ")
}

// An own value is marked with a star.
fn Machine.menu(self, fleet: Setup) -> Text {
  @visible_settings(fleet)
    .map(each => word(each.setting) + if each.is_own { "*" } else { "" })
    .join(" ")
}

// ## Writing and releasing

test "a value that's written is the machine's own, even if it equals the fleet's" {
  fleet = fleet_with(chain, "+a +b")
  var machine = Machine()
  expect machine.menu(fleet) == "+a +b -c"
  expect machine.write(fleet, "+b +c") == ""
  expect machine.menu(fleet) == "+a +b* +c*"
}

test "a change is judged by the machine's values, and not by the fleet's" {
  var shows_more = Machine(), shows_less = Machine()
  expect shows_more.write(fleet_with(chain, "-a"), "+a +b") == ""
  expect shows_more.menu(fleet_with(chain, "-a")) == "+a* +b* -c"

  fleet = fleet_with(chain, "+a")
  _ = shows_less.write(fleet, "-a")
  expect shows_less.write(fleet, "+b") fails :hidden(["a"])
  expect shows_less.release(fleet, "b") fails :hidden(["a"])
  expect shows_less.write(fleet, "+d") fails :unknown_option
  expect shows_less.release(fleet, "d") fails :unknown_option
  expect shows_less.change(fleet, :write(Setting {
    name: "a",
    value: :number(1),
  })) fails :invalid_value

  expect shows_less.menu(fleet) == "-a*"
}

test "an option that's hidden loses its own value for good, and comes back following the fleet" {
  fleet = fleet_with(chain, "+a +b +c")
  var machine = Machine()
  _ = machine.write(fleet, "-c")

  // c held its default, so its reset isn't named.
  expect machine.write(fleet, "-a") == "+b"
  expect machine.write(fleet, "+a") == ""
  expect machine.menu(fleet) == "+a* +b +c"
}

test "a release resets what a write of the fleet's value would" {
  fleet = fleet_with(chain, "-a")
  var machine = Machine()
  _ = machine.write(fleet, "+a +b")
  expect machine.release(fleet, "c") == ""
  expect machine.menu(fleet) == "+a* +b* -c"

  expect machine.release(fleet, "a") == "+b"
  expect machine.own.is_empty()
}

test "an option that appears with the fleet's value can hide another" {
  fleet = fleet_with(chain[..2] + [flag("c", false, off("b"))], "+a +b")
  var machine = Machine()
  expect machine.write(fleet, "-a +c") == "+b"
  expect machine.release(fleet, "a") == "+c"
  expect machine.menu(fleet) == "+a +b"
}

test "an own value that would only be hidden partway through a change is kept" {
  fleet = fleet_with(chain[..2] + [flag("c", false, :any_of([off("a"), on("b")]))], "+a +b")
  var machine = Machine()
  _ = machine.write(fleet, "-a +c")
  expect machine.write(fleet, "+a") == ""
  expect machine.menu(fleet) == "+a* +b +c*"
}

// ## Copying

// Returns a machine that was given these writes.
fn machine_with(fleet: Setup, settings: Str) -> Machine {
  var machine = Machine()
  _ = machine.write(fleet, settings)
  machine
}

// Copies from a machine that was given these writes, and returns the resets.
fn Machine.copy_of(edit self, fleet: Setup, settings: Str) -> Text {
  @copy_from(fleet, machine_with(fleet, settings)).map(word).join(" ")
}

test "a copy replaces own values, and leaves what the source only follows" {
  fleet = fleet_with([flag("a", false), flag("b", false), flag("c", false)], "")
  var machine = machine_with(fleet, "+a +b")
  expect machine.copy_of(fleet, "-a") == ""
  expect machine.menu(fleet) == "-a* +b* -c"
}

test "a copy may set options that it reveals, in whatever order they were written" {
  fleet = fleet_with(chain, "+a +b")
  var machine = machine_with(fleet, "-a")
  expect machine.copy_of(fleet, "+c +b +a") == ""
  expect machine.menu(fleet) == "+a* +b* +c*"
}

test "a copy resets what it hides, and names those whose values changed" {
  fleet = fleet_with(chain, "+a +b +c")
  var machine = machine_with(fleet, "-c")
  expect machine.copy_of(fleet, "-a") == "+b"
  expect machine.own.keys() == ["a"]
}

test "an own value that would only be hidden partway through a copy is kept" {
  are_same = Condition.any_of([:all_of([on("a"), on("b")]), :all_of([off("a"), off("b")])])
  fleet = fleet_with([flag("a", false), flag("b", false), flag("c", false, are_same)], "")
  var machine = machine_with(fleet, "+c")
  expect machine.copy_of(fleet, "+a +b") == ""
  expect machine.menu(fleet) == "+a* +b* +c*"
}

test "a copy is refused whole if the target would hide any of it, even a default" {
  fleet = fleet_with(chain + [flag("d", false)], "+a +b")
  var machine = machine_with(fleet, "-a")
  expect machine.copy_of(fleet, "+d +c +b") fails HiddenCopy { option: "b", depends_on: ["a"] }
  expect machine.copy_of(fleet, "+d -c") fails HiddenCopy { option: "c", depends_on: ["b"] }
  expect machine.menu(fleet) == "-a* -d"
}

test "a copy is refused if it would hide one of its own options, which both machines show" {
  options = [flag("a", false), flag("b", false), flag("c", false, :any_of([off("a"), off("b")]))]
  fleet = fleet_with(options, "")
  var machine = machine_with(fleet, "+a")
  expect machine.copy_of(fleet, "+b +c") fails HiddenCopy { option: "c", depends_on: ["a", "b"] }
  expect machine.menu(fleet) == "+a* -b -c"
}

test "an own value doesn't stand in the way of a copy that hides it" {
  fleet = fleet_with(chain[..2] + [flag("c", false, off("b"))], "+a")
  var machine = machine_with(fleet, "+b")
  expect machine.copy_of(fleet, "-a +c") == "+b"
  expect machine.menu(fleet) == "-a* +c*"
}

// ## When the fleet is written

// Writes one of the fleet's settings, and returns the own values that the machine lost.
fn Machine.after_write(edit self, edit fleet: Setup, setting_text: Str) -> Text {
  setting = parse(setting_text)[0]
  before = copy fleet
  _ = fleet.write(setting)
  @follow_write(before, fleet, setting.name).map(word).join(" ")
}

test "a fleet write reaches a machine that follows it, and costs the own values that it hides" {
  var fleet = fleet_with(chain, "+a +b"), machine = Machine()
  _ = machine.write(fleet, "-c")

  // The fleet resets b, which the machine only followed. c is returned though it held its default.
  expect machine.after_write(edit fleet, "-a") == "-c"
  expect machine.own.is_empty()
}

test "an option that stays visible on a machine keeps its value when the fleet resets it" {
  var fleet = fleet_with(chain, "+a +b -c"), machine = Machine()
  _ = machine.write(fleet, "+a")
  expect machine.after_write(edit fleet, "-a") == ""
  expect machine.menu(fleet) == "+a* +b* -c"

  for setting in ["+a", "+b", "+c"] { expect machine.after_write(edit fleet, setting) == "" }
  expect machine.menu(fleet) == "+a* +b* +c"
}

test "an option that a fleet write reveals on a machine follows the fleet" {
  options = [flag("a", false), flag("b", false), flag("c", false, :any_of([on("a"), on("b")]))]
  var fleet = fleet_with(options, "+a +c"), machine = Machine()
  expect machine.write(fleet, "-a") == "+c"
  expect machine.after_write(edit fleet, "+b") == ""
  expect machine.menu(fleet) == "-a* +b +c"
}

test "a machine doesn't keep a fleet value that was hidden there until the fleet reset it" {
  are_same = Condition.any_of([:all_of([on("a"), on("b")]), :all_of([off("a"), off("b")])])
  options = [flag("a", false), flag("b", false), flag("c", false, are_same)]
  var fleet = fleet_with(options, "+c"), machine = Machine()
  expect machine.write(fleet, "+a") == "+c"
  expect machine.after_write(edit fleet, "+b") == ""
  expect machine.menu(fleet) == "+a* +b -c"
}

// ## When the rules change

// Changes the fleet's rules, and returns what's listed as dropped for the machine.
fn Machine.after_rules(edit self, edit fleet: Setup, options: [Option]) -> Text {
  before = copy fleet
  _ = fleet.change_rules(RuleSet(options))
  @follow_rules(before, fleet).map(word).join(" ")
}

test "a value that a machine showed becomes its own if new rules give the fleet another" {
  var fleet = fleet_with(chain, "-a"), machine = Machine()
  _ = machine.write(fleet, "+a")
  expect machine.after_rules(edit fleet, [chain[0], flag("b", true, on("a")), flag("d", true)])
    == ""
  expect machine.menu(fleet) == "+a* -b* +d"
}

test "a dropped setting is listed for a machine unless it was followed and the fleet dropped it" {
  options = [flag("a", false), flag("own", false), flag("both", false), flag("only_here", false)]
  var fleet = fleet_with(options + [flag("only_shown_here", false, on("a"))], "")
  var machine = Machine()
  _ = machine.write(fleet, "+a -own")

  expect machine.after_rules(edit fleet, [options[0], flag("only_here", false, off("a"))])
    == "-own -only_here -only_shown_here"
  expect machine.menu(fleet) == "+a*"
}

test "an own value that new rules don't allow is dropped, and its option follows the fleet" {
  number = Option { name: "n", kind: :number(0, 9), default: :number(0) }
  var fleet = Setup(RuleSet([number]), [Setting { name: "n", value: :number(4) }])
  var machine = Machine()
  _ = machine.change(fleet, :write(Setting { name: "n", value: :number(9) }))

  before = copy fleet
  expect fleet.change_rules(RuleSet([Option { ..number, kind: :number(0, 8) }])).is_empty()
  expect machine.follow_rules(before, fleet) == [Setting { name: "n", value: :number(9) }]
  expect machine.visible_settings(fleet)
    == [MachineSetting { setting: Setting { name: "n", value: :number(4) }, is_own: false }]
}

// ## Saved machines

test "an own value doesn't fit if its option is hidden, unknown or of another kind" {
  (name, value, fits) = each<(Text, Value, Bool)>(
    ("a", :flag(true), true),
    ("b", :flag(false), false),
    ("d", :flag(true), false),
    ("a", :number(1), false),
  )
  expect Machine { own: Map.of_pairs([(name, value)]) }.fits(fleet_with(chain, "")) == fits
}
