import random
import sim
import ./flag_options { flag, flag_of, on }
import ./model { Model }
import ./protocol { Request }
import ./random_rules { machine_names, random_change, random_rules, random_setting }
import ./rules { Option }

// b is visible when a is on.
const options: List<Option> = [flag("a", true), flag("b", false, on("a"))]

const a_on = flag_of("a", true)
const a_off = flag_of("a", false)
const b_on = flag_of("b", true)

// Each of these machines has b on as its own value.
fn fleet_of(names: [Name]) -> Fleet {
  var fleet = Fleet(Setup(RuleSet(options)))
  for name in names { expect fleet.change_machine(name, :write(b_on)).is_empty() }
  fleet
}

test "a machine is listed, in byte order, for as long as it has an own value" {
  var fleet = fleet_of(["m2", "m10", "M2", "m1"])
  expect fleet.machine_names() == ["M2", "m1", "m10", "m2"]

  _ = fleet.change_machine("m10", :release("b"))
  _ = fleet.change_machine("other", :release("b"))
  expect fleet.change_machine("other", :release("c")) fails :bad_write(:unknown_option)
  expect fleet.machine_names() == ["M2", "m1", "m2"]
}

test "a fleet write or new rules report each machine's losses in the list's order" {
  var fleet = fleet_of(["z", "keeps", "y"])
  _ = fleet.change_machine("keeps", :write(a_on))
  on_y = MachineLoss { machine: "y", settings: [b_on] }
  on_z = MachineLoss { machine: "z", settings: [b_on] }

  expect fleet.dropped_by(RuleSet(options[..1])).on_machines
    == [MachineLoss { machine: "keeps", settings: [b_on] }, on_y, on_z]
  expect fleet.write(a_off) == Lost { settings: [], on_machines: [on_y, on_z] }
  expect fleet.machine_names() == ["keeps"]

  _ = fleet.change_rules(RuleSet([]))
  expect fleet.machine_names().is_empty()
}

test "each lost setting is given with the machine that lost it" {
  var fleet = fleet_of(["written", "follows"]), owners = List<Text>()
  _ = fleet.write(b_on)
  for lost in [fleet.change_machine("written", :write(a_off)), fleet.write(a_off)] {
    lost.each((machine, _) => owners.push(machine else "the fleet"))
  }

  expect owners == ["written", "the fleet", "follows"]
}

test "only a write that would make machine 1,001, and is otherwise acceptable, is refused for that" {
  var fleet = fleet_of(List.filled_by(1000, i => Name("m{i}")))
  expect fleet.change_machine("new", :write(b_on)) fails :too_many_machines
  expect fleet.change_machine("new", :write(Setting {
    name: "b",
    value: :number(1),
  })) fails :bad_write(:invalid_value)

  expect fleet.change_machine("new", :release("b")).is_empty()
  expect fleet.change_machine("m0", :write(a_off)).settings == [b_on]

  _ = fleet.change_machine("m0", :release("a"))
  expect fleet.change_machine("new", :write(b_on)).is_empty()
}

// ## Copying

test "a copy lists its target, unless the source has no own values" {
  var fleet = fleet_of(["source"])
  expect fleet.copy_machine("source", "source").is_empty()
  expect fleet.copy_machine("follower", "source").is_empty()
  expect fleet.copy_machine("follower", "target").is_empty()
  expect fleet.machine_names() == ["source"]

  expect fleet.copy_machine("source", "target").is_empty()
  expect fleet.machine_names() == ["source", "target"]
  expect fleet.machine_settings("target") == fleet.machine_settings("source")
}

test "a copy may be refused one way, and reset a value the other way" {
  var fleet = fleet_of(["shows"])
  _ = fleet.change_machine("hides", :write(a_off))
  refusal = Refusal.bad_copy(HiddenCopy { option: "b", depends_on: ["a"] })
  expect fleet.copy_refusal("shows", "hides") == refusal
  expect fleet.copy_machine("shows", "hides") fails :bad_copy(HiddenCopy {
    option: "b",
    depends_on: ["a"],
  })

  expect fleet.copy_refusal("hides", "shows") is none
  expect fleet.copy_machine("hides", "shows") == Lost { machine: "shows", settings: [b_on] }
}

test "only a copy that would make machine 1,001 is refused for that" {
  var fleet = fleet_of(List.filled_by(1000, i => Name("m{i}")))
  expect fleet.copy_refusal("m0", "new") == :too_many_machines
  expect fleet.copy_machine("m0", "new") fails :too_many_machines

  (source, target) = each<(Name, Name)>(("m0", "m1"), ("m0", "m0"), ("other", "new"))
  expect fleet.copy_refusal(source, target) is none
  expect fleet.copy_machine(source, target).is_empty()
  expect fleet.machine_names().size == 1000
}

// ## Snapshots

fn read_back(fleet: Fleet) -> Fleet {
  var rows = List<List<u8>>(), loaded = Fleet(Setup(RuleSet.empty()))
  fleet.each_row(row => rows.push(bytes.encode(row)))
  for row in rows {
    loaded.restore(bytes.try_decode<Row>(row) else panic("a row is read back"))
  }

  loaded
}

test "a snapshot has the fleet's values, and each machine's own" {
  var fleet = fleet_of(["keeps", "loses"])
  _ = fleet.change_machine("keeps", :write(a_on))
  _ = fleet.write(a_off)

  loaded = read_back(fleet)
  expect loaded.setup.visible_settings() == [a_off] and loaded.machine_names() == ["keeps"]
  expect loaded.machine_settings("keeps") == fleet.machine_settings("keeps")
}

// ## Against the model

fn expect_same(fleet: Fleet, plain: Model) {
  expect fleet.setup.visible_settings() == plain.shown()
  expect fleet.machine_names() == plain.machines()
  for name in machine_names { expect fleet.machine_settings(name) == plain.shown_on(name) }
}

fn Fleet.apply(edit self, request: Request) -> Lost {
  match request {
    :write(setting) => @write(setting) catch reason { fail Refusal.bad_write(reason) }
    :change_machine(name, change) => @change_machine(Name(name), change)
    :copy_machine(source, target) => @copy_machine(Name(source), Name(target))
    else => panic("not a change")
  }
}

fn expect_change(edit fleet: Fleet, edit plain: Model, request: Request) {
  (reply, lost) = plain.answer_and_log(request)
  if request is :change_machine(name, change) {
    expect (fleet.machine_refusal(Name(name), change) is none) == (reply is :accepted(_))
  }

  if request is :copy_machine(source, target) {
    expect (fleet.copy_refusal(Name(source), Name(target)) is none) == (reply is :accepted(_))
  }

  match reply {
    :accepted(_) => expect fleet.apply(request) == lost
    :hidden if request is :copy_machine(_, _) => expect fleet.apply(request) fails :bad_copy(_)
    :hidden => expect fleet.apply(request) fails :bad_write(:hidden(_))
    :unknown_option => expect fleet.apply(request) fails :bad_write(:unknown_option)
    :invalid_value => expect fleet.apply(request) fails :bad_write(:invalid_value)
    else => panic("not a reply to a change")
  }

  expect_same(fleet, plain)
}

test "random changes, new rules and snapshots agree with the model on every machine" (seed: u64) {
  var rng = random.new(seed), plain = Model { options: random_rules(edit rng) }
  var fleet = Fleet(Setup(RuleSet(plain.options)))
  for _ in 0..4 {
    for _ in 0..70 {
      expect_change(edit fleet, edit plain, random_change(edit rng, plain.options))
    }

    fleet = read_back(fleet)
    expect_same(fleet, plain)

    new_options = random_rules(edit rng, plain.options)
    dropped = plain.change_rules(new_options)
    expect fleet.dropped_by(RuleSet(new_options)) == dropped
    expect fleet.change_rules(RuleSet(new_options)) == dropped
    expect_same(fleet, plain)
  }
}

// In the test above, the machines seldom differ enough for a copy to be refused.
test "copies between machines that were set up apart agree with the model" (seed: u64) {
  var rng = random.new(seed), plain = Model { options: random_rules(edit rng) }
  var fleet = Fleet(Setup(RuleSet(plain.options)))
  for name in machine_names {
    for _ in 0..6 {
      setting = random_setting(edit rng, plain.options)
      expect_change(edit fleet, edit plain, :change_machine(name, :write(setting)))
    }
  }

  for source in machine_names {
    for target in machine_names {
      var tried = copy fleet, plain_tried = copy plain
      expect_change(edit tried, edit plain_tried, :copy_machine(source, target))
    }
  }
}

// ## Memory

// A copy of a map gets a table as large as the original's, so this shows the room that it keeps.
fn room_of(own: Map<Text, Value>) -> Int {
  var copies = List<Map<Text, Value>>()
  sim.bytes_allocated(() => copies.push(own))
}

// Each machine takes no more room than one that has never had over one more own value than it has
// now. Shrinking a map leaves room for that one.
fn expect_no_room_kept(fleet: Fleet) {
  for _, machine in fleet.machines {
    var fresh = Map<Text, Value>()
    for name, value in machine.own { fresh[name] = value }
    fresh["one more"] = :flag(true)
    fresh.swap_remove("one more")
    expect room_of(machine.own) <= room_of(fresh)
  }
}

// Returns a and b, and this many more flags like b.
fn gated_options(count: Size) -> List<Option> {
  options + List.filled_by(count, i => Option { ..options[1], name: Name("b{i}") })
}

test "however own values go, their machine keeps no room for them" (seed: u64) {
  var rng = random.new(seed)
  count = 1 + rng.below(100)
  extra = flag("kept", false)
  var fleet = Fleet(Setup(RuleSet([extra] + gated_options(count))))
  _ = fleet.change_machine("m", :write(flag_of("kept", true)))
  _ = fleet.change_machine("hides", :write(a_off))
  for i in 0..count { _ = fleet.change_machine("m", :write(flag_of("b{i}", true))) }

  left = rng.below(count)
  match each(0..5) {
    0 => _ = fleet.write(a_off)
    1 => _ = fleet.change_machine("m", :write(a_off))
    2 => _ = fleet.copy_machine("hides", "m")
    3 => _ = fleet.change_rules(RuleSet([extra] + gated_options(left)))
    else => for i in left..count { _ = fleet.change_machine("m", :release("b{i}")) }
  }

  expect fleet.machines["m"].own.size <= left + 2
  expect_no_room_kept(fleet)
}
