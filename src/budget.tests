import random
import ./flag_options { flag, flag_of, on }
import ./lab { lab_options }
import ./random_rules { machine_names, random_rules, random_setting }
import ./setup { Setup }
import ./values { Name }

// Counts what fetches show as own, on each machine.
fn own_counts(fleet: Fleet, names: [Name]) -> List<Int> {
  names.map(name => fleet.machine_settings(name).count(each => each.is_own))
}

test "lab.json is counted as README.md says" {
  // It has 6 options, 9 parts of rules, and 16 names and choices of 147 bytes in all.
  costs = Costs(RuleSet(lab_options()))
  expect costs.base == (4 << 20) + 6 * 1024 + 9 * 512 + 16 * 220 + 147 * 10
  expect costs.setting == 128 + "boot_countdown".size + "aes128".size
  expect costs.max_own_values(16 << 20) == 13_189
  expect costs.max_consoles(1 << 30) == 255
  expect costs.max_hiding_writes(16 << 20) == 2 and costs.max_hiding_writes(0) == 1
}

// ## Whether a change fits

// The fleet has a, b and c on, and b and c are visible when a is. Five machines have a as their
// own.
fn fleet_of_five(is_on: Bool) -> Fleet {
  rule_set = RuleSet([flag("a", true), flag("b", false, on("a")), flag("c", false, on("a"))])
  var fleet = Fleet(Setup(rule_set, [flag_of("b", true), flag_of("c", true)]))
  for i in 0..5 {
    _ = fleet.change_machine(Name("m{i}"), :write(flag_of("a", is_on)))
  }

  fleet
}

test "a store is full once it has no room for one more machine with every option as its own" {
  var fleet = fleet_of_five(true)
  expect has_memory_for_machine_change(fleet, 8) and not has_memory_for_machine_change(fleet, 7)
  expect not has_memory_for_fleet_write(fleet, flag_of("b", false), 7)

  _ = fleet.change_machine("m0", :release("a"))
  expect has_memory_for_machine_change(fleet, 7)
    and has_memory_for_fleet_write(fleet, flag_of("b", false), 7)
}

test "a fleet write needs room for the values that machines would keep, and for no others" {
  expect has_memory_for_fleet_write(fleet_of_five(true), flag_of("a", false), 15)
  expect not has_memory_for_fleet_write(fleet_of_five(true), flag_of("a", false), 14)
  expect has_memory_for_fleet_write(fleet_of_five(false), flag_of("a", false), 8)
}

// Returns a fleet under random rules, in which many machines are alike.
fn random_fleet(edit rng: random.Rng) -> Fleet {
  options = random_rules(edit rng)
  var fleet = Fleet(Setup(RuleSet(options)))
  for _ in 0..10 {
    _ = fleet.write(random_setting(edit rng, options)) catch _ { continue }
  }

  for name in machine_names {
    for _ in 0..3 {
      _ = fleet.change_machine(name, :write(random_setting(edit rng, options))) catch _ { continue }
    }

    for i in 0..rng.below(12) { _ = fleet.copy_machine(name, Name("{name}-{i}")) }
  }

  fleet
}

test "a fleet write has room exactly when the values that it really adds would fit" (seed: u64) {
  var rng = random.new(seed)
  for _ in 0..10 {
    var fleet = random_fleet(edit rng)
    options = copy fleet.setup.rule_set.options
    for _ in 0..10 {
      setting = random_setting(edit rng, options)
      before = copy fleet
      _ = fleet.write(setting) catch _ { continue }

      names = before.machine_names()
      was = own_counts(before, names)
      now = own_counts(fleet, names)
      added = List.filled_by(names.size, i => max(now[i] - was[i], 0)).sum()
      needed = was.sum() + max(added, options.size)
      expect has_memory_for_fleet_write(before, setting, needed)
      expect not has_memory_for_fleet_write(before, setting, needed - 1)
    }
  }
}

// ## Whether a start fits

fn least_memory(fleet: Fleet, rule_set: RuleSet) -> Int {
  wanted = memory_wanted(fleet, rule_set, 0) else panic("no store fits in nothing")
  expect memory_wanted(fleet, rule_set, wanted) is none
  expect memory_wanted(fleet, rule_set, wanted - 1) == wanted
  wanted
}

test "a store that has taken all the changes that fit starts again with the same memory" (
  seed: u64,
) {
  var rng = random.new(seed), fleet = random_fleet(edit rng)
  rule_set = copy fleet.setup.rule_set.value
  limit = least_memory(fleet, rule_set) + rng.below(100_000)
  max_own_values = Costs(rule_set).max_own_values(limit)
  for i in 0..300 {
    setting = random_setting(edit rng, rule_set.options)
    if i % 4 == 0 {
      if has_memory_for_fleet_write(fleet, setting, max_own_values) {
        _ = fleet.write(setting) catch _ { continue }
      }
    } else if has_memory_for_machine_change(fleet, max_own_values) {
      _ = fleet.change_machine(Name("new-{i}"), :write(setting)) catch _ { continue }
    }

    expect memory_wanted(fleet, rule_set, limit) is none
  }
}

test "new rules need room for the own values that they leave, and for what they drop" (seed: u64) {
  var rng = random.new(seed), fleet = random_fleet(edit rng)
  rule_set = RuleSet(random_rules(edit rng, fleet.setup.rule_set.options))
  limit = least_memory(fleet, rule_set)
  expect least_memory(fleet, fleet.setup.rule_set) <= limit

  dropped = fleet.change_rules(rule_set).on_machines.sum(loss => loss.settings.size)
  kept = own_counts(fleet, fleet.machine_names()).sum()
  expect kept + dropped <= Costs(rule_set).max_own_values(limit)
  expect memory_wanted(fleet, rule_set, limit) is none
}
