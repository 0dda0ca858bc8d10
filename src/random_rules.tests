// Random rule sets and writes, with every kind of option and of condition.
import random { Rng }
import ./conditions { Condition }
import ./model
import ./protocol { Request }
import ./rules { Option }
import ./values { Kind, Name, Setting, Value }

const option_names: List<Name> = ["a", "b", "c", "d", "e", "f", "g"]

pub const machine_names: List<Name> = ["m2", "m10", "M"]

// There are few enough of these for a write to meet a bound. They include numbers that need a long
// varint or don't fit in a float, and choices that look like other values in JSON.
const numbers: List<Int> = [Int.min_value(), -65, -1, 0, 1, 2, 64, (1 << 53) + 1, Int.max_value()]
const choices: List<Name> = ["off", "Off", "true", "1"]

const every_value: List<Value> = [Value.flag(false), Value.flag(true)]
  + numbers.map(number => Value.number(number))
  + choices.map(choice => Value.choice(choice))

fn pick<T: Copy + Owned>(edit rng: Rng, items: [T]) -> T { items[rng.below(items.size)] }

// Returns a sound rule set, in no particular order. Most options that are also in `earlier` keep
// their kinds, so that their values can be carried over.
pub fn random_rules(edit rng: Rng, earlier: [Option] = []) -> List<Option> {
  var names = copy option_names, options = List<Option>()
  rng.shuffle(edit names)
  for name in names[1..] {
    kind = if earlier.first_where(each => each.name == name) is some(was) and rng.below(4) > 0 {
      was.kind
    } else {
      random_kind(edit rng)
    }

    default = value_of(edit rng, kind)
    visible_when = random_condition(edit rng, options, 2)
    options.push(Option { name, kind, default, visible_when })
  }

  rng.shuffle(edit options)
  options
}

// Most of these have a value that their option allows. Some have another, or name no option.
pub fn random_setting(edit rng: Rng, options: [Option]) -> Setting {
  if rng.below(4) == 0 {
    name = pick(edit rng, option_names)
    return Setting { name, value: pick(edit rng, every_value) }
  }

  option = pick(edit rng, options)
  Setting { name: option.name, value: value_of(edit rng, option.kind) }
}

// These write the fleet, write or release an option on one of the machines, or copy a machine.
pub fn random_change(edit rng: Rng, options: [Option]) -> Request {
  setting = random_setting(edit rng, options)
  match rng.below(9) {
    0..=3 => :write(setting)
    4 => :change_machine(pick(edit rng, machine_names), :release(setting.name))
    5 => :copy_machine(pick(edit rng, machine_names), pick(edit rng, machine_names))
    else => :change_machine(pick(edit rng, machine_names), :write(setting))
  }
}

// Returns a condition that reads only these options.
pub fn random_condition(edit rng: Rng, options: [Option], depth: Int) -> Condition {
  if options.is_empty() { return :all_of([]) }

  if depth > 0 and rng.below(2) == 0 {
    var parts = List<Condition>()
    for _ in 0..rng.below(4) { parts.push(random_condition(edit rng, options, depth - 1)) }

    return match rng.below(3) {
      0 => :all_of(parts)
      1 => :any_of(parts)
      else => :none_of(parts)
    }
  }

  option = pick(edit rng, options)
  value = value_of(edit rng, option.kind)
  match (value, rng.below(3)) {
    (:number(bound), 0) => :at_least(option.name, bound)
    (:number(bound), 1) => :at_most(option.name, bound)
    else => :equals(option.name, value)
  }
}

fn random_kind(edit rng: Rng) -> Kind {
  match rng.below(3) {
    0 => :flag
    1 => {
      one = pick(edit rng, numbers)
      other = pick(edit rng, numbers)
      :number(min(one, other), max(one, other))
    }
    else => {
      var some_choices = copy choices
      rng.shuffle(edit some_choices)
      some_choices.truncate(1 + rng.below(3))
      :choice(some_choices)
    }
  }
}

fn value_of(edit rng: Rng, kind: Kind) -> Value {
  pick(edit rng, every_value.filter(value => model.permits(kind, value)))
}
