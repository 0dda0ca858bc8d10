// The conditions that say when an option is visible.
import ./values { Setting, Value }

pub type Condition =
  | equals(option: Text, value: Value)
  | at_least(option: Text, bound: Int)
  | at_most(option: Text, bound: Int)
  | all_of(List<Condition>)
  | any_of(List<Condition>)
  | none_of(List<Condition>)

// Whether the condition is true when the options have these values.
pub fn Condition.is_met(self, values: Map<Text, Value>) -> Bool {
  claim result == holds(self, values)

  match self {
    :equals(option, value) => values.get(option) == value
    :at_least(option, bound) => values.get(option) is some(:number(number)) and number >= bound
    :at_most(option, bound) => values.get(option) is some(:number(number)) and number <= bound
    :all_of(parts) => parts.all(part => part.is_met(values))
    :any_of(parts) => parts.any(part => part.is_met(values))
    :none_of(parts) => not parts.any(part => part.is_met(values))
  }
}

// Returns each option that the condition reads, with the value that it's compared with.
pub fn Condition.comparisons(self) -> List<Setting> {
  claim every name: Text {
    if reads(self, name) {
      any each in result { each.name == name }
    }
  }

  claim every each in result { reads(self, each.name) }
  claim every setting: Setting { result.has(setting) == compares(self, setting) }

  match self {
    :equals(option, value) => [Setting { name: option, value }]
    :at_least(option, bound) | :at_most(option, bound) => [
      Setting { name: option, value: :number(bound) },
    ]
    :all_of(parts) | :any_of(parts) | :none_of(parts) => parts.flat_map(part => part.comparisons())
  }
}

// Returns the options that the condition reads, each once.
pub fn Condition.names(self) -> List<Text> {
  claim every name: Text { result.has(name) == reads(self, name) }

  Set.of(@comparisons().map(comparison => comparison.name)).keys()
}

pub fn Condition.depth(self) -> Int {
  claim result >= 1
  claim every levels: Size { (result <= levels) == fits_in(self, levels) }

  match self {
    :equals(_, _) | :at_least(_, _) | :at_most(_, _) => 1
    :all_of(parts) | :any_of(parts) | :none_of(parts) =>
      1 + (parts.map(part => part.depth()).max() else 0)
  }
}

// ## What a condition means, for claims

pub spec fn holds(condition: Condition, values: Map<Text, Value>) -> Bool {
  match condition {
    :equals(option, value) => values.has(option) and values[option] == value
    :at_least(option, bound) => values.has(option) and values[option] is :number(n) and bound <= n
    :at_most(option, bound) => values.has(option) and values[option] is :number(n) and n <= bound
    :all_of(parts) => every part in parts { holds(part, values) }
    :any_of(parts) => any part in parts { holds(part, values) }
    :none_of(parts) => every part in parts { not holds(part, values) }
  }
}

pub spec fn reads(condition: Condition, name: Str) -> Bool {
  match condition {
    :equals(option, _) | :at_least(option, _) | :at_most(option, _) => option == name
    :all_of(parts) | :any_of(parts) | :none_of(parts) => any part in parts { reads(part, name) }
  }
}

// Whether some part of the condition compares that option with that value.
pub spec fn compares(condition: Condition, setting: Setting) -> Bool {
  match condition {
    :equals(option, value) => option == setting.name and value == setting.value
    :at_least(option, bound) | :at_most(option, bound) =>
      option == setting.name and setting.value is :number(n) and n == bound
    :all_of(parts) | :any_of(parts) | :none_of(parts) => any part in parts {
      compares(part, setting)
    }
  }
}

// Whether it's nested at most this many levels deep.
pub spec fn fits_in(condition: Condition, levels: Int) -> Bool {
  levels >= 1 and match condition {
    :equals(_, _) | :at_least(_, _) | :at_most(_, _) => true
    :all_of(parts) | :any_of(parts) | :none_of(parts) => every part in parts {
      fits_in(part, levels - 1)
    }
  }
}

// A condition depends only on the options that it reads.
pub proof fn ignores_the_rest(condition: Condition, a: Map<Text, Value>, b: Map<Text, Value>) {
  require every name: Text {
    if reads(condition, name) { a.get(name) == b.get(name) }
  }

  claim holds(condition, a) == holds(condition, b)

  match condition {
    :equals(_, _) | :at_least(_, _) | :at_most(_, _) => {}
    :all_of(parts) | :any_of(parts) | :none_of(parts) => {
      prove every part in parts { holds(part, a) == holds(part, b) } by {
        ignores_the_rest(part, a, b)
      }
    }
  }
}
