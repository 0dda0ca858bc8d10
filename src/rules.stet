// The operator's rule set, which says what options there are.
import bytes { Bytes }
import json { Json }
import ./values { Kind, Name, Value }

pub const max_options = 10_000

pub data Option is Json { name: Name, kind: Kind, default: Value }

// Why a rule set is rejected.
pub type Problem = too_many_options | duplicate(Text) | invalid_default(Text)

pub Problem is Shown {
  fn text(self) -> LogLine {
    match self {
      :too_many_options => "there are more than {max_options} options"
      :duplicate(name) => "the option {name} is defined twice"
      :invalid_default(name) => "the option {name} doesn't allow its own default"
    }
  }
}

pub type RuleSet { pub readonly options: List<Option> }

pub RuleSet is Bytes

pub fn RuleSet.new(options: [Option]) -> RuleSet {
  if options.size > max_options { fail Problem.too_many_options }

  var names = Set<Text>()
  for option in options {
    if not names.add(option.name) { fail Problem.duplicate(option.name) }
    if not option.kind.allows(option.default) { fail Problem.invalid_default(option.name) }
  }

  RuleSet { options: copy options }
}

pub fn RuleSet.find(self, name: Str) -> read Option? {
  @options.first_where(option => option.name == name)
}
