// The names of options, and the values that they can hold.
import bytes { Bytes }
import json { Json }

const max_name_size = 100

const name_bytes =
  ascii_set_where(byte => byte.is_letter() or byte.is_digit() or byte is '_' | '-' | '.')

// The name of an option, of one of its choices, or of a machine.
pub type Name = Text
  where 1 <= it.size <= max_name_size and it.bytes.all(byte => name_bytes.has(byte)),
    "must be 1 to 100 letters, digits, _, - or ."

pub type Value = flag(Bool) | number(Int) | choice(Text)

pub Value is Json { tag = :untagged }
pub Value is Bytes

pub Value is Shown {
  fn text(self) -> Text {
    match self {
      :flag(is_on) => "{is_on}"
      :number(number) => "{number}"
      :choice(choice) => choice
    }
  }
}

// The values that an option allows.
pub type Kind = flag | number(min: Int, max: Int) | choice(List<Name>)

pub fn Kind.allows(self, value: Value) -> Bool {
  claim result == is_allowed(self, value)

  match self {
    :flag => value is :flag(_)
    :number(min, max) => value is :number(number) and min <= number <= max
    :choice(choices) => value is :choice(choice) and choices.any(each => each == choice)
  }
}

// What README.md says that each kind allows. Claims use this, and not the code that they judge.
pub spec fn is_allowed(kind: Kind, value: Value) -> Bool {
  match value {
    :flag(_) => kind is :flag
    :number(number) => kind is :number(low, high) and not (number < low or number > high)
    :choice(choice) => kind is :choice(choices) and any each in choices { each == choice }
  }
}

pub data Setting { name: Text, value: Value }

// A setting on a machine, which is either the machine's own or followed from the fleet.
pub data MachineSetting { setting: Setting, is_own: Bool }

// What a console can do to one machine's option.
pub type Change = write(Setting) | release(option: Text)

pub fn Change.option(self) -> Str {
  match self {
    :write(setting) => setting.name
    :release(option) => option
  }
}
