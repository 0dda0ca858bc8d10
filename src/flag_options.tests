// Short ways for tests to write options that are flags, with their rules and settings.
import ./conditions { Condition }
import ./rules { Option }
import ./values { Name, Setting }

pub fn flag(name: Name, default: Bool, visible_when: Condition = :all_of([])) -> Option {
  Option { name, kind: :flag, default: :flag(default), visible_when }
}

pub fn on(name: Str) -> Condition { :equals(name, :flag(true)) }

pub fn off(name: Str) -> Condition { :equals(name, :flag(false)) }

pub fn flag_of(name: Str, is_on: Bool) -> Setting { Setting { name, value: :flag(is_on) } }
