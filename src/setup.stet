// The value of every option, and the rules for changing one. Nothing here waits or uses a port.
import bytes { Bytes }
import ./rules { RuleSet }
import ./values { Setting, Value }

pub type Setup { pub readonly rule_set: RuleSet, values: Map<Text, Value> }

pub Setup is Bytes

pub type Refusal = unknown_option | hidden(depends_on: List<Text>) | invalid_value

// Gives each option its wanted value if the rules allow that, and otherwise its default.
pub fn Setup.new(take rule_set: RuleSet, wanted: [Setting] = []) -> Setup {
  var values = Map<Text, Value>()
  for option in rule_set.options { values[option.name] = option.default }

  for setting in wanted {
    if rule_set.find(setting.name) is some(option) and option.kind.allows(setting.value) {
      values[setting.name] = setting.value
    }
  }

  _ = reset_hidden(rule_set, edit values)
  Setup { rule_set, values }
}

pub fn Setup.visible_settings(self) -> List<Setting> {
  var settings = List<Setting>()
  for option in @rule_set.options {
    if option.visible_when.is_met(@values) {
      settings.push(Setting { name: option.name, value: @values[option.name] })
    }
  }

  settings
}

// Returns why this write would be refused, or none if it would be accepted.
pub fn Setup.refusal(self, setting: Setting) -> Refusal? {
  option = @rule_set.find(setting.name) else return :unknown_option
  if not option.visible_when.is_met(@values) { return :hidden(option.visible_when.names()) }
  if not option.kind.allows(setting.value) { return :invalid_value }
  none
}

// Returns the options that were reset, with the values that they lost.
pub fn Setup.write(edit self, setting: Setting) -> List<Setting> {
  if @refusal(setting) is some(refusal) { fail refusal }
  @values[setting.name] = setting.value
  reset_hidden(@rule_set, edit @values)
}

// Carries the visible values over to other rules, and returns those that couldn't be kept.
pub fn Setup.change_rules(edit self, take rule_set: RuleSet) -> List<Setting> {
  before = @visible_settings()
  self = Setup(rule_set, before)
  before.filter(setting => @values.get(setting.name) != setting.value)
}

// Gives each hidden option its default, and returns the values that were lost. When an option's
// turn comes, all that it reads have their final values. So no reset is missed, and an option that
// would only be hidden partway through keeps its value.
fn reset_hidden(rule_set: RuleSet, edit values: Map<Text, Value>) -> List<Setting> {
  var lost = List<Setting>()
  for option in rule_set.options {
    if values[option.name] != option.default and not option.visible_when.is_met(values) {
      lost.push(Setting { name: option.name, value: values[option.name] })
      values[option.name] = option.default
    }
  }

  lost
}
