// The value of every option, and the rules for changing one. Nothing here waits or uses a port.
import bytes { Bytes }
import ./rules { RuleSet }
import ./values { Setting, Value }

pub type Setup { pub readonly rule_set: RuleSet, values: Map<Text, Value> }

pub Setup is Bytes

pub type Refusal = unknown_option | invalid_value

// Gives every option its default.
pub fn Setup.new(take rule_set: RuleSet) -> Setup {
  var values = Map<Text, Value>()
  for option in rule_set.options { values[option.name] = option.default }
  Setup { rule_set, values }
}

pub fn Setup.visible_settings(self) -> List<Setting> {
  @rule_set.options.map(option => Setting { name: option.name, value: @values[option.name] })
}

// Returns why this write would be refused, or none if it would be accepted.
pub fn Setup.refusal(self, setting: Setting) -> Refusal? {
  option = @rule_set.find(setting.name) else return :unknown_option
  if not option.kind.allows(setting.value) { return :invalid_value }
  none
}

pub fn Setup.write(edit self, setting: Setting) {
  if @refusal(setting) is some(refusal) { fail refusal }
  @values[setting.name] = setting.value
}
