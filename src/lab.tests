// The rules in lab.json, and the one setup under them that many scenes begin with.
import json
import ./consoles { menu_text }
import ./protocol { Request }
import ./rules { Option }
import ./values { Setting }

pub const lab_rules: [u8] = embed "../lab.json"

// These rules don't allow the boot delay of the six.
pub const narrowed_rules = lab_rules.replace("[0, 60]", "[0, 30]")

pub fn lab_options() -> List<Option> { json.decode<List<Option>>(lab_rules) }

pub fn rules_file(options: List<Option>) -> Text { json.encode_deep(options) }

// Returns lab.json with some changes.
pub fn edited_rules(change: fn(edit List<Option>)) -> Text {
  var options = lab_options()
  change(edit options)
  rules_file(options)
}

// With these settings, every option is visible and hiding one starts a chain of resets.
pub const the_six: List<Setting> = [
  Setting { name: "network_boot", value: :flag(true) },
  Setting { name: "boot_delay", value: :number(45) },
  Setting { name: "boot_countdown", value: :flag(true) },
  Setting { name: "secure_chip", value: :flag(true) },
  Setting { name: "encryption", value: :choice("aes256") },
  Setting { name: "network_unlock", value: :flag(false) },
]

// These give a new store the six. The last setting is a default that nobody writes.
pub const writes_of_six: List<Request> = the_six[..5].map(setting => Request.write(setting))

pub const menu_of_six = menu_text(the_six)
