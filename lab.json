[
  { "name": "network_boot", "kind": "flag", "default": false },
  { "name": "boot_delay", "kind": { "number": [0, 60] }, "default": 5,
    "visible_when": { "equals": ["network_boot", true] } },
  { "name": "boot_countdown", "kind": "flag", "default": false,
    "visible_when": { "at_least": ["boot_delay", 10] } },
  { "name": "secure_chip", "kind": "flag", "default": false },
  { "name": "encryption", "kind": { "choice": ["off", "aes128", "aes256"] }, "default": "off",
    "visible_when": { "equals": ["secure_chip", true] } },
  { "name": "network_unlock", "kind": "flag", "default": false,
    "visible_when": { "all_of": [
      { "equals": ["network_boot", true] },
      { "none_of": [{ "equals": ["encryption", "off"] }] }
    ] } }
]
