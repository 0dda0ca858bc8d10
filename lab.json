[
  { "name": "network_boot", "kind": "flag", "default": false },
  { "name": "boot_delay", "kind": { "number": [0, 60] }, "default": 5 },
  { "name": "encryption", "kind": { "choice": ["off", "aes128", "aes256"] }, "default": "off" }
]
