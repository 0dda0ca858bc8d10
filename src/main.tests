import server/scenarios {
  checkpoint, count_writes_containing, kill, power_loss, send_sigterm, set_disk_fault, start, wait,
  write_bytes,
}
import ./consoles { ask, flags, lab_rules, menu, reply_frame, request_frame, set }

with scenarios

fn with_server(scene: fn()) {
  scenarios.run(main, settings: flags, files: [("rules.json", lab_rules)], scene)
}

// Expects that the server won't start with these rules, and that it gives this reason.
fn expect_rejected(rules_json: Str, reason: Str) {
  scenarios.run(
    main,
    autostart: false,
    settings: flags,
    files: [("rules.json", rules_json)],
    () => {
      since = checkpoint()
      start([])
      expect since.exit_codes() == [2]
      expect since.was_logged(reason)
    },
  )
}

// ## Fetching

test "a new store shows the defaults of the visible options" {
  with_server(() => { expect menu("ann") == "network_boot=false secure_chip=false" })
}

// ## Writing

test "every console sees an accepted write" {
  with_server(() => {
    expect set("ann", "network_boot", :flag(true)) == :accepted([])
    expect set("bo", "boot_delay", :number(60)) == :accepted([])
    expect menu("cy") == "network_boot=true boot_delay=60 boot_countdown=false secure_chip=false"
  })
}

test "a write of an unknown option or a value that isn't allowed is refused and logged" {
  with_server(() => {
    before = menu("ann")
    since = checkpoint()
    expect set("ann", "turbo", :flag(true)) == :unknown_option
    expect set("ann", "network_boot", :number(1)) == :invalid_value
    expect menu("ann") == before
    expect since.was_logged(`write refused option="turbo" reason=unknown_option`)
    expect since.was_logged(`write refused option="network_boot" reason=invalid_value`)
    expect count_writes_containing("turbo") == 0
  })
}

test "a write to a hidden option is refused and logged, and changes nothing" {
  with_server(() => {
    since = checkpoint()
    expect set("ann", "boot_delay", :number(30)) == :hidden
    expect set("ann", "network_unlock", :flag(true)) == :hidden
    expect since.was_logged(`refused option="boot_delay" reason=hidden depends_on="network_boot"`)
    expect since.was_logged(`depends_on="network_boot,encryption"`)

    expect set("ann", "network_boot", :flag(true)) == :accepted([])
    expect menu("ann") == "network_boot=true boot_delay=5 secure_chip=false"
  })
}

test "hiding an option resets it and whatever that hides, and logs each one" {
  with_server(() => {
    expect set("ann", "network_boot", :flag(true)) == :accepted([])
    expect set("ann", "boot_delay", :number(30)) == :accepted([])
    expect set("ann", "boot_countdown", :flag(true)) == :accepted([])

    since = checkpoint()
    expect set("bo", "network_boot", :flag(false)) == :accepted(["boot_delay", "boot_countdown"])
    expect menu("ann") == "network_boot=false secure_chip=false"
    expect since.was_logged(`reset option="boot_delay" was="30" after_write_of="network_boot"`)
    expect since.was_logged(
      `reset option="boot_countdown" was="true" after_write_of="network_boot"`
    )

    expect set("bo", "network_boot", :flag(true)) == :accepted([])
    expect menu("ann") == "network_boot=true boot_delay=5 secure_chip=false"
  })
}

// ## Saving

test "an accepted write outlasts a shutdown, a kill or a power failure" {
  with_server(() => {
    expect set("ann", "network_boot", :flag(true)) == :accepted([])
    match each(0..3) {
      0 => send_sigterm()
      1 => kill()
      else => power_loss()
    }

    start([])
    expect menu("bo") == "network_boot=true boot_delay=5 secure_chip=false"
  })
}

test "on a full disk, a write is put off and changes nothing, and fetches go on" {
  with_server(() => {
    before = menu("ann")
    set_disk_fault(:full)
    expect set("ann", "network_boot", :flag(true)) == :try_later
    expect menu("ann") == before

    set_disk_fault(:ok)
    wait(10s)
    expect set("ann", "network_boot", :flag(true)) == :accepted([])
  })
}

// ## Loading rules

test "a rule set with a mistake is rejected, with the reason" {
  (rules_json, reason) = each(
    (`[{"name":"a","kind":"flag","default":1}]`, "the option a doesn't allow its own default"),
    (`[{"name":"a b","kind":"flag","default":true}]`, "must be 1 to 100 letters"),
    (`[{"name":"a","kind":"flag","default":true,"visble_when":1}]`, "Did you mean visible_when?"),
  )
  expect_rejected(rules_json, reason)
}

test "a rule set with a cycle is rejected before anything is served" {
  rules_json = """
    [
      \{"name": "a", "kind": "flag", "default": true, "visible_when": \{"equals": ["b", true]}},
      \{"name": "b", "kind": "flag", "default": true, "visible_when": \{"equals": ["a", true]}}
    ]
    """
  expect_rejected(rules_json, `these options depend on each other in a cycle: "a, b"`)
}

// ## Connections

test "a request may arrive in pieces, or together with the next" {
  with_server(() => {
    fetch = request_frame(:fetch)
    reply = write_bytes("ann", fetch, 1s).bytes()
    expect write_bytes("bo", fetch[..2], 1s).bytes().is_empty()
    expect write_bytes("bo", fetch[2..] + fetch, 1s).bytes() == reply + reply
  })
}

test "a frame that isn't a request closes only its own connection" {
  with_server(() => {
    bad_frame =
      each<List<u8>>([0, 0, 0, 0], [0, 0, 0, 1, 0x7f], [0, 0, 4, 1], [0xff, 0xff, 0xff, 0xff])
    reply = write_bytes("ann", bad_frame + request_frame(:fetch), 1s)
    expect reply.bytes() == reply_frame(:malformed) and reply.is_closed()
    expect ask("bo", :fetch) is some(:settings(_))
  })
}

test "a shutdown doesn't wait for an idle console" {
  with_server(() => {
    _ = menu("ann")
    since = checkpoint()
    send_sigterm()
    expect since.exit_codes() == [0]
    elapsed_ms = checkpoint().at - since.at
    expect elapsed_ms < 1000
  })
}
