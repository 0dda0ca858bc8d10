import random
import server/scenarios {
  checkpoint, count_writes_containing, kill, listen_at, power_loss, read_file_bytes, run_command,
  send_sigterm, set_disk_fault, start, start_build, wait, write_file,
}
import ./consoles { ask, menu, set }
import ./expectations { expect_change, expect_dropped, expect_refused, expect_shown }
import ./lab { lab_options, lab_rules, rules_file, writes_of_six }
import ./model { Model }
import ./protocol { Request }
import ./random_rules { random_change, random_rules, random_setting }

with scenarios

const flags: [Str] = ["--listen", "127.0.0.1:8090", "--rules", "rules.json"]

// A start's arguments also apply to later starts, until one is given others.
pub const plain_start: List<Text> = flags.map(flag => Text(flag))
pub const dropping_start: List<Text> = plain_start + ["--drop-values"]

// Runs a scene whose disk has these files, one of which is rules.json.
pub fn with_files(files: [(Str, [u8])], autostart: Bool = true, scene: fn()) {
  scenarios.run(main, autostart: autostart, settings: flags, files: files, scene)
}

pub fn with_rules(rules_json: [u8], autostart: Bool = true, scene: fn()) {
  with_files([("rules.json", rules_json)], autostart, scene)
}

// Runs a scene with a new store under lab.json.
pub fn with_server(scene: fn()) { with_rules(lab_rules, scene) }

// Runs a scene whose store is running, and shows the six for the fleet.
pub fn with_the_six(scene: fn()) {
  with_server(() => {
    for request in writes_of_six { expect ask("ann", request) == :accepted([]) }
    scene()
  })
}

// Runs a scene whose store showed the six, and was then stopped or killed.
pub fn with_the_six_saved(scene: fn()) {
  with_the_six(() => {
    if each(true, false) { kill() } else { send_sigterm() }
    scene()
  })
}

// ## Fetching

test "a new store shows the defaults of the visible options" {
  with_server(() => { expect menu("ann") == "network_boot=false secure_chip=false" })
}

// ## Writing

test "every console sees an accepted write" {
  with_server(() => {
    expect set("ann", "network_boot", :flag(true)) == :accepted([])
    expect set("bo", "boot_delay", :number(60)) == :accepted([])
    expect menu("cy") == "network_boot=true boot_delay=60 boot_countdown=false secure_chip=false"
  })
}

test "a write of an unknown option or a value that isn't allowed is refused and logged" {
  with_server(() => {
    before = menu("ann")
    since = checkpoint()
    expect set("ann", "turbo", :flag(true)) == :unknown_option
    expect set("ann", "network_boot", :number(1)) == :invalid_value
    expect menu("ann") == before
    expect since.was_logged(`write refused option="turbo" reason=unknown_option`)
    expect since.was_logged(`write refused option="network_boot" reason=invalid_value`)
    expect count_writes_containing("turbo") == 0
  })
}

test "a write to a hidden option is refused and logged, and changes nothing" {
  with_server(() => {
    since = checkpoint()
    expect set("ann", "boot_delay", :number(30)) == :hidden
    expect set("ann", "network_unlock", :flag(true)) == :hidden
    expect since.was_logged(`refused option="boot_delay" reason=hidden depends_on="network_boot"`)
    expect since.was_logged(`depends_on="network_boot,encryption"`)

    expect set("ann", "network_boot", :flag(true)) == :accepted([])
    expect menu("ann") == "network_boot=true boot_delay=5 secure_chip=false"
  })
}

test "hiding an option resets it and whatever that hides, and logs each one" {
  with_server(() => {
    expect set("ann", "network_boot", :flag(true)) == :accepted([])
    expect set("ann", "boot_delay", :number(30)) == :accepted([])
    expect set("ann", "boot_countdown", :flag(true)) == :accepted([])

    since = checkpoint()
    expect set("bo", "network_boot", :flag(false)) == :accepted(["boot_delay", "boot_countdown"])
    expect menu("ann") == "network_boot=false secure_chip=false"
    expect since.was_logged(`reset option="boot_delay" was="30" after_write_of="network_boot"`)
    expect since.was_logged(
      `reset option="boot_countdown" was="true" after_write_of="network_boot"`
    )

    expect set("bo", "network_boot", :flag(true)) == :accepted([])
    expect menu("ann") == "network_boot=true boot_delay=5 secure_chip=false"
  })
}

// ## Saving

test "an accepted write outlasts a shutdown, a kill or a power failure" {
  with_server(() => {
    expect set("ann", "network_boot", :flag(true)) == :accepted([])
    match each(0..3) {
      0 => send_sigterm()
      1 => kill()
      else => power_loss()
    }

    start([])
    expect menu("bo") == "network_boot=true boot_delay=5 secure_chip=false"
  })
}

// The first version saved these files, under lab.json. Don't regenerate them.
const first_log_0: [u8] = embed "../golden/data/state_machine.0"
const first_log_1: [u8] = embed "../golden/data/state_machine.1"

test "settings that the first version saved are still read" {
  files: [(Str, [u8])] = [
    ("rules.json", lab_rules),
    ("data/state_machine.0", first_log_0),
    ("data/state_machine.1", first_log_1),
  ]
  with_files(files, () => {
    expect menu("ann")
      == "network_boot=true boot_delay=45 boot_countdown=false secure_chip=true encryption=aes256"
        + " network_unlock=true"
  })
}

test "on a full disk, a write is put off and changes nothing, and fetches go on" {
  with_server(() => {
    before = menu("ann")
    set_disk_fault(:full)
    expect set("ann", "network_boot", :flag(true)) == :try_later
    expect menu("ann") == before

    set_disk_fault(:ok)
    wait(10s)
    expect set("ann", "network_boot", :flag(true)) == :accepted([])
  })
}

test "a write whose sync fails is answered as unconfirmed" {
  with_server(() => {
    _ = menu("ann")
    set_disk_fault(:error)
    expect set("ann", "network_boot", :flag(true)) == :unconfirmed
  })
}

test "with unchanged rules, the store starts and serves fetches on a full disk" {
  with_server(() => {
    expect set("ann", "secure_chip", :flag(true)) == :accepted([])
    send_sigterm()
    set_disk_fault(:full)
    start([])
    expect menu("bo") == "network_boot=false secure_chip=true encryption=off"
  })
}

// ## Starting

test "a second store on the same data exits with 3, and the first carries on" {
  with_server(() => {
    expect set("ann", "secure_chip", :flag(true)) == :accepted([])
    write_file("other.json", "[]")
    second = run_command("--listen 127.0.0.1:8091 --rules other.json")
    expect second.exit_code == 3 and second.stderr.contains("another process is using")

    expect set("ann", "encryption", :choice("aes128")) == :accepted([])
    kill()
    start([])
    expect menu("bo") == "network_boot=false secure_chip=true encryption=aes128"
  })
}

test "a store whose data is damaged exits with 4, and leaves it as it is" {
  var damaged = copy first_log_1
  damaged[each(0, first_log_1.size / 2, first_log_1.size - 20)] ^= 1
  files: [(Str, [u8])] = [
    ("rules.json", lab_rules),
    ("data/state_machine.0", first_log_0),
    ("data/state_machine.1", damaged),
  ]
  with_files(files, autostart: false, () => {
    result = run_command("--listen 127.0.0.1:8090 --rules rules.json")
    expect result.exit_code == 4 and result.stderr.contains("damaged") and result.stdout.is_empty()
    expect read_file_bytes("data/state_machine.1") == damaged
  })
}

test "a store whose address is taken exits with 1" {
  with_server(() => {
    second = run_command("--listen 127.0.0.1:8090 --rules rules.json --data other")
    expect second.exit_code == 1 and second.stderr.contains("the address is already in use")
  })
}

test "a bad flag or a missing rules file exits with 2" {
  with_server(() => {
    arguments = each("--rules rules.json", "--listen 127.0.0.1:8091 --rules missing.json")
    expect run_command(arguments).exit_code == 2
  })
}

test "each data folder has settings of its own" {
  with_server(() => {
    expect set("ann", "secure_chip", :flag(true)) == :accepted([])
    start(["--listen", "127.0.0.1:8090", "--rules", "rules.json", "--data", "other"])
    expect menu("bo") == "network_boot=false secure_chip=false"
  })
}

test "after a kill, another build exits with 2 unless it's told to replay the log" {
  with_server(() => {
    expect set("ann", "secure_chip", :flag(true)) == :accepted([])
    kill()
    since = checkpoint()
    start_build(1, [])
    expect since.exit_codes() == [2] and since.was_logged("another build stopped")
    start_build(1, ["DATA_NEW_RULES=1"])
    expect menu("bo") == "network_boot=false secure_chip=true encryption=off"
  })
}

// ## Against the model

fn stop_somehow(edit rng: random.Rng) {
  match rng.below(3) {
    0 => send_sigterm()
    1 => kill()
    else => power_loss()
  }
}

test "the server's replies and log agree with the model across restarts and new rules" (seed: u64) {
  var rng = random.new(seed), plain = Model { options: random_rules(edit rng) }
  first_rules = rules_file(plain.options)
  with_rules(first_rules, () => {
    for round in 0..4 {
      for _ in 0..27 {
        expect_change("console-{round}", edit plain, random_change(edit rng, plain.options))
      }

      stop_somehow(edit rng)
      options = if rng.below(3) == 0 {
        plain.options
      } else {
        random_rules(edit rng, plain.options)
      }

      write_file("rules.json", rules_file(options))
      dropped = plain.change_rules(options)
      if not dropped.is_empty() { expect_refused(dropped.settings, dropped.on_machines) }

      since = checkpoint()
      start(if dropped.is_empty() and rng.below(2) == 0 { plain_start } else { dropping_start })
      expect_dropped(since, dropped.settings, dropped.on_machines)
      expect_shown("after-{round}", edit plain)
    }
  })
}

type Obstacle =
  | would_drop
  | bad_flag
  | rules_cut_short
  | data_in_use
  | full_disk
  | other_build
  | address_taken

// Tries to start another build with these rules, and expects the obstacle to stop it.
fn fail_to_start(rules_json: Str, obstacle: Obstacle) {
  write_file("new.json", rules_json)
  var arguments: List<Text> = ["--listen", "127.0.0.1:9000", "--rules", "new.json"]
  if obstacle is not :would_drop { arguments.push("--drop-values") }
  if obstacle is :data_in_use {
    expect run_command(arguments.join(" ")).exit_code == 3
    return
  }

  if obstacle is :other_build { kill() } else { send_sigterm() }
  match obstacle {
    :bad_flag => arguments.push("--no-such-flag")
    :rules_cut_short => write_file("new.json", rules_json.first_bytes(rules_json.size - 1))
    :full_disk => set_disk_fault(:full)
    :address_taken => listen_at("squatter", 9000)
    :would_drop | :data_in_use | :other_build => {}
  }

  since = checkpoint()
  start_build(1, arguments)
  expect since.exit_codes() == [if obstacle is :full_disk | :address_taken { 1 } else { 2 }]
  set_disk_fault(:ok)
}

test "after a failed start, the old build and rules have every value that they had" (seed: u64) {
  var rng = random.new(seed), plain = Model { options: lab_options() }
  with_server(() => {
    for obstacle in Obstacle.all {
      fleet_write = Request.write(random_setting(edit rng, plain.options))
      for request in writes_of_six + [fleet_write, random_change(edit rng, plain.options)] {
        expect ask("before-{obstacle}", request) == plain.answer(request)
      }

      fail_to_start(rules_file(random_rules(edit rng)), obstacle)
      since = checkpoint()
      start_build(0, plain_start)
      expect not since.was_logged("another build stopped")
      expect_shown("after-{obstacle}", edit plain)
    }
  })
}

test "a first start that can't listen has no say in the next one" (seed: u64) {
  var rng = random.new(seed), plain = Model { options: random_rules(edit rng) }
  first_rules = rules_file(random_rules(edit rng, plain.options))
  files: [(Str, [u8])] = [("first.json", first_rules), ("rules.json", rules_file(plain.options))]
  with_files(files, autostart: false, () => {
    listen_at("squatter", 9000)
    since = checkpoint()
    start(["--listen", "127.0.0.1:9000", "--rules", "first.json"])
    expect since.exit_codes() == [1]

    start(plain_start)
    expect ask("ann", :fetch) == plain.answer(:fetch)
    expect not since.was_logged("value dropped")
  })
}
