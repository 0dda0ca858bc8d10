import random
import server/scenarios {
  checkpoint, close, count_writes_containing, kill, listen_at, power_loss, read_file_bytes,
  run_command, send_sigterm, set_disk_fault, start, start_build, wait, write_file,
}
import ./consoles { ask, menu, set }
import ./expectations { expect_change, expect_dropped, expect_refused, expect_shown }
import ./lab {
  edited_rules, lab_options, lab_rules, narrowed_rules, rules_file, the_six, writes_of_six,
}
import ./model { Model }
import ./protocol { Request }
import ./random_rules { random_change, random_rules, random_setting }
import ./rules { Option }
import ./values { Setting }

with scenarios

const flags: [Str] = ["--listen", "127.0.0.1:8090", "--rules", "rules.json"]

// A start's arguments also apply to later starts, until one is given others.
pub const plain_start: List<Text> = flags.map(flag => Text(flag))
pub const dropping_start: List<Text> = plain_start + ["--drop-values"]

// Runs a scene whose disk has these files, one of which is rules.json.
pub fn with_files(files: [(Str, [u8])], autostart: Bool = true, scene: fn()) {
  scenarios.run(main, autostart: autostart, settings: flags, files: files, scene)
}

pub fn with_rules(rules_json: [u8], autostart: Bool = true, scene: fn()) {
  with_files([("rules.json", rules_json)], autostart, scene)
}

// Runs a scene with a new store under lab.json.
pub fn with_server(scene: fn()) { with_rules(lab_rules, scene) }

// Runs a scene whose store is running, and shows the six for the fleet.
pub fn with_the_six(scene: fn()) {
  with_server(() => {
    for request in writes_of_six { expect ask("ann", request) == :accepted([]) }
    scene()
  })
}

// Runs a scene whose store showed the six, and was then stopped or killed.
pub fn with_the_six_saved(scene: fn()) {
  with_the_six(() => {
    if each(true, false) { kill() } else { send_sigterm() }
    scene()
  })
}

// Expects that the server won't start with these rules, and that it gives this reason.
fn expect_rejected(rules_json: Str, reason: Str) {
  with_rules(rules_json, autostart: false, () => {
    since = checkpoint()
    start([])
    expect since.exit_codes() == [2]
    expect since.was_logged(reason)
  })
}

// ## Fetching

test "a new store shows the defaults of the visible options" {
  with_server(() => { expect menu("ann") == "network_boot=false secure_chip=false" })
}

// ## Writing

test "every console sees an accepted write" {
  with_server(() => {
    expect set("ann", "network_boot", :flag(true)) == :accepted([])
    expect set("bo", "boot_delay", :number(60)) == :accepted([])
    expect menu("cy") == "network_boot=true boot_delay=60 boot_countdown=false secure_chip=false"
  })
}

test "a write of an unknown option or a value that isn't allowed is refused and logged" {
  with_server(() => {
    before = menu("ann")
    since = checkpoint()
    expect set("ann", "turbo", :flag(true)) == :unknown_option
    expect set("ann", "network_boot", :number(1)) == :invalid_value
    expect menu("ann") == before
    expect since.was_logged(`write refused option="turbo" reason=unknown_option`)
    expect since.was_logged(`write refused option="network_boot" reason=invalid_value`)
    expect count_writes_containing("turbo") == 0
  })
}

test "a write to a hidden option is refused and logged, and changes nothing" {
  with_server(() => {
    since = checkpoint()
    expect set("ann", "boot_delay", :number(30)) == :hidden
    expect set("ann", "network_unlock", :flag(true)) == :hidden
    expect since.was_logged(`refused option="boot_delay" reason=hidden depends_on="network_boot"`)
    expect since.was_logged(`depends_on="network_boot,encryption"`)

    expect set("ann", "network_boot", :flag(true)) == :accepted([])
    expect menu("ann") == "network_boot=true boot_delay=5 secure_chip=false"
  })
}

test "hiding an option resets it and whatever that hides, and logs each one" {
  with_server(() => {
    expect set("ann", "network_boot", :flag(true)) == :accepted([])
    expect set("ann", "boot_delay", :number(30)) == :accepted([])
    expect set("ann", "boot_countdown", :flag(true)) == :accepted([])

    since = checkpoint()
    expect set("bo", "network_boot", :flag(false)) == :accepted(["boot_delay", "boot_countdown"])
    expect menu("ann") == "network_boot=false secure_chip=false"
    expect since.was_logged(`reset option="boot_delay" was="30" after_write_of="network_boot"`)
    expect since.was_logged(
      `reset option="boot_countdown" was="true" after_write_of="network_boot"`
    )

    expect set("bo", "network_boot", :flag(true)) == :accepted([])
    expect menu("ann") == "network_boot=true boot_delay=5 secure_chip=false"
  })
}

// ## Saving

test "an accepted write outlasts a shutdown, a kill or a power failure" {
  with_server(() => {
    expect set("ann", "network_boot", :flag(true)) == :accepted([])
    match each(0..3) {
      0 => send_sigterm()
      1 => kill()
      else => power_loss()
    }

    start([])
    expect menu("bo") == "network_boot=true boot_delay=5 secure_chip=false"
  })
}

// The first version saved these files, under lab.json. Don't regenerate them.
const first_log_0: [u8] = embed "../golden/data/state_machine.0"
const first_log_1: [u8] = embed "../golden/data/state_machine.1"

test "settings that the first version saved are still read" {
  files: [(Str, [u8])] = [
    ("rules.json", lab_rules),
    ("data/state_machine.0", first_log_0),
    ("data/state_machine.1", first_log_1),
  ]
  with_files(files, () => {
    expect menu("ann")
      == "network_boot=true boot_delay=45 boot_countdown=false secure_chip=true encryption=aes256"
        + " network_unlock=true"
  })
}

test "on a full disk, a write is put off and changes nothing, and fetches go on" {
  with_server(() => {
    before = menu("ann")
    set_disk_fault(:full)
    expect set("ann", "network_boot", :flag(true)) == :try_later
    expect menu("ann") == before

    set_disk_fault(:ok)
    wait(10s)
    expect set("ann", "network_boot", :flag(true)) == :accepted([])
  })
}

test "a write whose sync fails is answered as unconfirmed" {
  with_server(() => {
    _ = menu("ann")
    set_disk_fault(:error)
    expect set("ann", "network_boot", :flag(true)) == :unconfirmed
  })
}

// ## Starting

test "a second store on the same data exits with 3, and the first carries on" {
  with_server(() => {
    expect set("ann", "secure_chip", :flag(true)) == :accepted([])
    write_file("other.json", "[]")
    second = run_command("--listen 127.0.0.1:8091 --rules other.json")
    expect second.exit_code == 3 and second.stderr.contains("another process is using")

    expect set("ann", "encryption", :choice("aes128")) == :accepted([])
    kill()
    start([])
    expect menu("bo") == "network_boot=false secure_chip=true encryption=aes128"
  })
}

test "a store whose data is damaged exits with 4, and leaves it as it is" {
  var damaged = copy first_log_1
  damaged[each(0, first_log_1.size / 2, first_log_1.size - 20)] ^= 1
  files: [(Str, [u8])] = [
    ("rules.json", lab_rules),
    ("data/state_machine.0", first_log_0),
    ("data/state_machine.1", damaged),
  ]
  with_files(files, autostart: false, () => {
    result = run_command("--listen 127.0.0.1:8090 --rules rules.json")
    expect result.exit_code == 4 and result.stderr.contains("damaged") and result.stdout.is_empty()
    expect read_file_bytes("data/state_machine.1") == damaged
  })
}

test "a store whose address is taken exits with 1" {
  with_server(() => {
    second = run_command("--listen 127.0.0.1:8090 --rules rules.json --data other")
    expect second.exit_code == 1 and second.stderr.contains("the address is already in use")
  })
}

test "a bad flag or a missing rules file exits with 2" {
  with_server(() => {
    arguments = each("--rules rules.json", "--listen 127.0.0.1:8091 --rules missing.json")
    expect run_command(arguments).exit_code == 2
  })
}

test "each data folder has settings of its own" {
  with_server(() => {
    expect set("ann", "secure_chip", :flag(true)) == :accepted([])
    start(["--listen", "127.0.0.1:8090", "--rules", "rules.json", "--data", "other"])
    expect menu("bo") == "network_boot=false secure_chip=false"
  })
}

test "after a kill, another build exits with 2 unless it's told to replay the log" {
  with_server(() => {
    expect set("ann", "secure_chip", :flag(true)) == :accepted([])
    kill()
    since = checkpoint()
    start_build(1, [])
    expect since.exit_codes() == [2] and since.was_logged("another build stopped")
    start_build(1, ["DATA_NEW_RULES=1"])
    expect menu("bo") == "network_boot=false secure_chip=true encryption=off"
  })
}

// ## Loading rules

test "a rule set with a mistake is rejected, with the reason" {
  (rules_json, reason) = each<(Text, Str)>(
    (`[{"name":"a","kind":"flag","default":1}]`, "the option a doesn't allow its own default"),
    (file_with_rule(`{"all_of":[]}`).replace(`"a"`, `"n"`), "the option n is defined twice"),
    (`[{"name":"a b","kind":"flag","default":true}]`, "must be 1 to 100 letters"),
    (`[{"name":"a","kind":"flag","default":true,"visble_when":1}]`, "Did you mean visible_when?"),
  )
  expect_rejected(rules_json, reason)
}

// Returns a rules file with a number n from 0 to 9, and a flag a that has this rule.
fn file_with_rule(rule: Str) -> Text {
  `[{"name":"n","kind":{"number":[0,9]},"default":5},`
    + `{"name":"a","kind":"flag","default":true,"visible_when":`
    + rule
    + "}]"
}

test "each form of rule in README.md means what it says" {
  (rule, shown_at) = each(
    (`{"equals":["n",5]}`, "5"),
    (`{"at_least":["n",5]}`, "56"),
    (`{"at_most":["n",5]}`, "45"),
    (`{"all_of":[{"at_least":["n",5]},{"at_most":["n",5]}]}`, "5"),
    (`{"any_of":[{"equals":["n",4]},{"equals":["n",6]}]}`, "46"),
    (`{"none_of":[{"equals":["n",4]},{"equals":["n",5]}]}`, "6"),
  )
  rules_json = file_with_rule(rule)
  with_rules(rules_json, () => {
    for n in 4..=6 {
      expect set("ann", "n", :number(n)) == :accepted([])
      expect menu("ann") == if shown_at.contains("{n}") { "n={n} a=true" } else { "n={n}" }
    }
  })
}

test "an option is hidden along with one that it reads, if it repeats that one's rule" {
  reads_delay = `{ "at_least": ["boot_delay", 3] }`
  (rule, shown) = each<(Text, Str)>(
    (reads_delay, "network_boot=false boot_countdown=false secure_chip=false"),
    (
      `{ "all_of": [{ "equals": ["network_boot", true] }, ` + reads_delay + "] }",
      "network_boot=false secure_chip=false",
    ),
  )
  rules_json = lab_rules.replace(`{ "at_least": ["boot_delay", 10] }`, rule)
  with_rules(rules_json, () => {
    expect menu("ann") == shown
    expect set("ann", "network_boot", :flag(true)) == :accepted([])
    expect menu("ann") == "network_boot=true boot_delay=5 boot_countdown=false secure_chip=false"
  })
}

test "a rule with a mistake is rejected, with the reason" {
  levels = rules.max_condition_depth + 1
  too_deep = `{"all_of":[`.repeat(levels) + "]}".repeat(levels)
  (rule, reason) = each<(Str, Str)>(
    (`{"equals":["m",5]}`, "the rule of a reads m, which isn't defined"),
    (`{"equals":["n","5"]}`, "the rule of a compares n with a value that it doesn't allow"),
    (`{"at_most":["n",10]}`, "the rule of a compares n with a value that it doesn't allow"),
    (too_deep, "the rule of a is nested over 32 deep"),
  )
  expect_rejected(file_with_rule(rule), reason)
}

test "a rule that can't be read is rejected, and isn't taken for another" {
  (rule, reason) = each(
    ("null", "visible_when is null"),
    (`{}`, "visible_when must be equals, at_least"),
    (`{"equals":["n",5.5]}`, "equals must be a whole number"),
    (`{"equals":["n",18446744073709551621]}`, "equals is out of range"),
    (`{"at_least":["n",5],"at_most":["n",6]}`, "at_least isn't valid"),
    (`{"at_least":["n",5,6]}`, "at_least has the wrong number of items"),
  )
  expect_rejected(file_with_rule(rule), reason)
}

test "a rule set with a cycle is rejected before anything is served" {
  rules_json = """
    [
      \{"name": "a", "kind": "flag", "default": true, "visible_when": \{"equals": ["b", true]}},
      \{"name": "b", "kind": "flag", "default": true, "visible_when": \{"equals": ["a", true]}}
    ]
    """
  expect_rejected(rules_json, `these options depend on each other in a cycle: "a, b"`)
}

test "a restart with edited rules keeps what it can, and logs the rest" {
  with_server(() => {
    expect set("ann", "network_boot", :flag(true)) == :accepted([])
    expect set("ann", "boot_delay", :number(45)) == :accepted([])
    expect set("ann", "boot_countdown", :flag(true)) == :accepted([])
    kill()  // The writes are still in the log, and have to be replayed under the old rules.

    write_file("rules.json", narrowed_rules)
    since = checkpoint()
    start(dropping_start)
    expect menu("bo") == "network_boot=true boot_delay=5 secure_chip=false"
    expect since.was_logged(`value dropped by new rules option="boot_delay" was="45"`)
    expect since.was_logged(`value dropped by new rules option="boot_countdown" was="true"`)
    expect set("bo", "boot_delay", :number(45)) == :invalid_value
  })
}

test "rules that are rejected leave the saved settings alone" {
  with_server(() => {
    expect set("ann", "secure_chip", :flag(true)) == :accepted([])
    send_sigterm()

    write_file("rules.json", lab_rules.replace(`["secure_chip", true]`, `["network_unlock", true]`))
    since = checkpoint()
    start([])
    expect since.exit_codes() == [2] and since.was_logged("in a cycle")

    write_file("rules.json", lab_rules)
    start([])
    expect menu("bo") == "network_boot=false secure_chip=true encryption=off"
  })
}

test "new rules drop no value if the store can't listen" {
  with_server(() => {
    expect set("ann", "network_boot", :flag(true)) == :accepted([])
    expect set("ann", "boot_delay", :number(45)) == :accepted([])
    start(["--listen", "127.0.0.1:8090", "--rules", "rules.json", "--data", "other"])

    write_file("new.json", narrowed_rules)
    expect run_command("--listen 127.0.0.1:8090 --rules new.json --drop-values").exit_code == 1

    start(plain_start)
    expect menu("bo") == "network_boot=true boot_delay=45 boot_countdown=false secure_chip=false"
  })
}

test "the deepest rule that's allowed is read back from the log and from a snapshot" {
  with_server(() => {
    rule = `{ "equals": ["secure_chip", true] }`
    levels = rules.max_condition_depth - 1
    deep_rule = `{"all_of":[`.repeat(levels) + rule + "]}".repeat(levels)
    send_sigterm()
    write_file("rules.json", lab_rules.replace(rule, deep_rule))
    since = checkpoint()
    start([])
    expect set("ann", "secure_chip", :flag(true)) == :accepted([])
    expect since.was_logged("rules changed")

    if each(true, false) { kill() } else { send_sigterm() }
    start([])
    expect menu("bo") == "network_boot=false secure_chip=true encryption=off"
  })
}

test "with unchanged rules, the store starts and serves fetches on a full disk" {
  with_server(() => {
    expect set("ann", "secure_chip", :flag(true)) == :accepted([])
    send_sigterm()
    set_disk_fault(:full)
    start([])
    expect menu("bo") == "network_boot=false secure_chip=true encryption=off"
  })
}

// ## Against the model

fn stop_somehow(edit rng: random.Rng) {
  match rng.below(3) {
    0 => send_sigterm()
    1 => kill()
    else => power_loss()
  }
}

test "the server's replies and log agree with the model across restarts and new rules" (seed: u64) {
  var rng = random.new(seed), plain = Model { options: random_rules(edit rng) }
  first_rules = rules_file(plain.options)
  with_rules(first_rules, () => {
    for round in 0..4 {
      for _ in 0..27 {
        expect_change("console-{round}", edit plain, random_change(edit rng, plain.options))
      }

      stop_somehow(edit rng)
      options = if rng.below(3) == 0 {
        plain.options
      } else {
        random_rules(edit rng, plain.options)
      }

      write_file("rules.json", rules_file(options))
      dropped = plain.change_rules(options)
      if not dropped.is_empty() { expect_refused(dropped.settings, dropped.on_machines) }

      since = checkpoint()
      start(if dropped.is_empty() and rng.below(2) == 0 { plain_start } else { dropping_start })
      expect_dropped(since, dropped.settings, dropped.on_machines)
      expect_shown("after-{round}", edit plain)
    }
  })
}

type Obstacle =
  | would_drop
  | bad_flag
  | rules_cut_short
  | data_in_use
  | full_disk
  | other_build
  | address_taken

// Tries to start another build with these rules, and expects the obstacle to stop it.
fn fail_to_start(rules_json: Str, obstacle: Obstacle) {
  write_file("new.json", rules_json)
  var arguments: List<Text> = ["--listen", "127.0.0.1:9000", "--rules", "new.json"]
  if obstacle is not :would_drop { arguments.push("--drop-values") }
  if obstacle is :data_in_use {
    expect run_command(arguments.join(" ")).exit_code == 3
    return
  }

  if obstacle is :other_build { kill() } else { send_sigterm() }
  match obstacle {
    :bad_flag => arguments.push("--no-such-flag")
    :rules_cut_short => write_file("new.json", rules_json.first_bytes(rules_json.size - 1))
    :full_disk => set_disk_fault(:full)
    :address_taken => listen_at("squatter", 9000)
    :would_drop | :data_in_use | :other_build => {}
  }

  since = checkpoint()
  start_build(1, arguments)
  expect since.exit_codes() == [if obstacle is :full_disk | :address_taken { 1 } else { 2 }]
  set_disk_fault(:ok)
}

test "after a failed start, the old build and rules have every value that they had" (seed: u64) {
  var rng = random.new(seed), plain = Model { options: lab_options() }
  with_server(() => {
    for obstacle in Obstacle.all {
      fleet_write = Request.write(random_setting(edit rng, plain.options))
      for request in writes_of_six + [fleet_write, random_change(edit rng, plain.options)] {
        expect ask("before-{obstacle}", request) == plain.answer(request)
      }

      fail_to_start(rules_file(random_rules(edit rng)), obstacle)
      since = checkpoint()
      start_build(0, plain_start)
      expect not since.was_logged("another build stopped")
      expect_shown("after-{obstacle}", edit plain)
    }
  })
}

test "a first start that can't listen has no say in the next one" (seed: u64) {
  var rng = random.new(seed), plain = Model { options: random_rules(edit rng) }
  first_rules = rules_file(random_rules(edit rng, plain.options))
  files: [(Str, [u8])] = [("first.json", first_rules), ("rules.json", rules_file(plain.options))]
  with_files(files, autostart: false, () => {
    listen_at("squatter", 9000)
    since = checkpoint()
    start(["--listen", "127.0.0.1:9000", "--rules", "first.json"])
    expect since.exit_codes() == [1]

    start(plain_start)
    expect ask("ann", :fetch) == plain.answer(:fetch)
    expect not since.was_logged("value dropped")
  })
}

// ## Dropping settings

// Starts with these arguments, and expects it to log these as dropped and then show those.
fn expect_started(arguments: [Text], dropped: [Setting], shown: [Setting]) {
  since = checkpoint()
  start(arguments)
  expect_dropped(since, dropped)
  expect ask("after", :fetch) == :settings(shown)
  close("after")
}

test "a start with no options is refused, and lists every setting" {
  with_the_six_saved(() => {
    write_file("rules.json", "[]")
    expect_refused(the_six)
    write_file("rules.json", lab_rules)
    expect_started(plain_start, [], the_six)
  })
}

test "a refusal lists a value that isn't allowed and what that hides, each time" {
  with_the_six_saved(() => {
    write_file("rules.json", narrowed_rules)
    for _ in 0..2 { expect_refused(the_six[1..3]) }
  })
}

test "--drop-values drops what a refusal would list, and counts for one start" {
  with_the_six_saved(() => {
    the_five = [the_six[0], Setting { name: "boot_delay", value: :number(5) }] + the_six[3..]
    write_file("rules.json", narrowed_rules)
    expect_started(dropping_start, the_six[1..3], the_five)
    expect_started(plain_start, [], the_five)
    send_sigterm()
    write_file("rules.json", "[]")
    expect_refused(the_five)
  })
}

test "a wider range, a new default and a new option need no flag" {
  with_the_six_saved(() => {
    write_file("rules.json", edited_rules(options => {
      options[1].kind = :number(0, 90)
      options[1].default = :number(7)
      options.push(Option { name: "usb", kind: :flag, default: :flag(true) })
    }))

    expect_started(plain_start, [], the_six + [Setting { name: "usb", value: :flag(true) }])
  })
}

test "an option that becomes hidden is dropped, even if its value is the new default" {
  with_the_six_saved(() => {
    write_file("rules.json", edited_rules(options => {
      options[1].default = :number(45)
      options[1].visible_when = :equals("network_boot", :flag(false))
    }))

    expect_refused(the_six[1..2])
    expect_started(dropping_start, the_six[1..2], the_six[..1] + the_six[2..])
  })
}

test "an option that's removed is dropped, even if nobody wrote it" {
  with_the_six_saved(() => {
    write_file("rules.json", edited_rules(options => options.truncate(5)))
    expect_refused(the_six[5..])
  })
}

test "--drop-values lets in no rules that are rejected, and does nothing if none would drop" {
  with_the_six_saved(() => {
    write_file("rules.json", edited_rules(options => {
      options[0].visible_when = :equals("boot_countdown", :flag(true))
    }))

    since = checkpoint()
    start(dropping_start)
    expect since.exit_codes() == [2] and since.was_logged("in a cycle")

    write_file("rules.json", lab_rules)
    expect_started(dropping_start, [], the_six)
  })
}

test "a start is refused before its address is tried" {
  with_the_six_saved(() => {
    listen_at("squatter", 9000)
    write_file("new.json", narrowed_rules)
    result = run_command("--listen 127.0.0.1:9000 --rules new.json")
    expect result.exit_code == 2 and result.stderr.contains("--drop-values")
  })
}

test "the old build starts again after another that replayed its log was refused" {
  with_the_six_saved(() => {
    write_file("rules.json", narrowed_rules)
    since = checkpoint()
    start_build(1, ["DATA_NEW_RULES=1"])
    expect since.exit_codes() == [2] and since.was_logged("--drop-values")

    write_file("rules.json", lab_rules)
    start_build(0, ["DATA_NEW_RULES=0"])
    expect ask("after", :fetch) == :settings(the_six)
  })
}

test "whatever fails during a start without the flag, no setting is dropped" {
  set_time_limit(120s)
  with_the_six_saved(() => {
    write_file("rules.json", narrowed_rules)
    since = checkpoint()
    simulate(() => start(plain_start))
    expect since.exit_codes().last() == 2 and since.output().is_empty()

    power_loss()
    write_file("rules.json", lab_rules)
    expect_started(plain_start, [], the_six)
  })
}
