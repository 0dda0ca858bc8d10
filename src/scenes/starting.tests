// Starts that fail, with their exit codes and what they leave behind.
import random
import server/scenarios {
  checkpoint, kill, listen_at, run_command, send_sigterm, set_disk_fault, start, start_build,
  write_file,
}
import /src/consoles { ask, menu, set }
import /src/expectations { expect_shown }
import /src/lab { lab_options, lab_rules, rules_file, writes_of_six }
import /src/main { plain_start, with_files, with_rules, with_server }
import /src/model { Model }
import /src/protocol { Request }
import /src/random_rules { random_change, random_rules, random_setting }

with scenarios

test "a second store on the same data exits with 3, and the first carries on" {
  with_server(() => {
    expect set("ann", "secure_chip", :flag(true)) == :accepted([])
    write_file("other.json", "[]")
    second = run_command("--listen 127.0.0.1:8091 --rules other.json")
    expect second.exit_code == 3 and second.stderr.contains("another process is using")

    expect set("ann", "encryption", :choice("aes128")) == :accepted([])
    kill()
    start([])
    expect menu("bo") == "network_boot=false secure_chip=true encryption=aes128"
  })
}

test "a store whose address is taken exits with 1" {
  with_server(() => {
    second = run_command("--listen 127.0.0.1:8090 --rules rules.json --data other")
    expect second.exit_code == 1 and second.stderr.contains("the address is already in use")
  })
}

test "a bad flag or a missing rules file exits with 2" {
  with_server(() => {
    arguments = each("--rules rules.json", "--listen 127.0.0.1:8091 --rules missing.json")
    expect run_command(arguments).exit_code == 2
  })
}

test "each data folder has settings of its own" {
  with_server(() => {
    expect set("ann", "secure_chip", :flag(true)) == :accepted([])
    start(["--listen", "127.0.0.1:8090", "--rules", "rules.json", "--data", "other"])
    expect menu("bo") == "network_boot=false secure_chip=false"
  })
}

test "with DATA_THERE=1, a start exits with 2 until its folder has a store" {
  with_rules(lab_rules, autostart: false, () => {
    since = checkpoint()
    start(["DATA_THERE=1"])
    expect since.exit_codes() == [2] and since.output().is_empty()

    start(["DATA_THERE="])
    expect set("ann", "secure_chip", :flag(true)) == :accepted([])
    send_sigterm()
    start(["DATA_THERE=1"])
    expect menu("bo") == "network_boot=false secure_chip=true encryption=off"
  })
}

test "after a kill, another build exits with 2 unless it's told to replay the log" {
  with_server(() => {
    expect set("ann", "secure_chip", :flag(true)) == :accepted([])
    kill()
    since = checkpoint()
    start_build(1, [])
    expect since.exit_codes() == [2] and since.was_logged("another build stopped")
    start_build(1, ["DATA_NEW_RULES=1"])
    expect menu("bo") == "network_boot=false secure_chip=true encryption=off"
  })
}

// ## What a failed start leaves

type Obstacle =
  | would_drop
  | bad_flag
  | rules_cut_short
  | data_in_use
  | full_disk
  | other_build
  | address_taken

// Tries to start another build with these rules, and expects the obstacle to stop it.
fn fail_to_start(rules_json: Str, obstacle: Obstacle) {
  write_file("new.json", rules_json)
  var arguments: List<Text> = ["--listen", "127.0.0.1:9000", "--rules", "new.json"]
  if obstacle is not :would_drop { arguments.push("--drop-values") }
  if obstacle is :data_in_use {
    expect run_command(arguments.join(" ")).exit_code == 3
    return
  }

  if obstacle is :other_build { kill() } else { send_sigterm() }
  match obstacle {
    :bad_flag => arguments.push("--no-such-flag")
    :rules_cut_short => write_file("new.json", rules_json.first_bytes(rules_json.size - 1))
    :full_disk => set_disk_fault(:full)
    :address_taken => listen_at("squatter", 9000)
    :would_drop | :data_in_use | :other_build => {}
  }

  since = checkpoint()
  start_build(1, arguments)
  expect since.exit_codes() == [if obstacle is :full_disk | :address_taken { 1 } else { 2 }]
  set_disk_fault(:ok)
}

test "after a failed start, the old build and rules have every value that they had" (seed: u64) {
  var rng = random.new(seed), plain = Model { options: lab_options() }
  with_server(() => {
    for obstacle in Obstacle.all {
      fleet_write = Request.write(random_setting(edit rng, plain.options))
      for request in writes_of_six + [fleet_write, random_change(edit rng, plain.options)] {
        expect ask("before-{obstacle}", request) == plain.answer(request)
      }

      fail_to_start(rules_file(random_rules(edit rng)), obstacle)
      since = checkpoint()
      start_build(0, plain_start)
      expect not since.was_logged("another build stopped")
      expect_shown("after-{obstacle}", edit plain)
    }
  })
}

test "a first start that can't listen has no say in the next one" (seed: u64) {
  var rng = random.new(seed), plain = Model { options: random_rules(edit rng) }
  first_rules = rules_file(random_rules(edit rng, plain.options))
  files: [(Str, [u8])] = [("first.json", first_rules), ("rules.json", rules_file(plain.options))]
  with_files(files, autostart: false, () => {
    listen_at("squatter", 9000)
    since = checkpoint()
    start(["--listen", "127.0.0.1:9000", "--rules", "first.json"])
    expect since.exit_codes() == [1]

    start(plain_start)
    expect ask("ann", :fetch) == plain.answer(:fetch)
    expect not since.was_logged("value dropped")
  })
}
