// What outlasts a stop, and what a failing disk or damaged data does.
import server/scenarios {
  kill, power_loss, read_file_bytes, run_command, send_sigterm, set_disk_fault, start, wait,
}
import /src/consoles { menu, set }
import /src/lab { lab_rules }
import /src/main { with_files, with_server }

with scenarios

// The first version saved these files, under lab.json. Don't regenerate them.
const first_log_0: [u8] = embed "../../golden/data/state_machine.0"
const first_log_1: [u8] = embed "../../golden/data/state_machine.1"

test "an accepted write outlasts a shutdown, a kill or a power failure" {
  with_server(() => {
    expect set("ann", "network_boot", :flag(true)) == :accepted([])
    match each(0..3) {
      0 => send_sigterm()
      1 => kill()
      else => power_loss()
    }

    start([])
    expect menu("bo") == "network_boot=true boot_delay=5 secure_chip=false"
  })
}

test "settings that the first version saved are still read" {
  files: [(Str, [u8])] = [
    ("rules.json", lab_rules),
    ("data/state_machine.0", first_log_0),
    ("data/state_machine.1", first_log_1),
  ]
  with_files(files, () => {
    expect menu("ann")
      == "network_boot=true boot_delay=45 boot_countdown=false secure_chip=true encryption=aes256"
        + " network_unlock=true"
  })
}

test "a store whose data is damaged exits with 4, and leaves it as it is" {
  var damaged = copy first_log_1
  damaged[each(0, first_log_1.size / 2, first_log_1.size - 20)] ^= 1
  files: [(Str, [u8])] = [
    ("rules.json", lab_rules),
    ("data/state_machine.0", first_log_0),
    ("data/state_machine.1", damaged),
  ]
  with_files(files, autostart: false, () => {
    result = run_command("--listen 127.0.0.1:8090 --rules rules.json")
    expect result.exit_code == 4 and result.stderr.contains("damaged") and result.stdout.is_empty()
    expect read_file_bytes("data/state_machine.1") == damaged
  })
}

test "on a full disk, a write is put off and changes nothing, and fetches go on" {
  with_server(() => {
    before = menu("ann")
    set_disk_fault(:full)
    expect set("ann", "network_boot", :flag(true)) == :try_later
    expect menu("ann") == before

    set_disk_fault(:ok)
    wait(10s)
    expect set("ann", "network_boot", :flag(true)) == :accepted([])
  })
}

test "a write whose sync fails is answered as unconfirmed" {
  with_server(() => {
    _ = menu("ann")
    set_disk_fault(:error)
    expect set("ann", "network_boot", :flag(true)) == :unconfirmed
  })
}

test "with unchanged rules, the store starts and serves fetches on a full disk" {
  with_server(() => {
    expect set("ann", "secure_chip", :flag(true)) == :accepted([])
    send_sigterm()
    set_disk_fault(:full)
    start([])
    expect menu("bo") == "network_boot=false secure_chip=true encryption=off"
  })
}
