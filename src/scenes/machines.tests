// Machines' own values, through their writes, the fleet's writes and new rules.
import server/scenarios {
  checkpoint, close, count_writes_containing, kill, power_loss, send_sigterm, set_disk_fault, start,
  write_bytes, write_file,
}
import /src/consoles { ask, ask_bytes, listed_machines, menu, menu_of, release, set, set_on }
import /src/expectations { logged }
import /src/lab { edited_rules, lab_rules, menu_of_six, narrowed_rules }
import /src/main { dropping_start, plain_start, with_server, with_the_six }
import /src/protocol

with scenarios

test "a write and a release on one machine change no other, nor the fleet" {
  with_the_six(() => {
    expect menu_of("pc1") == menu_of_six
    expect ask_bytes("ann", [0x06]) == [0x84, 0]

    since = checkpoint()
    expect ask_bytes("ann", concat([[0x04, 3], "pc1", [0x0a], "boot_delay", [2, 0x10]]))
      == concat([[0x82, 1, 0x0e], "boot_countdown"])
    expect menu_of("pc1")
      == "network_boot=true boot_delay=8* secure_chip=true encryption=aes256 network_unlock=false"
    expect menu("ann") == menu_of_six and menu_of("pc2") == menu_of_six
    expect ask_bytes("ann", [0x06]) == concat([[0x84, 1, 3], "pc1"])
    expect since.was_logged(
      `reset option="boot_countdown" was="true" after_write_of="boot_delay" machine="pc1"`
    )

    expect set_on("pc1", "boot_countdown", :flag(true)) == :hidden
    expect release("pc1", "boot_countdown") == :hidden
    refusal = `refused option="boot_countdown" reason=hidden depends_on="boot_delay" machine="pc1"`
    expect since.log_lines().count(line => line.contains(refusal)) == 2

    expect ask_bytes("ann", concat([[0x05, 3], "pc1", [0x0a], "boot_delay"])) == [0x82, 0]
    expect menu_of("pc1") == menu_of_six and listed_machines().is_empty()
  })
}

test "a bad machine name is refused before any other reason, and the connection stays open" {
  with_the_six(() => {
    machine = each<Text>("", "pc 1", "m".repeat(101))
    since = checkpoint()
    expect ask("machines", :fetch_machine(machine)) == :invalid_machine
    set_disk_fault(:full, optional: true)  // These shouldn't reach the disk.
    for option in ["boot_delay", "nope"] {
      expect set_on(machine, option, :number(8)) == :invalid_machine
      expect release(machine, option) == :invalid_machine
    }

    expect since.log_lines().count(line => line.contains("invalid_machine machine=\"{machine}\""))
      == 5
    expect menu_of("m".repeat(100)) == menu_of_six
  })
}

test "a bad machine name is logged with its request, and one that isn't UTF-8 is no request" {
  with_server(() => {
    since = checkpoint()
    expect ask("machines", :fetch_machine("pc 1")) == :invalid_machine
    expect set_on("pc 1", "nope", :flag(true)) == :invalid_machine
    expect release("pc 1", "boot_delay") == :invalid_machine
    reply = write_bytes("machines", protocol.frame([0x03, 1, 0xff]), 1s)
    expect reply.bytes() == protocol.frame([0xff]) and reply.is_closed()

    expect since.log_lines().filter(line => line.contains("refused")) == [
      `warn: fetch refused reason=invalid_machine machine="pc 1"`,
      `warn: write refused option="nope" reason=invalid_machine machine="pc 1"`,
      `warn: write refused option="boot_delay" reason=invalid_machine machine="pc 1"`,
    ]
  })
}

test "a refused change, or a release of a followed option, doesn't list its machine" {
  with_the_six(() => {
    since = checkpoint()
    expect set_on("pc1", "nope", :flag(true)) == :unknown_option
    expect release("pc1", "nope") == :unknown_option
    expect set_on("pc1", "boot_delay", :number(61)) == :invalid_value
    expect since.was_logged(`reason=invalid_value value="61" machine="pc1"`)
    expect count_writes_containing("pc1") == 0

    expect release("pc1", "boot_delay") == :accepted([])
    expect listed_machines().is_empty()
    expect ask_bytes("ann", [0x06, 0]) == [0xff]
  })
}

test "at most 1,000 machines have own values" {
  with_the_six(() => {
    for i in 0..1000 {
      expect set_on("m{i}", "boot_delay", :number(20)) == :accepted([])
    }

    names = listed_machines()
    expect names.size == 1000 and names[..4].join(" ") == "m0 m1 m10 m100"

    since = checkpoint()
    expect set_on("pc1", "boot_delay", :number(20)) == :too_many_machines
    expect since.was_logged(`refused option="boot_delay" reason=too_many_machines machine="pc1"`)
    expect set_on("pc1", "boot_delay", :number(61)) == :invalid_value
    expect menu_of("pc1") == menu_of_six
    expect set_on("m7", "boot_delay", :number(21)) == :accepted([])
    expect release("m0", "boot_delay") == :accepted([])
    expect set_on("pc1", "boot_delay", :number(20)) == :accepted([])

    expect set("ann", "network_boot", :flag(false)) == :accepted(["boot_delay", "boot_countdown"])
    expect listed_machines().is_empty()
  })
}

test "a machine's write is put off on a full disk, and is unconfirmed if its sync fails" {
  with_the_six(() => {
    if each(true, false) {
      set_disk_fault(:full)
      expect set_on("pc1", "boot_delay", :number(8)) == :try_later
      expect menu_of("pc1") == menu_of_six
    } else {
      set_disk_fault(:error)
      expect set_on("pc1", "boot_delay", :number(8)) == :unconfirmed
    }
  })
}

test "a fleet write reaches the machines that follow it, and logs the own values that it costs" {
  with_the_six(() => {
    expect set_on("pc2", "encryption", :choice("aes128")) == :accepted([])
    expect set_on("pc1", "boot_delay", :number(45)) == :accepted([])
    expect listed_machines() == ["pc1", "pc2"]

    expect set("ann", "boot_delay", :number(20)) == :accepted([])
    expect menu_of("pc1") == menu_of_six.replace("45", "45*")
    expect menu_of("pc2") == menu_of_six.replace("45", "20").replace("aes256", "aes128*")

    since = checkpoint()
    expect set("ann", "network_boot", :flag(false)) == :accepted(["boot_delay", "boot_countdown"])
    expect logged(since, "option reset") == [
      `option="boot_delay" was="20" after_write_of="network_boot"`,
      `option="boot_countdown" was="true" after_write_of="network_boot"`,
      `option="boot_delay" was="45" after_write_of="network_boot" machine="pc1"`,
    ]
    expect menu_of("pc1") == "network_boot=false secure_chip=true encryption=aes256"
    expect listed_machines() == ["pc2"]

    expect set("ann", "network_boot", :flag(true)) == :accepted([])
    expect menu_of("pc1").starts_with("network_boot=true boot_delay=5 secure_chip")
  })
}

test "a value that the fleet resets becomes the own value of a machine that still shows it" {
  with_the_six(() => {
    expect set_on("pc1", "secure_chip", :flag(true)) == :accepted([])
    expect set("ann", "secure_chip", :flag(false)) == :accepted(["encryption"])
    expect menu_of("pc1")
      == menu_of_six.replace("true encryption=aes256", "true* encryption=aes256*")
    expect menu_of("pc2") == "network_boot=true boot_delay=45 boot_countdown=true secure_chip=false"

    expect release("pc1", "secure_chip") == :accepted(["encryption"])
    expect menu_of("pc1") == menu_of("pc2") and listed_machines().is_empty()
  })
}

test "a machine's own values outlast a kill, a power failure and a shutdown" {
  with_the_six(() => {
    expect set("ann", "network_boot", :flag(false)) == :accepted(["boot_delay", "boot_countdown"])
    expect set_on("pc1", "network_boot", :flag(true)) == :accepted([])
    expect menu_of("pc1").starts_with("network_boot=true* boot_delay=5 secure_chip")
    expect set("ann", "boot_delay", :number(30)) == :hidden
    expect set_on("pc1", "boot_delay", :number(30)) == :accepted([])

    expected = concat([[0x83, 6, 0x0c], "network_boot", [1, 1, 0x0a], "boot_delay", [2, 0x3c, 1]])
      + concat([[0x0e], "boot_countdown", [0, 0, 0x0b], "secure_chip", [1, 0]])
      + concat([[0x0a], "encryption", [3, 6], "aes256", [0, 0x0e], "network_unlock", [0, 0]])
    if each(true, false) { kill() } else { power_loss() }
    start([])
    expect ask_bytes("bo", concat([[0x03, 3], "pc1"])) == expected
    send_sigterm()
    start([])
    expect ask_bytes("cy", concat([[0x03, 3], "pc1"])) == expected
  })
}

// Expects a start with these rules to be refused, and returns what it lists.
fn refusal_under(rules_json: [u8]) -> List<Text> {
  write_file("rules.json", rules_json)
  since = checkpoint()
  start(plain_start)
  expect since.exit_codes() == [2]
  logged(since, "would drop")
}

test "a start lists what it drops on each machine after the fleet's, and keeps the rest" {
  with_the_six(() => {
    expect set_on("pc1", "boot_delay", :number(55)) == :accepted([])
    expect set_on("pc2", "boot_delay", :number(20)) == :accepted([])
    close("machines")
    send_sigterm()

    on_pc1 = `option="boot_delay" value="55" machine="pc1"`
    expect refusal_under(lab_rules.replace("[0, 60]", "[0, 50]")) == [on_pc1]
    dropped = refusal_under(narrowed_rules)
    expect dropped
      == [`option="boot_delay" value="45"`, `option="boot_countdown" value="true"`, on_pc1]

    since = checkpoint()
    start(dropping_start)
    expect logged(since, "dropped by new rules")
      == dropped.map(line => line.replace("value", "was"))
    expect menu_of("pc1") == menu("bo")
    expect menu("bo") == menu_of_six.replace("45 boot_countdown=true", "5")
    expect menu_of("pc2")
      == menu_of_six.replace("45 boot_countdown=true", "20* boot_countdown=true*")
    expect listed_machines() == ["pc2"]
  })
}

test "a machine keeps the old default that it showed, and needs no flag for that" {
  with_the_six(() => {
    expect set("ann", "secure_chip", :flag(false)) == :accepted(["encryption"])
    expect set_on("pc1", "secure_chip", :flag(true)) == :accepted([])
    booting = "network_boot=true boot_delay=45 boot_countdown=true"
    expect menu_of("pc1") == "{booting} secure_chip=true* encryption=off"
    close("machines")

    send_sigterm()
    write_file("rules.json", edited_rules(options => { options[4].default = :choice("aes128") }))
    start(plain_start)
    expect menu_of("pc1") == "{booting} secure_chip=true* encryption=off*"
    expect set_on("pc2", "secure_chip", :flag(true)) == :accepted([])
    expect menu_of("pc2") == "{booting} secure_chip=true* encryption=aes128 network_unlock=false"
  })
}
