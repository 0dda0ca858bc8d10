// Copying one machine to another.
import server/scenarios {
  checkpoint, close, count_writes_containing, kill, power_loss, send_sigterm, set_disk_fault, start,
}
import /src/consoles {
  ask_bytes, copy_machine, listed_machines, menu, menu_of, release, set, set_on,
}
import /src/expectations { logged }
import /src/lab { menu_of_six }
import /src/main { with_the_six }

with scenarios

test "a copy gives the target the source's own values, and doesn't link the two" {
  with_the_six(() => {
    expect set_on("pc1", "boot_delay", :number(20)) == :accepted([])
    expect set_on("pc1", "encryption", :choice("aes128")) == :accepted([])
    expect ask_bytes("ann", concat([[0x07, 3], "pc1", [3], "pc2"])) == [0x82, 0]

    copied = menu_of_six.replace("45", "20*").replace("aes256", "aes128*")
    expect menu_of("pc1") == copied and menu_of("pc2") == copied
    expect menu("ann") == menu_of_six and menu_of("pc3") == menu_of_six
    expect listed_machines() == ["pc1", "pc2"]

    expect set_on("pc1", "boot_delay", :number(30)) == :accepted([])
    expect release("pc1", "encryption") == :accepted([])
    expect menu_of("pc2") == copied
  })
}

test "a copy takes an own value that equals the fleet's, and none that's only followed" {
  with_the_six(() => {
    expect set_on("pc1", "boot_delay", :number(45)) == :accepted([])
    expect set_on("pc2", "boot_delay", :number(20)) == :accepted([])
    expect set_on("pc2", "encryption", :choice("aes128")) == :accepted([])
    expect copy_machine("pc1", "pc2") == :accepted([])

    on_pc1 = menu_of_six.replace("45", "45*")
    on_pc2 = on_pc1.replace("aes256", "aes128*")
    expect menu_of("pc1") == on_pc1 and menu_of("pc2") == on_pc2
    expect set("ann", "boot_delay", :number(15)) == :accepted([])
    expect menu_of("pc1") == on_pc1 and menu_of("pc2") == on_pc2
  })
}

test "a copy names what it hid on the target, and logs each reset with both machines" {
  with_the_six(() => {
    expect set_on("pc1", "boot_delay", :number(8)) == :accepted(["boot_countdown"])
    expect set_on("pc1", "secure_chip", :flag(false)) == :accepted(["encryption"])
    expect set_on("pc2", "network_unlock", :flag(true)) == :accepted([])

    since = checkpoint()
    expect ask_bytes("ann", concat([[0x07, 3], "pc1", [3], "pc2"]))
      == concat([[0x82, 3, 0x0e], "boot_countdown", [0x0a], "encryption", [0x0e], "network_unlock"])
    expect logged(since, "option reset") == [
      `option="boot_countdown" was="true" after_copy_from="pc1" machine="pc2"`,
      `option="encryption" was="aes256" after_copy_from="pc1" machine="pc2"`,
      `option="network_unlock" was="true" after_copy_from="pc1" machine="pc2"`,
    ]
    expect menu_of("pc2") == "network_boot=true boot_delay=8* secure_chip=false*"

    expect release("pc2", "secure_chip") == :accepted([])
    expect menu_of("pc2")
      == "network_boot=true boot_delay=8* secure_chip=true encryption=aes256 network_unlock=false"
  })
}

test "a copy may set options that it reveals, and outlasts a kill, a power failure and a shutdown" {
  with_the_six(() => {
    expect set("ann", "network_boot", :flag(false)) == :accepted(["boot_delay", "boot_countdown"])
    expect set_on("pc1", "network_boot", :flag(true)) == :accepted([])
    expect set_on("pc1", "boot_delay", :number(30)) == :accepted([])
    expect set_on("pc1", "boot_countdown", :flag(true)) == :accepted([])
    expect copy_machine("pc1", "pc2") == :accepted([])
    close("machines")

    copied = "network_boot=true* boot_delay=30* boot_countdown=true* secure_chip=true"
      + " encryption=aes256 network_unlock=false"
    if each(true, false) { kill() } else { power_loss() }
    start([])
    expect menu_of("pc2") == copied
    close("machines")

    send_sigterm()
    start([])
    expect menu_of("pc2") == copied
  })
}

test "a copy with nothing to give, or with a bad name, changes nothing" {
  with_the_six(() => {
    expect set_on("pc1", "boot_delay", :number(20)) == :accepted([])
    for (source, target) in [("pc9", "pc1"), ("pc9", "pc2"), ("pc1", "pc1")] {
      expect copy_machine(source, target) == :accepted([])
    }

    for (source, target) in [("pc1", "pc 2"), ("", "pc1"), ("pc 2", "pc 2"), ("pc9", "pc 2")] {
      since = checkpoint()
      expect copy_machine(source, target) == :invalid_machine
      expect logged(since, "copy refused")
        == ["reason=invalid_machine source=\"{source}\" machine=\"{target}\""]
    }

    expect menu_of("pc1") == menu_of_six.replace("45", "20*") and listed_machines() == ["pc1"]
    expect ask_bytes("ann", concat([[0x07, 3], "pc1"])) == [0xff]
  })
}

test "a copy can't make more than 1,000 machines have own values" {
  with_the_six(() => {
    for i in 0..1000 {
      expect set_on("m{i}", "boot_delay", :number(20)) == :accepted([])
    }

    expect set_on("m0", "boot_delay", :number(21)) == :accepted([])
    since = checkpoint()
    expect copy_machine("m0", "pc1") == :too_many_machines
    expect copy_machine("pc2", "pc1") == :accepted([])
    expect logged(since, "copy refused") == [`reason=too_many_machines source="m0" machine="pc1"`]
    expect copy_machine("m0", "pc 1") == :invalid_machine
    expect menu_of("pc1") == menu_of_six

    expect copy_machine("m0", "m7") == :accepted([])
    expect menu_of("m7") == menu_of_six.replace("45", "21*")
    expect release("m1", "boot_delay") == :accepted([])
    expect copy_machine("m0", "pc1") == :accepted([])
    expect listed_machines().size == 1000
  })
}

test "a copy is refused and logged if the target's own values would hide a part of it" {
  with_the_six(() => {
    expect set_on("pc1", "boot_delay", :number(20)) == :accepted([])
    expect set_on("pc1", "encryption", :choice("aes128")) == :accepted([])
    expect set_on("pc2", "network_boot", :flag(false)) is some(:accepted(_))

    since = checkpoint()
    saved = count_writes_containing("pc2")
    expect copy_machine("pc1", "pc2") == :hidden
    expect logged(since, "copy refused")
      == [`option="boot_delay" reason=hidden depends_on="network_boot" source="pc1" machine="pc2"`]
    expect menu_of("pc2") == "network_boot=false* secure_chip=true encryption=aes256"
    expect count_writes_containing("pc2") == saved

    expect release("pc2", "network_boot") == :accepted([])
    expect copy_machine("pc1", "pc2") == :accepted([])
    expect menu_of("pc2") == menu_of("pc1")
  })
}

test "a copy is put off on a full disk, and is unconfirmed if its sync fails" {
  with_the_six(() => {
    expect set_on("pc1", "boot_delay", :number(20)) == :accepted([])
    since = checkpoint()
    if each(true, false) {
      set_disk_fault(:full)
      expect copy_machine("pc1", "pc2") == :try_later
      expect menu_of("pc2") == menu_of_six
    } else {
      set_disk_fault(:error)
      expect copy_machine("pc1", "pc2") == :unconfirmed
    }

    expect logged(since, "copy failed")[0].ends_with(`source="pc1" machine="pc2"`)
  })
}
