// The fleet's fetches and writes.
import server/scenarios { checkpoint, count_writes_containing }
import /src/consoles { menu, set }
import /src/main { with_server }

with scenarios

test "a new store shows the defaults of the visible options" {
  with_server(() => { expect menu("ann") == "network_boot=false secure_chip=false" })
}

test "every console sees an accepted write" {
  with_server(() => {
    expect set("ann", "network_boot", :flag(true)) == :accepted([])
    expect set("bo", "boot_delay", :number(60)) == :accepted([])
    expect menu("cy") == "network_boot=true boot_delay=60 boot_countdown=false secure_chip=false"
  })
}

test "a write of an unknown option or a value that isn't allowed is refused and logged" {
  with_server(() => {
    before = menu("ann")
    since = checkpoint()
    expect set("ann", "turbo", :flag(true)) == :unknown_option
    expect set("ann", "network_boot", :number(1)) == :invalid_value
    expect menu("ann") == before
    expect since.was_logged(`write refused option="turbo" reason=unknown_option`)
    expect since.was_logged(`write refused option="network_boot" reason=invalid_value`)
    expect count_writes_containing("turbo") == 0
  })
}

test "a write to a hidden option is refused and logged, and changes nothing" {
  with_server(() => {
    since = checkpoint()
    expect set("ann", "boot_delay", :number(30)) == :hidden
    expect set("ann", "network_unlock", :flag(true)) == :hidden
    expect since.was_logged(`refused option="boot_delay" reason=hidden depends_on="network_boot"`)
    expect since.was_logged(`depends_on="network_boot,encryption"`)

    expect set("ann", "network_boot", :flag(true)) == :accepted([])
    expect menu("ann") == "network_boot=true boot_delay=5 secure_chip=false"
  })
}

test "hiding an option resets it and whatever that hides, and logs each one" {
  with_server(() => {
    expect set("ann", "network_boot", :flag(true)) == :accepted([])
    expect set("ann", "boot_delay", :number(30)) == :accepted([])
    expect set("ann", "boot_countdown", :flag(true)) == :accepted([])

    since = checkpoint()
    expect set("bo", "network_boot", :flag(false)) == :accepted(["boot_delay", "boot_countdown"])
    expect menu("ann") == "network_boot=false secure_chip=false"
    expect since.was_logged(`reset option="boot_delay" was="30" after_write_of="network_boot"`)
    expect since.was_logged(
      `reset option="boot_countdown" was="true" after_write_of="network_boot"`
    )

    expect set("bo", "network_boot", :flag(true)) == :accepted([])
    expect menu("ann") == "network_boot=true boot_delay=5 secure_chip=false"
  })
}
