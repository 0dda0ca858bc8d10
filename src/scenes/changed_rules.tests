// Starts with edited rules, and the settings that they would drop.
import server/scenarios {
  checkpoint, close, kill, listen_at, power_loss, run_command, send_sigterm, start, start_build,
  write_file,
}
import /src/consoles { ask, menu, set }
import /src/expectations { expect_dropped, expect_refused }
import /src/lab { edited_rules, lab_rules, narrowed_rules, the_six }
import /src/main { dropping_start, plain_start, with_server, with_the_six_saved }
import /src/rules { Option }
import /src/values { Setting }

with scenarios

// Starts with these arguments, and expects it to log these as dropped and then show those.
fn expect_started(arguments: [Text], dropped: [Setting], shown: [Setting]) {
  since = checkpoint()
  start(arguments)
  expect_dropped(since, dropped)
  expect ask("after", :fetch) == :settings(shown)
  close("after")
}

test "a restart with edited rules keeps what it can, and logs the rest" {
  with_server(() => {
    expect set("ann", "network_boot", :flag(true)) == :accepted([])
    expect set("ann", "boot_delay", :number(45)) == :accepted([])
    expect set("ann", "boot_countdown", :flag(true)) == :accepted([])
    kill()  // The writes are still in the log, and have to be replayed under the old rules.

    write_file("rules.json", narrowed_rules)
    since = checkpoint()
    start(dropping_start)
    expect menu("bo") == "network_boot=true boot_delay=5 secure_chip=false"
    expect since.was_logged(`value dropped by new rules option="boot_delay" was="45"`)
    expect since.was_logged(`value dropped by new rules option="boot_countdown" was="true"`)
    expect set("bo", "boot_delay", :number(45)) == :invalid_value
  })
}

test "rules that are rejected leave the saved settings alone" {
  with_server(() => {
    expect set("ann", "secure_chip", :flag(true)) == :accepted([])
    send_sigterm()

    write_file("rules.json", lab_rules.replace(`["secure_chip", true]`, `["network_unlock", true]`))
    since = checkpoint()
    start([])
    expect since.exit_codes() == [2] and since.was_logged("in a cycle")

    write_file("rules.json", lab_rules)
    start([])
    expect menu("bo") == "network_boot=false secure_chip=true encryption=off"
  })
}

test "new rules drop no value if the store can't listen" {
  with_server(() => {
    expect set("ann", "network_boot", :flag(true)) == :accepted([])
    expect set("ann", "boot_delay", :number(45)) == :accepted([])
    start(["--listen", "127.0.0.1:8090", "--rules", "rules.json", "--data", "other"])

    write_file("new.json", narrowed_rules)
    expect run_command("--listen 127.0.0.1:8090 --rules new.json --drop-values").exit_code == 1

    start(plain_start)
    expect menu("bo") == "network_boot=true boot_delay=45 boot_countdown=false secure_chip=false"
  })
}

test "a start with no options is refused, and lists every setting" {
  with_the_six_saved(() => {
    write_file("rules.json", "[]")
    expect_refused(the_six)
    write_file("rules.json", lab_rules)
    expect_started(plain_start, [], the_six)
  })
}

test "a refusal lists a value that isn't allowed and what that hides, each time" {
  with_the_six_saved(() => {
    write_file("rules.json", narrowed_rules)
    for _ in 0..2 { expect_refused(the_six[1..3]) }
  })
}

test "--drop-values drops what a refusal would list, and counts for one start" {
  with_the_six_saved(() => {
    the_five = [the_six[0], Setting { name: "boot_delay", value: :number(5) }] + the_six[3..]
    write_file("rules.json", narrowed_rules)
    expect_started(dropping_start, the_six[1..3], the_five)
    expect_started(plain_start, [], the_five)
    send_sigterm()
    write_file("rules.json", "[]")
    expect_refused(the_five)
  })
}

test "a wider range, a new default and a new option need no flag" {
  with_the_six_saved(() => {
    write_file("rules.json", edited_rules(options => {
      options[1].kind = :number(0, 90)
      options[1].default = :number(7)
      options.push(Option { name: "usb", kind: :flag, default: :flag(true) })
    }))

    expect_started(plain_start, [], the_six + [Setting { name: "usb", value: :flag(true) }])
  })
}

test "an option that becomes hidden is dropped, even if its value is the new default" {
  with_the_six_saved(() => {
    write_file("rules.json", edited_rules(options => {
      options[1].default = :number(45)
      options[1].visible_when = :equals("network_boot", :flag(false))
    }))

    expect_refused(the_six[1..2])
    expect_started(dropping_start, the_six[1..2], the_six[..1] + the_six[2..])
  })
}

test "an option that's removed is dropped, even if nobody wrote it" {
  with_the_six_saved(() => {
    write_file("rules.json", edited_rules(options => options.truncate(5)))
    expect_refused(the_six[5..])
  })
}

test "--drop-values lets in no rules that are rejected, and does nothing if none would drop" {
  with_the_six_saved(() => {
    write_file("rules.json", edited_rules(options => {
      options[0].visible_when = :equals("boot_countdown", :flag(true))
    }))

    since = checkpoint()
    start(dropping_start)
    expect since.exit_codes() == [2] and since.was_logged("in a cycle")

    write_file("rules.json", lab_rules)
    expect_started(dropping_start, [], the_six)
  })
}

test "a start is refused before its address is tried" {
  with_the_six_saved(() => {
    listen_at("squatter", 9000)
    write_file("new.json", narrowed_rules)
    result = run_command("--listen 127.0.0.1:9000 --rules new.json")
    expect result.exit_code == 2 and result.stderr.contains("--drop-values")
  })
}

test "the old build starts again after another that replayed its log was refused" {
  with_the_six_saved(() => {
    write_file("rules.json", narrowed_rules)
    since = checkpoint()
    start_build(1, ["DATA_NEW_RULES=1"])
    expect since.exit_codes() == [2] and since.was_logged("--drop-values")

    write_file("rules.json", lab_rules)
    start_build(0, ["DATA_NEW_RULES=0"])
    expect ask("after", :fetch) == :settings(the_six)
  })
}

test "whatever fails during a start without the flag, no setting is dropped" {
  set_time_limit(120s)
  with_the_six_saved(() => {
    write_file("rules.json", narrowed_rules)
    since = checkpoint()
    simulate(() => start(plain_start))
    expect since.exit_codes().last() == 2 and since.output().is_empty()

    power_loss()
    write_file("rules.json", lab_rules)
    expect_started(plain_start, [], the_six)
  })
}
