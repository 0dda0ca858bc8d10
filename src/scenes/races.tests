// Several consoles at once, with and without faults, against the model.
import concurrency_check { Call }
import json
import sim
import tasks
import server/scenarios { kill, power_loss, start, write_bytes, write_file }
import /src/consoles { ask, reply_frame, request_frame, write_of, write_on }
import /src/expectations { every_fetch, expect_change, expect_shown }
import /src/lab { lab_options, lab_rules, writes_of_six }
import /src/main { dropping_start, with_server }
import /src/model { Model }
import /src/protocol { Reply, Request }
import /src/rules { Option }

with scenarios

// Writes the six and then makes these changes, and returns a model that has done so too.
fn prepare_race(changes: [Request] = []) -> Model {
  var plain = Model { options: lab_options() }
  for request in writes_of_six + changes { expect_change("first", edit plain, request) }
  plain
}

// Makes a request, and records it. The record has no result if the console can't know what
// happened.
fn record(console: Str, request: Request) -> Call<Request, Reply> {
  timing = concurrency_check.Timing { gaps: [0s, 0s, 1ms, 150ms] }
  concurrency_check.call_or_unknown(request, timing, step => {
    // A simulation may cancel the console's own send, and a scene can't go on after that.
    reply = try tasks.uncanceled(forever, () => ask(console, step))
    if reply is :unconfirmed { none } else { reply }
  })
}

// Has three consoles each make some of these requests, all at the same time.
fn race(requests_each: Size, requests: [Request]) -> List<Call<Request, Reply>> {
  concurrency_check.merge(tasks.map_index(3, i => {
    List.filled_by(requests_each, _ => record("console-{i}", sim.one_of(requests)))
  }))
}

fn is_answered(call: Call<Request, Reply>) -> Bool {
  call.result is some(reply) and reply is not :try_later
}

fn fits(edit plain: Model, call: Call<Request, Reply>) -> Bool {
  call.result == :try_later or call.result == plain.answer(call.request)
}

// Fetches everything, and expects that some one-at-a-time order of the calls explains every reply.
fn expect_some_order(plain: Model, calls: [Call<Request, Reply>]) {
  last = every_fetch.map(request => record("last", request))
  expect last.all(is_answered)
  expect concurrency_check.find_violation(plain, calls + last, fits) is none
}

// Races these requests while nothing fails, so each has to be answered.
fn race_without_faults(prepared: [Request], requests: [Request]) {
  with_server(() => {
    plain = prepare_race(prepared)
    calls = simulate(only: [], () => race(5, requests))
    expect calls.all(is_answered)
    expect_some_order(plain, calls)
  })
}

// Races these requests while anything may fail, makes those in `afterward`, and cuts the power.
fn race_with_faults(prepared: [Request], requests: [Request], afterward: [Request] = []) {
  with_server(() => {
    plain = prepare_race(prepared)
    var calls = simulate(() => race(2, requests))
    for request in afterward { calls.push(record("after", request)) }
    power_loss()
    start([])
    expect_some_order(plain, calls)
  })
}

// ## The fleet

const fleet_requests: List<Request> = writes_of_six + [
  :fetch,
  :fetch,
  write_of("network_boot", :flag(false)),
  write_of("boot_delay", :number(0)),
  write_of("secure_chip", :flag(false)),
  write_of("network_unlock", :flag(true)),
]

test "requests that are sent together are carried out and answered in order" {
  with_server(() => {
    var plain = Model { options: lab_options() }
    var sent = List<u8>(), expected = List<u8>()
    for request in fleet_requests {
      sent.append(request_frame(request))
      expected.append(reply_frame(plain.answer(request)))
    }

    expect write_bytes("ann", sent, 5s).bytes() == expected
  })
}

test "consoles that edit at once get the replies of some one-at-a-time order" {
  race_without_faults([], fleet_requests)
}

test "whatever fails, no accepted write is lost, and no reset is left half done" {
  set_time_limit(120s)

  // A write after a failed sync mustn't build on bytes that a power failure takes away.
  race_with_faults([], fleet_requests, afterward: [write_of("secure_chip", :flag(true))])
}

// ## Machines

// The fleet's writes here give the machines own values, or cost them some, depending on the order.
const machine_requests: List<Request> = [
  write_of("network_boot", :flag(false)),
  write_of("secure_chip", :flag(false)),
  write_on("m2", "network_boot", :flag(true)),
  write_on("m2", "encryption", :choice("aes128")),
  write_on("m10", "boot_delay", :number(0)),
  write_on("m10", "secure_chip", :flag(true)),
  :change_machine("m2", :release("network_boot")),
  :fetch_machine("m2"),
  :list_machines,
]

test "consoles that edit machines and the fleet at once get the replies of some order" {
  race_without_faults([], machine_requests)
}

test "whatever fails, no machine loses a write, or is left out of a write to the fleet" {
  set_time_limit(120s)
  race_with_faults(machine_requests[2..5], machine_requests)
}

// ## Copies

// These give m2 two own values, so that a part of a copy would show, and m10 one that it resets.
const before_copies: List<Request> = [
  write_on("m2", "boot_delay", :number(8)),
  write_on("m2", "encryption", :choice("aes128")),
  write_on("m10", "boot_countdown", :flag(true)),
]

// The writes here change what a copy takes, or have it refused, depending on the order.
const copy_requests: List<Request> = [
  :copy_machine("m2", "m10"),
  :copy_machine("m2", "M"),
  :copy_machine("m10", "m2"),
  write_on("m2", "boot_delay", :number(15)),
  write_on("m10", "secure_chip", :flag(false)),
  write_of("network_boot", :flag(false)),
  :fetch_machine("m10"),
  :fetch_machine("M"),
]

test "consoles that copy and edit machines at once get the replies of some order" {
  race_without_faults(before_copies, copy_requests)
}

test "whatever fails, a copy happens whole or not at all, and one that was accepted is kept" {
  set_time_limit(120s)
  race_with_faults(before_copies, copy_requests)
}

// ## New rules

test "whatever fails while the rules change, the values that they allow are kept" {
  set_time_limit(120s)
  with_server(() => {
    var plain = prepare_race([
      write_on("m2", "boot_delay", :number(15)),
      write_on("m10", "boot_delay", :number(25)),
    ])
    new_rules = lab_rules.replace("[0, 60]", "[0, 20]")
    write_file("rules.json", new_rules)
    _ = plain.change_rules(json.decode<List<Option>>(new_rules))

    simulate(() => {
      if each(true, false) { kill() }
      start(dropping_start)
    })

    expect_shown("after", edit plain)
    request = write_of("boot_delay", :number(20))
    expect ask("after", request) == plain.answer(request)
    power_loss()
    start([])
    expect_shown("last", edit plain)
  })
}
