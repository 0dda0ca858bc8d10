// What scenes expect of the store's log, and of its replies beside the model's.
import server/scenarios { checkpoint, start }
import ./consoles { ask }
import ./fleet { MachineLoss }
import ./main { plain_start }
import ./model { Model }
import ./protocol { Request }
import ./random_rules { machine_names }
import ./values { Setting }

// Returns the rest of each log line that has this event.
pub fn logged(since: scenarios.Checkpoint, event: Str) -> List<Text> {
  since.log_lines().filter_map(line => line.cut_text("{event} ").1.map(rest => Text(rest)))
}

// Returns how the log gives each of these settings, with its value under this label.
fn log_texts(settings: [Setting], label: Str, rest: Str) -> List<Text> {
  settings.map(setting => "option=\"{setting.name}\" {label}=\"{setting.value}\"{rest}")
}

fn loss_texts(losses: [MachineLoss], label: Str, rest: Str = "") -> List<Text> {
  losses.flat_map(loss => log_texts(loss.settings, label, "{rest} machine=\"{loss.machine}\""))
}

// Expects that the log has one line for each of these dropped values, and no others.
pub fn expect_dropped(
  since: scenarios.Checkpoint,
  lost: [Setting],
  on_machines: [MachineLoss] = [],
) {
  expect logged(since, "value dropped by new rules")
    == log_texts(lost, "was", "") + loss_texts(on_machines, "was")
}

// Makes a write, a release or a copy, and expects the model's reply and log.
pub fn expect_change(console: Str, edit plain: Model, request: Request) {
  since = checkpoint()
  (reply, lost) = plain.answer_and_log(request)
  expect ask(console, request) == reply
  refused = if request is :copy_machine(_, _) { "copy refused" } else { "write refused" }
  expect since.was_logged(refused) == (reply is not :accepted(_))

  cause = match request {
    :write(setting) => " after_write_of=\"{setting.name}\""
    :change_machine(machine, change) =>
      " after_write_of=\"{change.option()}\" machine=\"{machine}\""
    :copy_machine(source, target) => " after_copy_from=\"{source}\" machine=\"{target}\""
    else => panic("not a change")
  }

  expect logged(since, "option reset")
    == log_texts(lost.settings, "was", cause) + loss_texts(lost.on_machines, "was", cause)
}

pub const every_fetch: List<Request> =
  [Request.fetch, Request.list_machines] + machine_names.map(name => Request.fetch_machine(name))

pub fn expect_shown(console: Str, edit plain: Model) {
  for request in every_fetch { expect ask(console, request) == plain.answer(request) }
}

// Starts without --drop-values, and expects a refusal that lists just these settings.
pub fn expect_refused(dropped: [Setting], on_machines: [MachineLoss] = []) {
  since = checkpoint()
  start(plain_start)
  expect since.exit_codes() == [2] and since.output().is_empty()

  listed = log_texts(dropped, "value", "") + loss_texts(on_machines, "value")
  expect logged(since, "would drop") == listed

  lines = since.log_lines().filter(line => line.contains("drop"))
  expect lines.size == listed.size + 1
  expect lines[listed.size].contains("--drop-values would allow this start")
}
