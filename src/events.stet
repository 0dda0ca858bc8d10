// The log's lines about consoles' requests, and about the settings that they or new rules take.
import error
import logging
import tasks
import ./fleet { Lost, Refusal }
import ./protocol { Request }
import ./store { Update }
import ./values { Setting }

type Field = (LogLine, LogLine)

// ## Requests that aren't carried out

pub fn log_refusal(request: Request, refusal: Refusal) {
  reason: List<Field> = match refusal {
    :bad_write(:unknown_option) => [("reason", "unknown_option")]
    :bad_write(:hidden(depends_on)) => hidden_fields(depends_on)
    :bad_write(:invalid_value) => invalid_value_fields(request)
    :bad_copy(hidden) => [option_field(hidden.option)] + hidden_fields(hidden.depends_on)
    :too_many_machines => [("reason", "too_many_machines")]
  }

  logging.warn("{action(request)} refused", request_fields(request, reason))
}

pub fn log_invalid_machine(request: Request) {
  reason: List<Field> = [("reason", "invalid_machine")]
  logging.warn("{action(request)} refused", request_fields(request, reason))
}

pub fn log_failure(request: Request, cause: error.Error) {
  logging.error("{action(request)} failed", request_fields(request, [("error", "{cause}")]))
}

fn action(request: Request) -> LogLine {
  match request {
    :fetch | :fetch_machine(_) | :list_machines => "fetch"
    :write(_) | :change_machine(_, _) => "write"
    :copy_machine(_, _) => "copy"
  }
}

// Puts the request's option before these details, and its machines after them.
fn request_fields(request: Request, take details: List<Field>) -> List<Field> {
  match request {
    :fetch | :list_machines => details
    :fetch_machine(machine) => with_machine(details, machine)
    :write(setting) => [option_field(setting.name)] + details
    :change_machine(machine, change) =>
      with_machine([option_field(change.option())] + details, machine)
    :copy_machine(source, target) => with_machine(details + [("source", "{source}")], target)
  }
}

fn hidden_fields(depends_on: [Text]) -> List<Field> {
  [("reason", "hidden"), ("depends_on", "{depends_on.join(",")}")]
}

fn invalid_value_fields(request: Request) -> List<Field> {
  var fields: List<Field> = [("reason", "invalid_value")]
  if request is :write(setting) | :change_machine(_, :write(setting)) {
    fields.push(("value", "{setting.value}"))
  }

  fields
}

// ## Resets

pub fn log_resets(update: Update, lost: Lost) {
  cause: Field = match update {
    :write(setting) => ("after_write_of", "{setting.name}")
    :change_machine(_, change) => ("after_write_of", "{change.option()}")
    :copy_machine(source, _) => ("after_copy_from", "{source}")
  }

  log_resets_on(lost.machine, lost.settings, cause)
  for loss in lost.on_machines {
    log_resets_on(loss.machine, loss.settings, cause)

    // All of these at once could take longer than a console may hold the core. The write is saved,
    // so the logging goes on during a shutdown.
    _ = tasks.yield_now()
  }
}

fn log_resets_on(machine: Str?, resets: [Setting], cause: Field) {
  for reset in resets {
    fields: List<Field> = [option_field(reset.name), ("was", "{reset.value}"), cause]
    logging.info("option reset", with_machine(fields, machine))
  }
}

// ## New rules

pub fn log_would_drop(dropped: Lost) {
  each_dropped(dropped, "value", fields => logging.error("new rules would drop", fields))
}

pub fn log_changed_rules(dropped: Lost) {
  logging.info("rules changed")
  each_dropped(dropped, "was", fields => logging.warn("value dropped by new rules", fields))
}

// Gives each setting's fields to `log`, with its value under this label.
fn each_dropped(dropped: Lost, label: LogLine, log: fn([Field])) {
  dropped.each((machine, setting) => {
    log(with_machine([option_field(setting.name), (label, "{setting.value}")], machine))
  })
}

// ## Fields

fn option_field(name: Str) -> Field { ("option", "{name}") }

// Adds a machine's name to a line's fields, unless the line is about the fleet.
fn with_machine(take fields: List<Field>, machine: Str?) -> List<Field> {
  if machine is some(name) { fields + [("machine", "{name}")] } else { fields }
}
