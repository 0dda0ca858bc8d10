// Handles one console's connection: it reads each request, and sends the reply.
import error
import logging
import net
import semaphore
import tasks
import server/listener
import ./fleet { Lost, Refusal }
import ./machine { HiddenCopy }
import ./protocol { Reply, Request }
import ./store
import ./values { Change, Name, Setting }

const max_request_size = 1024

// A fleet write that may hide options waits for one of these, and keeps it until its losses have
// been logged. Otherwise those of many writes could pile up in memory.
pub shared port Turns = semaphore.Semaphore

pub fn listener_options(max_consoles: Int) -> listener.Options {
  options = listener.Options {
    idle_timeout: 30m,  // A technician may leave a console open between changes.
    read_timeout: 10s,
    request_read_timeout: 30s,
    shutdown_timeout: 4s,
    max_connections: max_consoles,
    evict_when_full: :never,  // A console that was let in keeps its place, even if it's silent.
    limits: tasks.Limits { cpu: :per_slice(10s) },
  }

  // The limit on open files may allow fewer, which needs no warning.
  listener.Options { ..options, max_connections: options.effective_max_connections() }
}

// `gates` are the options whose writes may hide others.
pub fn handle_connection(edit connection: listener.Connection, gates: Set<Text>) {
  loop {
    connection.mark_idle()  // A shutdown doesn't wait for a connection that is between requests.

    // A bad request closes the connection, since the client may be speaking some other protocol.
    request = read_request(edit connection) else return send(edit connection, :malformed)

    send(edit connection, answer(request, gates))
  }
}

// Returns none if the next frame isn't a request.
fn read_request(edit connection: listener.Connection) -> Request? {
  size = connection.read_exact(protocol.header_size).be32(0) else panic("a header is four bytes")
  if size > max_request_size { return none }
  message = connection.read_exact(size)
  protocol.decode_request(message) catch _ { none }
}

fn send(edit connection: listener.Connection, reply: Reply) {
  connection.send(protocol.frame(protocol.encode_reply(reply)))
}

fn answer(request: Request, gates: Set<Text>) -> Reply {
  match request {
    :fetch => answer_fetch()
    :write(setting) if gates.has(setting.name) => semaphore.with_permit(
      Turns,
      () => answer_write(setting),
    ) catch _ {
      :try_later
    }
    :write(setting) => answer_write(setting)
    :fetch_machine(machine) => {
      name = Name.of(machine) else return refuse_name("fetch refused", machine)
      answer_machine_fetch(name)
    }
    :change_machine(machine, change) => {
      name = Name.of(machine) else return refuse_name("write refused", machine, change.option())
      answer_machine_change(name, change)
    }
    :list_machines => answer_list()
    :copy_machine(source, target) => {
      from = Name.of(source) else return refuse_copy_names(source, target)
      to = Name.of(target) else return refuse_copy_names(source, target)
      answer_copy(from, to)
    }
  }
}

// ## Fetches

fn answer_fetch() -> Reply {
  claim store.visible_settings.calls.size == 1
  claim every store.visible_settings() returned settings { result == :settings(settings) }
  claim if store.visible_settings failed { result is :try_later }

  settings = store.visible_settings() catch failure { return put_off_fetch(failure) }
  :settings(settings)
}

fn answer_machine_fetch(machine: Name) -> Reply {
  claim store.machine_settings.calls.size == 1
  claim before store.machine_settings(asked) { asked == machine }
  claim every store.machine_settings(_) returned settings { result == :machine_settings(settings) }
  claim if store.machine_settings failed { result is :try_later }

  settings = store.machine_settings(machine) catch failure { return put_off_fetch(failure) }
  :machine_settings(settings)
}

fn answer_list() -> Reply {
  claim store.machine_names.calls.size == 1
  claim every store.machine_names() returned names { result == :machines(names) }
  claim if store.machine_names failed { result is :try_later }

  names = store.machine_names() catch failure { return put_off_fetch(failure) }
  :machines(names)
}

fn put_off_fetch(failure: error.Error) -> Reply {
  logging.error("fetch failed", [("error", "{failure}")])
  :try_later
}

// ## Writes and releases

fn answer_write(setting: Setting) -> Reply {
  claim store.write.calls.size == 1
  claim before store.write(asked) { asked == setting }

  // **Replies.** A console is told just what the store made of its write.
  claim every store.write(_) returned lost { is_acceptance(result, lost) }
  claim every store.write(_) failed failure {
    match failure {
      Refusal(refusal) => is_reply_to(result, refusal)
      error.Error(cause) => result == if cause.had_no_effect() { :try_later } else { :unconfirmed }
    }
  }

  lost = store.write(setting) catch failure {
    match failure {
      Refusal(refusal) => return refuse(none, :write(setting), refusal)
      error.Error(cause) => return report_failure(none, setting.name, cause)
    }
  }

  accept(("after_write_of", "{setting.name}"), lost)
}

fn answer_machine_change(machine: Name, change: Change) -> Reply {
  claim store.change_machine.calls.size == 1
  claim before store.change_machine(name, asked) { name == machine and asked == change }
  claim every store.change_machine(_, _) returned lost { is_acceptance(result, lost) }
  claim every store.change_machine(_, _) failed failure {
    match failure {
      Refusal(refusal) => is_reply_to(result, refusal)
      error.Error(cause) => result == if cause.had_no_effect() { :try_later } else { :unconfirmed }
    }
  }

  lost = store.change_machine(machine, change) catch failure {
    match failure {
      Refusal(refusal) => return refuse(machine, change, refusal)
      error.Error(cause) => return report_failure(machine, change.option(), cause)
    }
  }

  accept(("after_write_of", "{change.option()}"), lost)
}

spec fn is_acceptance(reply: Reply, lost: Lost) -> Bool {
  reply is :accepted(names) and names == lost.settings.map(reset => reset.name)
}

spec fn is_reply_to(reply: Reply, refusal: Refusal) -> Bool {
  match refusal {
    :bad_write(:unknown_option) => reply is :unknown_option
    :bad_write(:hidden(_)) | :bad_copy(_) => reply is :hidden
    :bad_write(:invalid_value) => reply is :invalid_value
    :too_many_machines => reply is :too_many_machines
  }
}

// These log what became of a change, and return its reply. `machine` is none for the fleet.

fn accept(cause: (LogLine, LogLine), lost: Lost) -> Reply {
  log_resets(lost.machine, cause, lost.settings)
  for loss in lost.on_machines {
    log_resets(loss.machine, cause, loss.settings)

    // All of these at once could take longer than a console may hold the core. The write is saved,
    // so the logging goes on during a shutdown.
    _ = tasks.yield_now()
  }

  :accepted(lost.settings.map(reset => reset.name))
}

fn refuse(machine: Str?, change: Change, refusal: Refusal) -> Reply {
  var fields: List<(LogLine, LogLine)> = [("option", "{change.option()}")]
  reply = explain(refusal, edit fields)
  if refusal is :bad_write(:invalid_value) and change is :write(setting) {
    fields.push(("value", "{setting.value}"))
  }

  logging.warn("write refused", store.log_fields(machine, fields))
  reply
}

// Adds a refusal's reason to a log line's fields, and returns its reply.
fn explain(refusal: Refusal, edit fields: List<(LogLine, LogLine)>) -> Reply {
  match refusal {
    :bad_write(:unknown_option) => {
      fields.push(("reason", "unknown_option"))
      :unknown_option
    }
    :bad_write(:hidden(depends_on)) | :bad_copy(HiddenCopy { depends_on, .. }) => {
      fields.append([("reason", "hidden"), ("depends_on", "{depends_on.join(",")}")])
      :hidden
    }
    :bad_write(:invalid_value) => {
      fields.push(("reason", "invalid_value"))
      :invalid_value
    }
    :too_many_machines => {
      fields.push(("reason", "too_many_machines"))
      :too_many_machines
    }
  }
}

fn refuse_name(message: LogLine, machine: Str, option: Str? = none) -> Reply {
  var fields: List<(LogLine, LogLine)> = []
  if option is some(name) { fields.push(("option", "{name}")) }
  fields.push(("reason", "invalid_machine"))
  logging.warn(message, store.log_fields(machine, fields))
  :invalid_machine
}

fn report_failure(machine: Str?, option: Str, cause: error.Error) -> Reply {
  logging.error("write failed", store.log_fields(machine, [
    ("option", "{option}"),
    ("error", "{cause}"),
  ]))
  if cause.had_no_effect() { :try_later } else { :unconfirmed }
}

fn log_resets(machine: Str?, cause: (LogLine, LogLine), resets: [Setting]) {
  for reset in resets {
    logging.info("option reset", store.log_fields(machine, [
      ("option", "{reset.name}"),
      ("was", "{reset.value}"),
      cause,
    ]))
  }
}

// ## Copies

fn answer_copy(source: Name, target: Name) -> Reply {
  claim store.copy_machine.calls.size == 1
  claim before store.copy_machine(from, to) { from == source and to == target }
  claim every store.copy_machine(_, _) returned lost { is_acceptance(result, lost) }
  claim every store.copy_machine(_, _) failed failure {
    match failure {
      Refusal(refusal) => is_reply_to(result, refusal)
      error.Error(cause) => result == if cause.had_no_effect() { :try_later } else { :unconfirmed }
    }
  }

  lost = store.copy_machine(source, target) catch failure {
    match failure {
      Refusal(refusal) => return refuse_copy(source, target, refusal)
      error.Error(cause) => return report_copy_failure(source, target, cause)
    }
  }

  accept(("after_copy_from", "{source}"), lost)
}

fn refuse_copy(source: Str, target: Str, refusal: Refusal) -> Reply {
  var fields: List<(LogLine, LogLine)> = []
  if refusal is :bad_copy(hidden) { fields.push(("option", "{hidden.option}")) }
  reply = explain(refusal, edit fields)
  logging.warn("copy refused", copy_fields(source, target, fields))
  reply
}

fn refuse_copy_names(source: Str, target: Str) -> Reply {
  logging.warn("copy refused", copy_fields(source, target, [("reason", "invalid_machine")]))
  :invalid_machine
}

fn report_copy_failure(source: Str, target: Str, cause: error.Error) -> Reply {
  logging.error("copy failed", copy_fields(source, target, [("error", "{cause}")]))
  if cause.had_no_effect() { :try_later } else { :unconfirmed }
}

fn copy_fields(
  source: Str,
  target: Str,
  take fields: List<(LogLine, LogLine)>,
) -> List<(LogLine, LogLine)> {
  store.log_fields(target, fields + [("source", "{source}")])
}

// The listener calls this whenever a connection ends, unless handle_connection returned normally.
pub fn send_goodbye(_socket: net.Conn, _reason: listener.EndReason) {}
