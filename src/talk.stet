// Handles one console's connection: it reads each request, and sends the reply.
import error
import semaphore
import tasks
import server/listener
import ./events
import ./fleet { Lost, Refusal }
import ./protocol { Reply, Request }
import ./store { Update }
import ./values { Name, Setting }

const max_request_size = 1024

// A fleet write that may hide options waits for one of these, and keeps it until its losses have
// been logged. Otherwise those of many writes could pile up in memory.
pub shared port Turns = semaphore.Semaphore

pub fn listener_options(max_consoles: Int) -> listener.Options {
  options = listener.Options {
    idle_timeout: 30m,  // A technician may leave a console open between changes.
    read_timeout: 10s,
    request_read_timeout: 30s,
    shutdown_timeout: 4s,
    max_connections: max_consoles,
    evict_when_full: :never,  // A console that was let in keeps its place, even if it's silent.
    limits: tasks.Limits { cpu: :per_slice(10s) },
  }

  // The limit on open files may allow fewer, which needs no warning.
  listener.Options { ..options, max_connections: options.effective_max_connections() }
}

// `gates` are the options whose writes may hide others.
pub fn handle_connection(edit connection: listener.Connection, gates: Set<Text>) {
  loop {
    connection.mark_idle()  // A shutdown doesn't wait for a connection that is between requests.

    // A bad request closes the connection, since the client may be speaking some other protocol.
    request = read_request(edit connection) else return send(edit connection, :malformed)

    send(edit connection, answer(request, gates))
  }
}

// Returns none if the next frame isn't a request.
fn read_request(edit connection: listener.Connection) -> Request? {
  size = connection.read_exact(protocol.header_size).be32(0) else panic("a header is four bytes")
  if size > max_request_size { return none }
  message = connection.read_exact(size)
  protocol.decode_request(message) catch _ { none }
}

fn send(edit connection: listener.Connection, reply: Reply) {
  connection.send(protocol.frame(protocol.encode_reply(reply)))
}

fn answer(request: Request, gates: Set<Text>) -> Reply {
  match request {
    :fetch => answer_fetch()
    :write(setting) => answer_fleet_write(request, setting, gates)
    :fetch_machine(machine) => {
      name = Name.of(machine) else return refuse_machine_name(request)
      answer_machine_fetch(name)
    }
    :change_machine(machine, change) => {
      name = Name.of(machine) else return refuse_machine_name(request)
      answer_update(request, :change_machine(name, change))
    }
    :list_machines => answer_list()
    :copy_machine(source, target) => {
      from = Name.of(source) else return refuse_machine_name(request)
      to = Name.of(target) else return refuse_machine_name(request)
      answer_update(request, :copy_machine(from, to))
    }
  }
}

fn refuse_machine_name(request: Request) -> Reply {
  events.log_invalid_machine(request)
  :invalid_machine
}

// ## Fetches

fn answer_fetch() -> Reply {
  claim store.visible_settings.calls.size == 1
  claim every store.visible_settings() returned settings { result == :settings(settings) }
  claim if store.visible_settings failed { result is :try_later }

  settings = store.visible_settings() catch failure { return put_off_fetch(failure) }
  :settings(settings)
}

fn answer_machine_fetch(machine: Name) -> Reply {
  claim store.machine_settings.calls.size == 1
  claim before store.machine_settings(asked) { asked == machine }
  claim every store.machine_settings(_) returned settings { result == :machine_settings(settings) }
  claim if store.machine_settings failed { result is :try_later }

  settings = store.machine_settings(machine) catch failure { return put_off_fetch(failure) }
  :machine_settings(settings)
}

fn answer_list() -> Reply {
  claim store.machine_names.calls.size == 1
  claim every store.machine_names() returned names { result == :machines(names) }
  claim if store.machine_names failed { result is :try_later }

  names = store.machine_names() catch failure { return put_off_fetch(failure) }
  :machines(names)
}

fn put_off_fetch(failure: error.Error) -> Reply {
  events.log_failure(:fetch, failure)  // The line is the same for every kind of fetch.
  :try_later
}

// ## Writes, releases and copies

fn answer_fleet_write(request: Request, setting: Setting, gates: Set<Text>) -> Reply {
  update = Update.write(setting)
  if not gates.has(setting.name) { return answer_update(request, update) }

  semaphore.with_permit(Turns, () => answer_update(request, update)) catch tasks.CancelReason(_) {
    // The wait for a turn was canceled, as by a shutdown, so the store never saw the write.
    :try_later
  }
}

// `request` is what the console sent, for the log.
fn answer_update(request: Request, update: Update) -> Reply {
  claim store.apply.calls.size == 1
  claim before store.apply(asked) { asked == update }

  // **Replies.** A console is told just what the store made of its write, release or copy.
  claim every store.apply(_) returned lost { is_acceptance(result, lost) }
  claim every store.apply(_) failed failure {
    match failure {
      Refusal(refusal) => is_reply_to(result, refusal)
      error.Error(cause) => result == if cause.had_no_effect() { :try_later } else { :unconfirmed }
    }
  }

  lost = store.apply(update) catch failure {
    match failure {
      Refusal(refusal) => {
        events.log_refusal(request, refusal)
        return reply_to(refusal)
      }
      error.Error(cause) => {
        events.log_failure(request, cause)
        return if cause.had_no_effect() { :try_later } else { :unconfirmed }
      }
    }
  }

  events.log_resets(update, lost)
  :accepted(lost.settings.map(reset => reset.name))
}

fn reply_to(refusal: Refusal) -> Reply {
  match refusal {
    :bad_write(:unknown_option) => :unknown_option
    :bad_write(:hidden(_)) | :bad_copy(_) => :hidden
    :bad_write(:invalid_value) => :invalid_value
    :too_many_machines => :too_many_machines
  }
}

// ## Terms for claims

spec fn is_acceptance(reply: Reply, lost: Lost) -> Bool {
  reply is :accepted(names) and names == lost.settings.map(reset => reset.name)
}

spec fn is_reply_to(reply: Reply, refusal: Refusal) -> Bool {
  match refusal {
    :bad_write(:unknown_option) => reply is :unknown_option
    :bad_write(:hidden(_)) | :bad_copy(_) => reply is :hidden
    :bad_write(:invalid_value) => reply is :invalid_value
    :too_many_machines => reply is :too_many_machines
  }
}
