// Handles one console's connection: it reads each request, and sends the reply.
import error
import logging
import net
import tasks
import server/listener
import ./protocol { Reply, Request }
import ./setup { Refusal }
import ./store
import ./values { Setting }

const max_request_size = 1024

// What building and sending a reply takes for each option in it, at most.
const reply_memory_per_option = 1024

// A console that doesn't read its reply keeps it in memory, so with more options fewer are let in.
pub fn listener_options(option_count: Size) -> listener.Options {
  memory = (20 << 10) + option_count * reply_memory_per_option
  listener.Options {
    idle_timeout: 30m,  // A technician may leave a console open between changes.
    read_timeout: 10s,
    request_read_timeout: 30s,
    shutdown_timeout: 4s,
    memory_per_connection: memory,
    limits: tasks.Limits { cpu: :per_slice(10s), memory: (1 << 20) + memory },
  }
}

pub fn handle_connection(edit connection: listener.Connection) {
  loop {
    connection.mark_idle()  // A shutdown doesn't wait for a connection that is between requests.

    // A bad request closes the connection, since the client may be speaking some other protocol.
    request = read_request(edit connection) else return send(edit connection, :malformed)
    send(edit connection, answer(request))
  }
}

// Returns none if the next frame isn't a request.
fn read_request(edit connection: listener.Connection) -> Request? {
  size = connection.read_exact(protocol.header_size).be32(0) else panic("a header is four bytes")
  if size > max_request_size { return none }
  message = connection.read_exact(size)
  protocol.decode_request(message) catch _ { none }
}

fn send(edit connection: listener.Connection, reply: Reply) {
  connection.send(protocol.frame(protocol.encode_reply(reply)))
}

fn answer(request: Request) -> Reply {
  match request {
    :fetch => answer_fetch()
    :write(setting) => answer_write(setting)
  }
}

fn answer_fetch() -> Reply {
  claim store.visible_settings.calls.size == 1
  claim every store.visible_settings() returned settings { result == :settings(settings) }
  claim if store.visible_settings failed { result is :try_later }

  settings = store.visible_settings() catch failure {
    logging.error("fetch failed", [("error", "{failure}")])
    return :try_later
  }

  :settings(settings)
}

fn answer_write(setting: Setting) -> Reply {
  claim store.write.calls.size == 1
  claim before store.write(asked) { asked == setting }

  // **Replies.** A console is told just what the store made of its write.
  claim every store.write(_) returned lost {
    result == :accepted(lost.settings.map(reset => reset.name))
  }

  claim every store.write(_) failed failure {
    match failure {
      Refusal(refusal) => is_reply_to(result, refusal)
      error.Error(cause) => result == if cause.had_no_effect() { :try_later } else { :unconfirmed }
    }
  }

  lost = store.write(setting) catch failure {
    match failure {
      Refusal(refusal) => return refuse(setting, refusal)
      error.Error(cause) => {
        logging.error("write failed", [("option", "{setting.name}"), ("error", "{cause}")])
        return if cause.had_no_effect() { :try_later } else { :unconfirmed }
      }
    }
  }

  for reset in lost.settings {
    logging.info("option reset", [
      ("option", "{reset.name}"),
      ("was", "{reset.value}"),
      ("after_write_of", "{setting.name}"),
    ])
  }

  :accepted(lost.settings.map(reset => reset.name))
}

spec fn is_reply_to(reply: Reply, refusal: Refusal) -> Bool {
  match refusal {
    :unknown_option => reply is :unknown_option
    :hidden(_) => reply is :hidden
    :invalid_value => reply is :invalid_value
    :too_many_machines => reply is :too_many_machines
  }
}

// Logs a refused write, and returns its reply.
fn refuse(setting: Setting, refusal: Refusal) -> Reply {
  var fields: List<(LogLine, LogLine)> = [("option", "{setting.name}")]
  reply: Reply = match refusal {
    :unknown_option => {
      fields.push(("reason", "unknown_option"))
      :unknown_option
    }
    :hidden(depends_on) => {
      fields.append([("reason", "hidden"), ("depends_on", "{depends_on.join(",")}")])
      :hidden
    }
    :invalid_value => {
      fields.append([("reason", "invalid_value"), ("value", "{setting.value}")])
      :invalid_value
    }
    :too_many_machines => {
      fields.push(("reason", "too_many_machines"))
      :too_many_machines
    }
  }

  logging.warn("write refused", fields)
  reply
}

// The listener calls this whenever a connection ends, unless handle_connection returned normally.
pub fn send_goodbye(_socket: net.Conn, _reason: listener.EndReason) {}
