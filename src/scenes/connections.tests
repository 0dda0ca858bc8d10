// How a connection's bytes arrive, and when it's closed.
import server/scenarios { checkpoint, close, send_sigterm, wait, write_bytes }
import /src/consoles { ask, menu, reply_frame, request_frame, write_of }
import /src/main { with_server }

with scenarios

test "a request may arrive in pieces, or together with the next" {
  with_server(() => {
    fetch = request_frame(:fetch)
    reply = write_bytes("ann", fetch, 1s).bytes()
    expect write_bytes("bo", fetch[..2], 1s).bytes().is_empty()
    expect write_bytes("bo", fetch[2..] + fetch, 1s).bytes() == reply + reply
  })
}

test "a frame that isn't a request closes only its own connection" {
  with_server(() => {
    bad_frame =
      each<List<u8>>([0, 0, 0, 0], [0, 0, 0, 1, 0x7f], [0, 0, 4, 1], [0xff, 0xff, 0xff, 0xff])
    reply = write_bytes("ann", bad_frame + request_frame(:fetch), 1s)
    expect reply.bytes() == reply_frame(:malformed) and reply.is_closed()
    expect ask("bo", :fetch) is some(:settings(_))
  })
}

test "a console may be idle for a long time, but not in the middle of a request" {
  with_server(() => {
    _ = menu("idle")
    expect not write_bytes("stalled", request_frame(:fetch)[..2], 9s).is_closed()
    expect write_bytes("stalled", [], 2s).is_closed()

    wait(29m)
    expect not write_bytes("idle", [], 1s).is_closed()
    expect write_bytes("idle", [], 2m).is_closed()
  })
}

// Sends a write in eight pieces, with this gap between them, and returns what the last one gets.
fn trickle_write(console: Str, gap: Duration) -> scenarios.Reply {
  frame = request_frame(write_of("network_boot", :flag(true)))
  for at in 0..7 {
    silence = write_bytes(console, frame[at..at + 1], gap)
    expect silence.bytes().is_empty()
    if silence.is_closed() { return silence }
  }

  write_bytes(console, frame[7..], 1s)
}

test "each request may take 30 seconds to arrive, however long its console was idle" {
  with_server(() => {
    _ = menu("ann")
    wait(each(0s, 1m))
    for _ in 0..2 {
      expect trickle_write("ann", 4200ms).bytes() == reply_frame(:accepted([]))
    }
  })
}

test "a request that's still trickling in after 30 seconds is cut off, and changes nothing" {
  with_server(() => {
    before = menu("ann")
    since = checkpoint()
    reply = trickle_write(each("ann", "new"), 8s)
    expect reply.is_closed() and reply.bytes().is_empty()
    elapsed_ms = checkpoint().at - since.at
    expect 30_000 <= elapsed_ms < 31_000
    expect menu("bo") == before
  })
}

test "a write whose console leaves before its last byte changes nothing" {
  with_server(() => {
    before = menu("ann")
    frame = request_frame(write_of("network_boot", :flag(true)))
    _ = write_bytes("bo", frame[..frame.size - 1], 1s)
    close("bo")
    wait(1s)
    expect menu("ann") == before
  })
}

test "a shutdown doesn't wait for an idle console" {
  with_server(() => {
    _ = menu("ann")
    since = checkpoint()
    send_sigterm()
    expect since.exit_codes() == [0]
    elapsed_ms = checkpoint().at - since.at
    expect elapsed_ms < 1000
  })
}
