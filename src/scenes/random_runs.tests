// Random rules, changes and restarts, against the model.
import random
import server/scenarios { checkpoint, kill, power_loss, send_sigterm, start, write_file }
import /src/expectations { expect_change, expect_dropped, expect_refused, expect_shown }
import /src/lab { rules_file }
import /src/main { dropping_start, plain_start, with_rules }
import /src/model { Model }
import /src/random_rules { random_change, random_rules }

with scenarios

fn stop_somehow(edit rng: random.Rng) {
  match rng.below(3) {
    0 => send_sigterm()
    1 => kill()
    else => power_loss()
  }
}

test "the server's replies and log agree with the model across restarts and new rules" (seed: u64) {
  var rng = random.new(seed), plain = Model { options: random_rules(edit rng) }
  first_rules = rules_file(plain.options)
  with_rules(first_rules, () => {
    for round in 0..4 {
      for _ in 0..27 {
        expect_change("console-{round}", edit plain, random_change(edit rng, plain.options))
      }

      stop_somehow(edit rng)
      options = if rng.below(3) == 0 {
        plain.options
      } else {
        random_rules(edit rng, plain.options)
      }

      write_file("rules.json", rules_file(options))
      dropped = plain.change_rules(options)
      if not dropped.is_empty() { expect_refused(dropped.settings, dropped.on_machines) }

      since = checkpoint()
      start(if dropped.is_empty() and rng.below(2) == 0 { plain_start } else { dropping_start })
      expect_dropped(since, dropped.settings, dropped.on_machines)
      expect_shown("after-{round}", edit plain)
    }
  })
}
