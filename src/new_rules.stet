// How a start puts its rules to use, and tells of the settings that they drop.
import net { Signal }
import system
import tasks
import unix { Stderr }
import server/config
import ./events
import ./rules { RuleSet }
import ./store

// Fails if these rules would drop any setting, once it has listed them all.
pub fn check_nothing_is_dropped(rule_set: RuleSet) {
  dropped = store.dropped_by(rule_set)
  if dropped.is_empty() { return }

  events.log_would_drop(dropped)
  fail config.exit_error(2, "nothing was changed. --drop-values would allow this start")
}

// If the rules haven't changed this writes nothing, so the store can start on a full disk.
pub fn put_to_use(rule_set: RuleSet) {
  if store.has_rules(rule_set) { return }

  // SIGTERM mustn't end the process between saving the rules and logging what they drop. Once it
  // has been waited for, it's caught, and the listener acts on it later.
  _ = tasks.limit_waits(0s, () => Signal.wait_for_term())

  dropped = store.change_rules(rule_set)
  with Log = PatientLog {} { events.log_changed_rules(dropped) }
}

// Waits for as long as standard error's reader takes. After SIGTERM, the usual log would drop its
// lines once it had waited for five seconds.
data PatientLog {}

PatientLog is Log {
  forward is_enabled

  // The rules are saved by now, so the start goes on even if the line can't be written.
  fn line(self, line: LogLine) { _ = Stderr.write(line.unquoted() + "\n") }

  fn record(self, record: system.LogRecord) { @line(record.text()) }
}
