// What a rules file means, and why one is rejected.
import server/scenarios { checkpoint, kill, send_sigterm, start, write_file }
import /src/consoles { menu, set }
import /src/lab { lab_rules }
import /src/main { with_rules, with_server }
import /src/rules

with scenarios

// Expects that the server won't start with these rules, and that it gives this reason.
fn expect_rejected(rules_json: Str, reason: Str) {
  with_rules(rules_json, autostart: false, () => {
    since = checkpoint()
    start([])
    expect since.exit_codes() == [2]
    expect since.was_logged(reason)
  })
}

// Returns a rules file with a number n from 0 to 9, and a flag a that has this rule.
fn file_with_rule(rule: Str) -> Text {
  `[{"name":"n","kind":{"number":[0,9]},"default":5},`
    + `{"name":"a","kind":"flag","default":true,"visible_when":`
    + rule
    + "}]"
}

test "a rule set with a mistake is rejected, with the reason" {
  (rules_json, reason) = each<(Text, Str)>(
    (`[{"name":"a","kind":"flag","default":1}]`, "the option a doesn't allow its own default"),
    (file_with_rule(`{"all_of":[]}`).replace(`"a"`, `"n"`), "the option n is defined twice"),
    (`[{"name":"a b","kind":"flag","default":true}]`, "must be 1 to 100 letters"),
    (`[{"name":"a","kind":"flag","default":true,"visble_when":1}]`, "Did you mean visible_when?"),
  )
  expect_rejected(rules_json, reason)
}

test "each form of rule in README.md means what it says" {
  (rule, shown_at) = each(
    (`{"equals":["n",5]}`, "5"),
    (`{"at_least":["n",5]}`, "56"),
    (`{"at_most":["n",5]}`, "45"),
    (`{"all_of":[{"at_least":["n",5]},{"at_most":["n",5]}]}`, "5"),
    (`{"any_of":[{"equals":["n",4]},{"equals":["n",6]}]}`, "46"),
    (`{"none_of":[{"equals":["n",4]},{"equals":["n",5]}]}`, "6"),
  )
  rules_json = file_with_rule(rule)
  with_rules(rules_json, () => {
    for n in 4..=6 {
      expect set("ann", "n", :number(n)) == :accepted([])
      expect menu("ann") == if shown_at.contains("{n}") { "n={n} a=true" } else { "n={n}" }
    }
  })
}

test "an option is hidden along with one that it reads, if it repeats that one's rule" {
  reads_delay = `{ "at_least": ["boot_delay", 3] }`
  (rule, shown) = each<(Text, Str)>(
    (reads_delay, "network_boot=false boot_countdown=false secure_chip=false"),
    (
      `{ "all_of": [{ "equals": ["network_boot", true] }, ` + reads_delay + "] }",
      "network_boot=false secure_chip=false",
    ),
  )
  rules_json = lab_rules.replace(`{ "at_least": ["boot_delay", 10] }`, rule)
  with_rules(rules_json, () => {
    expect menu("ann") == shown
    expect set("ann", "network_boot", :flag(true)) == :accepted([])
    expect menu("ann") == "network_boot=true boot_delay=5 boot_countdown=false secure_chip=false"
  })
}

test "a rule with a mistake is rejected, with the reason" {
  levels = rules.max_condition_depth + 1
  too_deep = `{"all_of":[`.repeat(levels) + "]}".repeat(levels)
  (rule, reason) = each<(Str, Str)>(
    (`{"equals":["m",5]}`, "the rule of a reads m, which isn't defined"),
    (`{"equals":["n","5"]}`, "the rule of a compares n with a value that it doesn't allow"),
    (`{"at_most":["n",10]}`, "the rule of a compares n with a value that it doesn't allow"),
    (too_deep, "the rule of a is nested over 32 deep"),
  )
  expect_rejected(file_with_rule(rule), reason)
}

test "a rule that can't be read is rejected, and isn't taken for another" {
  (rule, reason) = each(
    ("null", "visible_when is null"),
    (`{}`, "visible_when must be equals, at_least"),
    (`{"equals":["n",5.5]}`, "equals must be a whole number"),
    (`{"equals":["n",18446744073709551621]}`, "equals is out of range"),
    (`{"at_least":["n",5],"at_most":["n",6]}`, "at_least isn't valid"),
    (`{"at_least":["n",5,6]}`, "at_least has the wrong number of items"),
  )
  expect_rejected(file_with_rule(rule), reason)
}

test "a rule set with a cycle is rejected before anything is served" {
  rules_json = """
    [
      \{"name": "a", "kind": "flag", "default": true, "visible_when": \{"equals": ["b", true]}},
      \{"name": "b", "kind": "flag", "default": true, "visible_when": \{"equals": ["a", true]}}
    ]
    """
  expect_rejected(rules_json, `these options depend on each other in a cycle: "a, b"`)
}

test "the deepest rule that's allowed is read back from the log and from a snapshot" {
  with_server(() => {
    rule = `{ "equals": ["secure_chip", true] }`
    levels = rules.max_condition_depth - 1
    deep_rule = `{"all_of":[`.repeat(levels) + rule + "]}".repeat(levels)
    send_sigterm()
    write_file("rules.json", lab_rules.replace(rule, deep_rule))
    since = checkpoint()
    start([])
    expect set("ann", "secure_chip", :flag(true)) == :accepted([])
    expect since.was_logged("rules changed")

    if each(true, false) { kill() } else { send_sigterm() }
    start([])
    expect menu("bo") == "network_boot=false secure_chip=true encryption=off"
  })
}
