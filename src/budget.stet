// How the memory limit is shared out. README.md gives the rule.
//
// Once three quarters of the limit is in use, the runtime stops whatever asks for much more. That
// cuts a console off, or ends the store if it's a snapshot. So each part is counted at the most
// that it can take, and together they stay under that. The counts only depend on the rules and on
// what the store holds, so a restart comes to the same answers.
import ./conditions { Condition }
import ./fleet { Fleet, max_machines }
import ./rules { RuleSet }
import ./setup { Setup }
import ./values { Setting, Value }

// ## Shares of the limit

data Share { parts: Int, out_of: Int } where 0 < parts <= out_of

const data_share = Share { parts: 3, out_of: 5 }     // for the rules and the own values
const console_share = Share { parts: 1, out_of: 8 }  // for all the consoles

fn Share.size_in(self, limit: Size) -> Int { limit / @out_of * @parts }

// Returns the least limit in which this share has that size.
fn Share.limit_for(self, size: Int) -> Int { size.ceil_div(@parts) * @out_of }

// ## What each thing counts as
//
// These costs are in bytes. They were measured, and test/any_memory.py tries them.

// This is for the runtime, its buffers, and what 1,000 machines take apart from their own values.
const fixed_cost = 4 << 20

// A word is a name or a choice, and it counts each time that the rules have it.
const cost_per_option = 1024
const cost_per_condition = 512  // for each comparison or list, or for an option with no rule
const cost_per_word = 220
const cost_per_letter = 10

const cost_per_setting = 128        // apart from the letters of its name and its choice
const cost_per_console = 512 << 10  // apart from the settings in its reply

// An own value may also be in a snapshot that's being written, and among a fleet write's losses.
const settings_per_own_value = 3

// A console that doesn't read its reply keeps it in memory. That may be a fetch, which counts as
// this many settings for each option, or the list of 1,000 machines, which is in a console's cost.
const settings_per_fetched_option = 2

pub data Costs {
  option_count: Size,
  // All that's needed with no own values. It's several copies of the rules, since a snapshot is
  // read back while the store goes on working.
  base: Size,
  // One copy of the largest setting.
  setting: Int where it > 0,
}

pub fn Costs.new(rule_set: RuleSet) -> Costs {
  var base = fixed_cost, longest_name = 0, longest_choice = 0
  for option in rule_set.options {
    base += cost_per_option + word_cost(option.name) + value_cost(option.default)
    base += condition_cost(option.visible_when)
    longest_name = max(longest_name, option.name.size)
    if option.kind is :choice(choices) {
      for choice in choices {
        base += word_cost(choice)
        longest_choice = max(longest_choice, choice.size)
      }
    }
  }

  setting = cost_per_setting + longest_name + longest_choice
  Costs { option_count: rule_set.options.size, base, setting }
}

fn word_cost(word: Str) -> Int { cost_per_word + cost_per_letter * word.size }

fn value_cost(value: Value) -> Int {
  if value is :choice(choice) { word_cost(choice) } else { 0 }
}

fn condition_cost(condition: Condition) -> Int {
  cost_per_condition + match condition {
    :equals(option, value) => word_cost(option) + value_cost(value)
    :at_least(option, _) | :at_most(option, _) => word_cost(option)
    :all_of(parts) | :any_of(parts) | :none_of(parts) => parts.sum(condition_cost)
  }
}

fn Costs.own_value(self) -> Int { settings_per_own_value * @setting }

fn Costs.console(self) -> Int {
  cost_per_console + settings_per_fetched_option * @setting * @option_count
}

// ## What the limit allows

pub fn Costs.max_own_values(self, limit: Size) -> Int {
  (data_share.size_in(limit) - @base) / @own_value()
}

// There's room for as many losses as own values. So this many fleet writes may be holding theirs.
pub fn Costs.max_hiding_writes(self, limit: Size) -> Int {
  max(@max_own_values(limit) / max(max_machines * @option_count, 1), 1)
}

pub fn Costs.max_consoles(self, limit: Size) -> Int { console_share.size_in(limit) / @console() }

// Returns the least memory in which a store with this many own values may start.
fn Costs.least_limit(self, own_values: Size) -> Int {
  // **Starting again.** A store may start exactly when it has room for a console, for a first
  // write, and for its own values by the count that writes are held to.
  claim every limit: Size {
    (result <= limit)
      == (@max_consoles(limit) >= 1
        and @max_own_values(limit) >= max(own_values, max(@option_count, 1)))
  }

  data = @base + max(own_values, max(@option_count, 1)) * @own_value()
  max(data_share.limit_for(data), console_share.limit_for(@console()))
}

// ## Whether a start fits

// Returns the memory that it takes to serve this fleet under these rules, if that's over the limit.
pub fn memory_wanted(fleet: Fleet, rule_set: RuleSet, limit: Size) -> Int? {
  // The saved rules and their values are still there while new ones are put to use.
  saved = Costs(fleet.setup.rule_set)
  given = Costs(rule_set)
  costs = Costs {
    option_count: max(saved.option_count, given.option_count),
    base: max(saved.base, given.base),
    setting: max(saved.setting, given.setting),
  }

  // Trying new rules on every machine can take many seconds.
  if costs.least_limit(max_machines * saved.option_count) <= limit { return none }

  is_unchanged = rule_set == fleet.setup.rule_set.value
  count = if is_unchanged { own_value_count(fleet) } else { kept_or_dropped(fleet, rule_set) }
  wanted = costs.least_limit(count)
  if wanted > limit { wanted } else { none }
}

// Counts the own values that new rules would leave the machines, and the settings that they'd drop
// there. It only copies one machine at a time.
fn kept_or_dropped(fleet: Fleet, rule_set: RuleSet) -> Int {
  after = Setup(rule_set, fleet.setup.visible_settings())
  var count = 0
  for _, machine in fleet.machines {
    var trial = copy machine
    dropped = trial.follow_rules(fleet.setup, after)
    count += trial.own.size + dropped.size
  }

  count
}

// ## Whether a change fits

// A write on a machine, or a copy, adds at most one own value for each option.
pub fn has_memory_for_machine_change(fleet: Fleet, max_own_values: Int) -> Bool {
  own_value_count(fleet) + fleet.setup.rule_set.options.size <= max_own_values
}

// A fleet write may need more than that, since each machine may keep the values that it resets.
pub fn has_memory_for_fleet_write(fleet: Fleet, setting: Setting, max_own_values: Int) -> Bool {
  has_memory_for_machine_change(fleet, max_own_values)
    and (has_memory_for_every_option(fleet, max_own_values)
      or fleet.write_adds_at_most(setting, max_own_values - own_value_count(fleet)))
}

// If each machine could have every option as its own, a fleet write needn't be tried first.
fn has_memory_for_every_option(fleet: Fleet, max_own_values: Int) -> Bool {
  fleet.machines.size * fleet.setup.rule_set.options.size <= max_own_values
}

fn own_value_count(fleet: Fleet) -> Int {
  var count = 0
  for _, machine in fleet.machines { count += machine.own.size }
  count
}
