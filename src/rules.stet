// The operator's rule set, which says what options there are and when each is visible.
part rules_lemmas

import graph
import json { Json }
import ./conditions { Condition, compares, fits_in, reads }
import ./values { Kind, Name, Setting, Value, is_allowed }

pub const max_options = 10_000

// This is well under the depth at which a saved rule set couldn't be read back.
pub const max_condition_depth = 32

pub data Option { name: Name, kind: Kind, default: Value, visible_when: Condition = :all_of([]) }

pub Option is Json { is_saved = true }

// Why a rule set is rejected.
pub type Problem =
  | too_many_options
  | duplicate(option: Text)
  | invalid_default(option: Text)
  | too_deep(option: Text)
  | unknown_option(option: Text, other: Text)
  | invalid_comparison(option: Text, other: Text)
  | cycle(options: List<Text>)  // Each depends on the next, and the last on the first.

pub Problem is Shown {
  fn text(self) -> LogLine {
    match self {
      :too_many_options => "there are more than {max_options} options"
      :duplicate(option) => "the option {option} is defined twice"
      :invalid_default(option) => "the option {option} doesn't allow its own default"
      :too_deep(option) => "the rule of {option} is nested over {max_condition_depth} deep"
      :unknown_option(option, other) => "the rule of {option} reads {other}, which isn't defined"
      :invalid_comparison(option, other) =>
        "the rule of {option} compares {other} with a value that it doesn't allow"
      :cycle(options) => "these options depend on each other in a cycle: {options.join(", ")}"
    }
  }
}

// Each option comes after all those that its condition reads, so one pass in order follows a change
// through all of its effects.
pub type RuleSet { pub readonly options: List<Option> = [], positions: Map<Text, Size> = Map() }
  claim every name, position in @positions {
    position < @options.size and @options[position].name == name
  }
  claim every i, option in @options { @positions.get(option.name) == i }
  claim every option in @options { option.kind.allows(option.default) }
  claim every i, option in @options {
    every name: Text {
      if reads(option.visible_when, name) {
        @positions.get(name) is some(position) and position < i
      }
    }
  }

pub RuleSet is Equal

// It's saved as the text of a rules file, since the store's log can't hold a recursive type.
pub RuleSet is StandIn {
  fn stand_in(self) -> Text {
    json.encode_deep(@options) catch _ { panic("max_condition_depth is within JSON's limit") }
  }

  fn from_stand_in(take text: Text) -> RuleSet? {
    RuleSet.new(try json.try_decode<List<Option>>(text)) catch _ { none }
  }
}

// The options may be in any order. They keep it, except that each is put after those that it reads.
pub fn RuleSet.new(options: [Option]) -> RuleSet {
  claim if succeeds {
    result.options.size == options.size and every option in options { result.options.has(option) }
  }

  // **Cycles.** A rule set with a cycle is rejected.
  claim every path: List<Option> {
    if is_cycle(path) and (every option in path { options.has(option) }) { fails }
  }

  // **Mistakes.** It's rejected exactly when it has a problem, and for one that it really has.
  claim if fails Problem(problem) { has_problem(options, problem) }
  claim if succeeds {
    every problem: Problem { not has_problem(options, problem) }
  }

  if options.size > max_options { fail Problem.too_many_options }

  var rule_set = RuleSet {}
  order = dependency_order(options)
  for at, index in order {
    invariant rule_set.options.size == at
      and every i in 0..at { rule_set.options[i] == options[order[i]] }

    rule_set.add(options[index])
  }

  prove every path: List<Option> {
    if every option in path { rule_set.options.has(option) } { not is_cycle(path) }
  } by {
    has_no_cycle(rule_set, path)
  }

  prove every problem: Problem { not has_problem(options, problem) } by {
    has_no_problem(options, order, rule_set, problem)
  }

  rule_set
}

pub fn RuleSet.empty() -> RuleSet { RuleSet {} }

pub fn RuleSet.find(self, name: Str) -> read Option? { @options[try @positions.get(name)] }

// Returns the options that some rule reads. A write of any other hides nothing.
pub fn RuleSet.gates(self) -> Set<Text> {
  var gates = Set<Text>()
  for option in @options { gates.extend(option.visible_when.names()) }
  gates
}

// Returns just the options that a write of `name` can hide or reveal, and all that they depend on.
pub fn RuleSet.around(self, name: Str) -> RuleSet {
  claim is_around(result, self, name)

  var needed = Set<Text>()
  for at, option in @options {
    invariant every other in needed {
      @positions.get(other) is some(i) and i < at and @positions.get(name) is some(j) and j < i
    }

    invariant every i in 0..at {
      if reads_any(@options[i], name, needed) { needed.has(@options[i].name) }
    }

    if option.visible_when.names().any(other => other == name or needed.has(other)) {
      needed.add(option.name)
    }
  }

  spec dependents = needed
  prove has_dependents(self, name, dependents)
  for option in reverse @options {
    invariant every other in dependents { needed.has(other) }

    if needed.has(option.name) { needed.extend(option.visible_when.names()) }
  }

  var part = RuleSet {}
  for at, option in @options {
    invariant every i in 0..at {
      if needed.has(@options[i].name) { part.options.has(@options[i]) }
    }

    if needed.has(option.name) {
      part.add(option) catch _ {
        panic("an option is only needed along with all that it reads")
      }
    }
  }

  part
}

// An option can only read those that were added before it.
fn RuleSet.add(edit self, option: Option) {
  claim if succeeds { @options == old @options + [option] and @is_sound(option) }
  claim if fails Problem(problem) { (old self).objects_to(option, problem) }

  if @positions.has(option.name) { fail Problem.duplicate(option.name) }
  if not option.kind.allows(option.default) { fail Problem.invalid_default(option.name) }
  if option.visible_when.depth() > max_condition_depth { fail Problem.too_deep(option.name) }

  for comparison in option.visible_when.comparisons() {
    other = @find(comparison.name) else fail Problem.unknown_option(option.name, comparison.name)
    if not other.kind.allows(comparison.value) {
      fail Problem.invalid_comparison(option.name, other.name)
    }
  }

  @positions[option.name] = @options.size
  @options.push(option)
}

// Returns the options' indexes, each after those that it reads. It leaves a name that's unknown or
// defined twice for `add` to report.
fn dependency_order(options: [Option]) -> List<u32> {
  proved require options.size <= max_options
  claim if succeeds { is_dependency_order(options, result) }
  claim if fails Problem(problem) { has_problem(options, problem) }

  edges = dependencies(options)
  dependency_graph =
    graph.Graph.from_edges(options.size, edges) else panic("there are under 2^30 comparisons")
  order = dependency_graph.reverse_toposort() catch cycle {
    fail cycle_problem(options, cycle.nodes)
  }

  proof has_no_repeats(order)
  order
}

// Returns a pair of indexes for each option and each other that it reads.
fn dependencies(options: [Option]) -> List<(Int, Int)> {
  claim every (from, to) in result {
    0 <= from < options.size
      and 0 <= to < options.size
      and reads(options[from].visible_when, options[to].name)
  }

  claim every from in 0..options.size { has_edges_from(options, result, from) }

  var indexes = Map<Text, Int>()
  for index, option in options {
    invariant every name, i in indexes { 0 <= i < index and options[i].name == name }
    invariant every i in 0..index { indexes.has(options[i].name) }

    indexes[option.name] = index
  }

  var edges = List<(Int, Int)>()
  for from, option in options {
    comparisons = option.visible_when.comparisons()
    for at, comparison in comparisons {
      invariant every i in 0..from { has_edges_from(options, edges, i) }
      invariant every i in 0..at {
        if indexes.get(comparisons[i].name) is some(to) { edges.has((from, to)) }
      }

      if indexes.get(comparison.name) is some(to) { edges.push((from, to)) }
    }
  }

  edges
}

// The graph library doesn't claim that a cycle which it reports is real, so this checks it.
fn cycle_problem(options: [Option], nodes: [u32]) -> Problem {
  claim has_problem(options, result)

  path = nodes.map(index => options[index])
  for i, option in path {
    next = path[if i + 1 < path.size { i + 1 } else { 0 }]
    if not option.visible_when.names().has(next.name) {
      panic("each option on a cycle reads the next")
    }
  }

  if path.is_empty() { panic("a cycle isn't empty") }
  :cycle(path.map(option => Text(option.name)))
}

// ## What a write can affect, for claims

pub spec fn is_around(part: RuleSet, whole: RuleSet, name: Str) -> Bool {
  (every option in part.options { whole.options.has(option) }) and any dependents: Set<Text> {
    has_dependents(whole, name, dependents) and every option in whole.options {
      if dependents.has(option.name) { part.options.has(option) }
    }
  }
}

// Whether these include every option that reads `name`, directly or through others.
pub spec fn has_dependents(rule_set: RuleSet, name: Str, dependents: Set<Text>) -> Bool {
  not dependents.has(name) and every option in rule_set.options {
    if reads_any(option, name, dependents) { dependents.has(option.name) }
  }
}

pub spec fn reads_any(option: Option, name: Str, others: Set<Text>) -> Bool {
  any other: Text {
    reads(option.visible_when, other) and (other == name or others.has(other))
  }
}

// ## What each problem means, for claims

pub spec fn has_problem(options: [Option], problem: Problem) -> Bool {
  match problem {
    :too_many_options => options.size > max_options
    :duplicate(name) => any j in 0..options.size {
      any i in 0..j { options[i].name == name and options[j].name == name }
    }
    :invalid_default(name) => any option in options {
      option.name == name and not is_allowed(option.kind, option.default)
    }
    :too_deep(name) => any option in options {
      option.name == name and not fits_in(option.visible_when, max_condition_depth)
    }
    :unknown_option(name, other) => (any option in options {
      option.name == name and reads(option.visible_when, other)
    }) and every option in options { option.name != other }
    :invalid_comparison(name, other) => any option in options {
      option.name == name
        and any target in options { target.name == other and miscompares(option, target) }
    }
    :cycle(names) => any path: List<Option> {
      is_cycle(path)
        and (every option in path { options.has(option) })
        and names == path.map(option => Text(option.name))
    }
  }
}

// Whether the option's rule compares the target with a value that the target doesn't allow.
pub spec fn miscompares(option: Option, target: Option) -> Bool {
  any setting: Setting {
    compares(option.visible_when, setting)
      and setting.name == target.name
      and not is_allowed(target.kind, setting.value)
  }
}

// Each option's condition reads the next option, and the last one's reads the first.
pub spec fn is_cycle(path: [Option]) -> Bool {
  is_chain(path) and reads(path[path.size - 1].visible_when, path[0].name)
}

pub spec fn is_chain(path: [Option]) -> Bool {
  path.size > 0 and every i in 1..path.size { reads(path[i - 1].visible_when, path[i].name) }
}
