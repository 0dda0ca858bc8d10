// Why a rule set is rejected exactly when it has a problem.
part of rules

// ## The order

spec fn has_edges_from(options: [Option], edges: [(Int, Int)], from: Int) -> Bool {
  0 <= from < options.size and every other in options {
    if reads(options[from].visible_when, other.name) {
      any edge in edges {
        edge.0 == from and 0 <= edge.1 < options.size and options[edge.1].name == other.name
      }
    }
  }
}

// It has each index once, and each option comes after one of every name that it reads.
spec fn is_dependency_order(options: [Option], order: [u32]) -> Bool {
  order.size == options.size
    and (every index in order { index < options.size })
    and (every i in 0..options.size {
      any index in order { index == i }
    })
    and (every j in 0..order.size {
      every i in 0..j { order[i] != order[j] }
    })
    and every at, index in order {
      every other in options {
        if reads(options[index].visible_when, other.name) {
          any i in 0..at { options[order[i]].name == other.name }
        }
      }
    }
}

proof fn has_no_repeats(order: [u32]) {
  require every n in 0..order.size {
    any index in order { index == n }
  }

  claim every j in 0..order.size {
    every i in 0..j { order[i] != order[j] }
  }

  pigeonhole(range_list(0, order.size), n => n, order.map(index => Int(index)))
}

// ## Adding options in that order

// What `add` checks of an option, beyond what a RuleSet claims.
spec fn RuleSet.is_sound(self, option: Option) -> Bool {
  fits_in(option.visible_when, max_condition_depth) and every setting: Setting {
    if compares(option.visible_when, setting) {
      any other in @options {
        other.name == setting.name and is_allowed(other.kind, setting.value)
      }
    }
  }
}

// Whether the option has this problem, given just the options that are here so far.
spec fn RuleSet.objects_to(self, option: Option, problem: Problem) -> Bool {
  match problem {
    :too_many_options | :cycle(_) => false
    :duplicate(name) => name == option.name and any other in @options { other.name == name }
    :invalid_default(name) => name == option.name and not is_allowed(option.kind, option.default)
    :too_deep(name) => name == option.name and not fits_in(option.visible_when, max_condition_depth)
    :unknown_option(name, other) => name == option.name
      and reads(option.visible_when, other)
      and every each in @options { each.name != other }
    :invalid_comparison(name, other) => name == option.name
      and any target in @options { target.name == other and miscompares(option, target) }
  }
}

proof fn has_no_problem(options: [Option], order: [u32], rule_set: RuleSet, problem: Problem) {
  require is_dependency_order(options, order),
    rule_set.options.size == order.size,
    options.size <= max_options
  require every i in 0..order.size { rule_set.options[i] == options[order[i]] }
  require every option in rule_set.options { rule_set.is_sound(option) }
  claim not has_problem(options, problem)

  prove every option in options { rule_set.options.has(option) }
  prove every path: List<Option> {
    if every option in path { options.has(option) } { not is_cycle(path) }
  } by {
    has_no_cycle(rule_set, path)
  }
}

// ## Cycles

proof fn has_no_cycle(rule_set: RuleSet, path: [Option]) {
  require every option in path { rule_set.options.has(option) }
  claim not is_cycle(path)

  if is_chain(path) { chains_lead_backward(rule_set, path, path.size - 1) }
}

proof fn chains_lead_backward(rule_set: RuleSet, path: [Option], end: Size) {
  require is_chain(path), end < path.size, every option in path { rule_set.options.has(option) }
  claim rule_set.positions[path[end].name] <= rule_set.positions[path[0].name]

  if end > 0 { chains_lead_backward(rule_set, path, end - 1) }
}
