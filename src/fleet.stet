// The fleet's setup, and the machines that differ from it. Nothing here waits or uses a port.
must only panic explicitly

import bytes { Bytes }
import server/state_machine
import ./machine as one_machine {
  HiddenCopy, Machine, are_lost, dropped_settings, follows_rules, follows_write, is_changed,
  is_copied, is_copy_reason, is_sound, is_verdict, keeps_other_values, resets, shown_on,
}
import ./rules { RuleSet }
import ./setup { Setup, WriteRefusal, has_changed, is_shown, on_machine, setting_of, shown }
import ./values { Change, MachineSetting, Name, Setting, Value }

pub const max_machines = 1000

// `machines` has just those that have own values.
pub type Fleet { pub readonly setup: Setup, pub readonly machines: Map<Name, Machine> }
  claim @machines.size <= max_machines
  claim every _, machine in @machines {
    not machine.own.is_empty() and is_sound(@setup, machine.own)
  }

// Why a write, a release or a copy is refused.
pub type Refusal = bad_write(WriteRefusal) | bad_copy(HiddenCopy) | too_many_machines

// The values that a command took from options, by resetting or dropping them.
pub data Lost {
  machine: Name? = none,                // the machine that the command was for, or else the fleet
  settings: List<Setting>,              // what that machine, or the fleet, lost
  on_machines: List<MachineLoss> = [],  // what a change to the fleet cost machines, in their order
}

pub data MachineLoss { machine: Name, settings: List<Setting> }

pub fn Lost.is_empty(self) -> Bool {
  claim result == (@settings.size == 0 and @on_machines.size == 0)

  @settings.is_empty() and @on_machines.is_empty()
}

// Visits each setting in order, with the machine that lost it, or none for the fleet.
pub fn Lost.each(self, visit: fn(Str?, Setting)) {
  for setting in @settings { visit(@machine, setting) }
  for loss in @on_machines {
    for setting in loss.settings { visit(loss.machine, setting) }
  }
}

pub fn Fleet.new(take setup: Setup) -> Fleet { Fleet { setup, machines: Map() } }

// ## One machine

pub fn Fleet.machine_names(self) -> List<Name> {
  // **The list** has just the machines that have own values, once each and in byte order.
  claim every name: Name { result.has(name) == not own_values(self, name).is_empty() }
  claim result.size == @machines.size and result.is_sorted()

  @machines.keys().sorted()
}

pub fn Fleet.machine_settings(self, name: Name) -> List<MachineSetting> {
  // **Fetching** gives exactly the options that are visible on the machine, with their values.
  claim result == shown_on(@setup, own_values(self, name))

  // **A machine with no own values** shows just what the fleet shows.
  claim if own_values(self, name).is_empty() {
    result.map(each => each.setting) == shown(@setup) and every each in result { not each.is_own }
  }

  @machine(name).visible_settings(@setup)
}

// Returns why this change would be refused, or none if it would be accepted.
pub fn Fleet.machine_refusal(self, name: Name, change: Change) -> Refusal? {
  claim is_right_verdict(result, self, name, change)

  if @machine(name).refusal(@setup, change) is some(reason) { return :bad_write(reason) }
  if @exceeds_max_machines(name, change) { :too_many_machines } else { none }
}

pub fn Fleet.change_machine(edit self, name: Name, change: Change) -> Lost {
  // **Refusals.** A change is judged by the machine's values. One that's refused changes nothing.
  claim if succeeds { is_right_verdict(none, old self, name, change) }
  claim if fails Refusal(refusal) { is_right_verdict(refusal, old self, name, change) }
  claim if fails { identical(self, old self) }

  // **Resets.** One that's accepted takes effect, and returns just the values that it hid.
  claim if succeeds {
    is_changed(@setup, own_values(old self, name), own_values(self, name), change)
      and result.settings == resets(setup_on(old self, name), setup_on(self, name))
      and result.machine == name
      and result.on_machines.is_empty()
  }

  // **No harm.** It changes nothing for the fleet or another machine, and on this one any other
  // option that stays visible keeps its value.
  claim identical(@setup, old @setup)
  claim every other: Name {
    other == name or identical(own_values(self, other), own_values(old self, other))
  }

  claim keeps_other_values(setup_on(old self, name), setup_on(self, name), change.option())

  var machine = @machine(name)
  lost = machine.change(@setup, change) catch reason { fail Refusal.bad_write(reason) }
  if @exceeds_max_machines(name, change) { fail Refusal.too_many_machines }

  // Without this, the search is slow: a release gives no machine its first own value.
  prove if change is :release(_) and not @machines.has(name) {
    every option: Text { not machine.own.has(option) }
  }

  if machine.own.is_empty() { @machines.swap_remove(name) } else { @machines[name] = machine }
  Lost { machine: name, settings: lost }
}

fn Fleet.exceeds_max_machines(self, name: Name, change: Change) -> Bool {
  @machines.size >= max_machines and not @machines.has(name) and change is :write(_)
}

fn Fleet.machine(self, name: Name) -> Machine { @machines.get(name) else Machine() }

// ## Copying

// Returns why this copy would be refused, or none if it would be accepted.
pub fn Fleet.copy_refusal(self, source: Name, target: Name) -> Refusal? {
  claim if result is some(refusal) { is_right_copy_refusal(refusal, self, source, target) }

  if @machine(target).copy_refusal(@setup, @machine(source)) is some(reason) {
    return :bad_copy(reason)
  }

  if @copy_exceeds_max_machines(source, target) { :too_many_machines } else { none }
}

// Gives the target each of the source's own values as its own.
pub fn Fleet.copy_machine(edit self, source: Name, target: Name) -> Lost {
  // **Refusals.** A copy is only refused if it can't be done, and then it changes nothing.
  claim if fails Refusal(refusal) { is_right_copy_refusal(refusal, old self, source, target) }
  claim if fails { identical(self, old self) }

  // **Nothing to copy.** One from a machine with no own values, or to itself, changes nothing.
  claim if source == target or own_values(old self, source).is_empty() {
    succeeds and identical(self, old self)
  }

  // **Resets.** One that's accepted takes effect whole, and returns just the values that it hid.
  claim if succeeds {
    is_copied(
      @setup,
      own_values(old self, target),
      own_values(old self, source),
      own_values(self, target),
    )
      and result.settings == resets(setup_on(old self, target), setup_on(self, target))
      and result.machine == target
      and result.on_machines.is_empty()
  }

  // **No harm.** It changes nothing for the fleet or for any machine but the target.
  claim identical(@setup, old @setup)
  claim every other: Name {
    other == target or identical(own_values(self, other), own_values(old self, other))
  }

  if source == target or not @machines.has(source) { return Lost { machine: target, settings: [] } }

  var machine = @machine(target)
  lost = machine.copy_from(@setup, @machine(source)) catch reason { fail Refusal.bad_copy(reason) }
  if @copy_exceeds_max_machines(source, target) { fail Refusal.too_many_machines }

  // Without this, the search is slow: the target has the source's own values, so it has some.
  prove every option, _ in @machines[source].own { machine.own.has(option) }

  @machines[target] = machine
  Lost { machine: target, settings: lost }
}

fn Fleet.copy_exceeds_max_machines(self, source: Name, target: Name) -> Bool {
  @machines.size >= max_machines and not @machines.has(target) and @machines.has(source)
}

// ## The whole fleet

// A fleet write as machines follow it, with only the options that it can affect. Each machine's
// values have to be worked out, which for every option could take seconds.
data NarrowWrite { option: Text, before: Setup, after: Setup }

// `before` is what Setup.around gave for the option, and `written` is the whole setup afterward.
fn NarrowWrite.new(option: Str, take before: Setup, written: Setup) -> NarrowWrite {
  proved require setup.has_options_of(written, before)

  after = written.limited_to(before.rule_set)
  NarrowWrite { option, before, after }
}

pub fn Fleet.write(edit self, setting: Setting) -> Lost {
  // Machines make no difference to what a write does for the fleet.
  claim succeeds == setup.accepts(old @setup, setting)
  claim if fails { identical(self, old self) }
  claim if fails WriteRefusal(refusal) { setup.is_reason(refusal, old @setup, setting) }
  claim if succeeds {
    @setup.values.get(setting.name) == setting.value
      and one_machine.is_after_write(old @setup, @setup, setting.name)
      and result.machine is none
      and result.settings
        == @setup.rule_set.options
          .filter(
            option => option.name != setting.name
              and has_changed(option, (old @setup).values, @setup.values)
          )
          .map(option => setting_of(option, (old @setup).values))
  }

  // **Fleet writes** reach every machine, and report just the own values that they cost.
  claim if succeeds {
    every name: Name {
      follows_write(
        old @setup,
        @setup,
        setting.name,
        own_values(old self, name),
        own_values(self, name),
      )
    }
  }

  claim if succeeds {
    every loss in result.on_machines {
      are_lost(loss.settings, own_values(old self, loss.machine), own_values(self, loss.machine))
    }
  }

  claim if succeeds {
    every name: Name {
      names_machine(result.on_machines, name)
        or are_lost([], own_values(old self, name), own_values(self, name))
    }
  }

  if @machines.is_empty() {
    fleet_resets = @setup.write(setting)
    return Lost { settings: fleet_resets }
  }

  part = @setup.around(setting.name)
  fleet_resets = @setup.write(setting)
  change = FleetChange.write(NarrowWrite(setting.name, part, @setup))
  losses = follow_on_all(edit @machines, change, proof_only(old @setup), @setup)
  Lost { settings: fleet_resets, on_machines: losses }
}

// Whether a write would add at most this many own values. Machines that it would leave with fewer
// may come last, so they don't make up for the others.
pub fn Fleet.write_adds_at_most(self, setting: Setting, most: Int) -> Bool {
  var written = copy @setup
  fleet_resets = written.write(setting) catch _ { return true }  // One that's refused adds nothing.

  // A machine can only gain the values that the fleet resets.
  if @machines.size * fleet_resets.size <= most { return true }

  write = NarrowWrite(setting.name, @setup.around(setting.name), written)
  var added = 0
  for _, machine in @machines {
    var trial = copy machine
    proof one_machine.part_agrees(write.before, @setup, trial.own)
    _ = trial.follow_write(write.before, write.after, write.option)
    added += max(trial.own.size - machine.own.size, 0)
    if added > most { return false }
  }

  true
}

pub fn Fleet.change_rules(edit self, take rule_set: RuleSet) -> Lost {
  // Machines make no difference to what new rules do for the fleet.
  claim identical(@setup.rule_set.value, rule_set) and setup.is_carried_over(old @setup, @setup)
  claim result.machine is none
  claim result.settings == shown(old @setup).filter(setting => not shown(@setup).has(setting))

  // **New rules** reach every machine, and report just the settings that are to be listed for it.
  claim every name: Name {
    follows_rules(old @setup, @setup, own_values(old self, name), own_values(self, name))
  }

  claim every loss in result.on_machines {
    loss.settings == dropped_on(old self, self, loss.machine)
  }

  claim every name: Name {
    names_machine(result.on_machines, name) or dropped_on(old self, self, name).is_empty()
  }

  change = FleetChange.rules(copy @setup)
  dropped = @setup.change_rules(rule_set)
  losses = follow_on_all(edit @machines, change, proof_only(old @setup), @setup)
  Lost { settings: dropped, on_machines: losses }
}

// Returns the settings that a change to these rules would drop.
pub fn Fleet.dropped_by(self, take rule_set: RuleSet) -> Lost {
  var trial = copy self
  trial.change_rules(rule_set)
}

// ## Following the fleet

type FleetChange = write(NarrowWrite) | rules(before: Setup)

// Has every machine follow a change that took the fleet from `before` to `after`, and returns their
// losses in the list's order.
fn follow_on_all(
  edit machines: Map<Name, Machine>,
  change: FleetChange,
  before: ProofOnly<Setup>,
  after: Setup,
) -> List<MachineLoss> {
  proved require leads_to(change, before, after)
  proved require every _, machine in machines { is_sound(before, machine.own) }
  claim machines.size <= (old machines).size
  claim every _, machine in machines { not machine.own.is_empty() and is_sound(after, machine.own) }
  claim every loss in result {
    name = loss.machine
    has_followed(
      change,
      before,
      after,
      own_in(old machines, name),
      own_in(machines, name),
      loss.settings,
    )
  }

  claim every name: Name {
    names_machine(result, name)
      or has_followed(change, before, after, own_in(old machines, name), own_in(machines, name), [])
  }

  var losses = List<MachineLoss>()
  for name, edit machine in machines {
    invariant every each: Name { machines.has(each) == (old machines).has(each) }
    invariant every each, done in machines {
      was = (old machines)[each]
      if _rest.has(each) {
        identical(done, was)
      } else {
        is_sound(after, done.own)
          and (names_machine(losses, each)
            or has_followed(change, before, after, was.own, done.own, []))
      }
    }

    invariant every loss in losses {
      each = loss.machine
      machines.has(each)
        and not _rest.has(each)
        and has_followed(
          change,
          before,
          after,
          (old machines)[each].own,
          machines[each].own,
          loss.settings,
        )
    }

    lost = follow(edit machine, change, before, after)
    if not lost.is_empty() { losses.push(MachineLoss { machine: name, settings: lost }) }
  }

  spec followed = machines
  machines.retain((_, machine) => not machine.own.is_empty())

  // A machine that's left with no own values is the same as one that isn't listed.
  prove every name, machine in followed {
    every lost: [Setting] {
      was = (old machines)[name].own
      has_followed(change, before, after, was, own_in(machines, name), lost)
        == has_followed(change, before, after, was, machine.own, lost)
    }
  } by {
    prove own_in(machines, name) == machine.own
      and identical(on_machine(after, own_in(machines, name)), on_machine(after, machine.own))
  }

  losses.sort_by(loss => loss.machine[..])

  // One that wasn't listed follows the fleet with no help, and loses nothing.
  prove has_followed(change, before, after, Map(), Map(), []) by {
    match change {
      :write(write) => one_machine.follows_write_unaided(before, after, write.option)
      :rules(_) => one_machine.follows_rules_unaided(before, after)
    }
  }

  losses
}

// Returns what the machine lost.
fn follow(
  edit machine: Machine,
  change: FleetChange,
  before: ProofOnly<Setup>,
  after: Setup,
) -> List<Setting> {
  proved require leads_to(change, before, after), is_sound(before, machine.own)
  claim is_sound(after, machine.own)
  claim has_followed(change, before, after, old machine.own, machine.own, result)

  match change {
    :write(write) => {
      proof one_machine.part_agrees(write.before, before, machine.own)
      lost = machine.follow_write(write.before, write.after, write.option)
      proof one_machine.follows_everywhere(
        before,
        after,
        write.before,
        write.after,
        write.option,
        old machine.own,
        machine.own,
      )
      lost
    }
    :rules(saved) => machine.follow_rules(saved, after)
  }
}

// ## Harm that never happens

// **A fleet write** gives its value to each machine that shows the option and follows it. It
// changes no other value that stays visible on a machine, and only takes an own value by hiding it.
pub fn write_harms_no_machine(before: Fleet, setting: Setting, name: Name) -> ProofOnly<Bool> {
  claim result

  var after = copy before
  _ = after.write(setting) catch _ { return proof_only(identical(after, before)) }
  spec was = setup_on(before, name)
  spec now = setup_on(after, name)
  spec old_own = own_values(before, name)
  spec own = own_values(after, name)
  proof one_machine.keeps_unless_hidden(before.setup, after.setup, setting, old_own, own)
  spec is_reached = is_shown(now, setting.name)
    and now.values.get(setting.name) == (old_own.get(setting.name) else setting.value)
  spec keeps_own_values = every option, value in old_own {
    own.get(option) == if is_shown(now, option) { value } else { none }
  }

  proof_only(
    (is_reached or not is_shown(was, setting.name))
      and keeps_other_values(was, now, setting.name)
      and keeps_own_values
  )
}

// **A copy** that's accepted has a fetch of the target show each of the source's own values, as its
// own. It changes no other value that stays visible there, and only takes an own value by hiding
// it.
pub fn copy_harms_no_value(before: Fleet, source: Name, target: Name) -> ProofOnly<Bool> {
  claim result

  var after = copy before
  _ = after.copy_machine(source, target) catch _ { return proof_only(identical(after, before)) }
  fetched = after.machine_settings(target)
  spec was = setup_on(before, target)
  spec now = setup_on(after, target)
  spec copied = own_values(before, source)
  proof one_machine.shows_copy(
    before.setup,
    own_values(before, target),
    copied,
    own_values(after, target),
  )
  spec shows_copied = every name, value in copied {
    fetched.has(MachineSetting { setting: Setting { name, value }, is_own: true })
  }

  spec keeps_the_rest = every name: Text {
    if not copied.has(name) and is_shown(was, name) and is_shown(now, name) {
      now.values.get(name) == was.values.get(name)
        and own_values(after, target).has(name) == own_values(before, target).has(name)
    }
  }

  proof_only(shows_copied and keeps_the_rest)
}

// **Asking first.** The list that's given beforehand is the one that the change returns. Any other
// setting that a fetch showed, for the fleet or a machine, is still shown with the same value, and
// is still own if it was.
pub fn drops_only_what_was_listed(before: Fleet, rule_set: RuleSet, name: Name) -> ProofOnly<Bool> {
  claim result

  listed = before.dropped_by(rule_set)
  var after = copy before
  dropped = after.change_rules(rule_set)
  proof one_machine.keeps_or_lists(
    before.setup,
    after.setup,
    own_values(before, name),
    own_values(after, name),
  )
  prove every setting in dropped_on(before, after, name) { lists_on(dropped, name, setting) }
  spec keeps_on_fleet = every setting in shown(before.setup) {
    listed.settings.has(setting) or shown(after.setup).has(setting)
  }

  spec keeps_on_machine = every setting in shown(setup_on(before, name)) {
    lists_on(listed, name, setting)
      or listed.settings.has(setting)
      or shown(setup_on(after, name)).has(setting)
  }

  spec keeps_own_values = every option, value in own_values(before, name) {
    lists_on(listed, name, Setting { name: option, value })
      or own_values(after, name).get(option) == value
  }

  proof_only(
    identical(dropped, listed) and keeps_on_fleet and keeps_on_machine and keeps_own_values
  )
}

// ## Snapshots

// The fleet's row comes first. Each machine has its own, since together they may be too large to
// copy.
pub type Row = fleet(Setup) | machine(Name, Machine)

pub Row is Bytes

pub Fleet is state_machine.InRows {
  fn each_row(self, save: fn(take Row)) {
    save(:fleet(@setup))
    for name, machine in @machines { save(:machine(name, machine)) }
  }

  fn restore(edit self, row: Row) {
    match row {
      :fleet(setup) => self = Fleet(setup)
      :machine(name, machine) => {
        if @machines.size >= max_machines or machine.own.is_empty() or not machine.fits(@setup) {
          panic("a snapshot has only machines that the store could hold")
        }

        @machines[name] = machine
      }
    }
  }

  // Before there were machines, a snapshot was the fleet's setup.
  fn restore_whole(edit self, saved: [u8]) -> Bool {
    self = Fleet(bytes.try_decode<Setup>(saved) else return false)
    true
  }
}

// ## Terms for claims

spec fn own_values(fleet: Fleet, name: Name) -> Map<Text, Value> { own_in(fleet.machines, name) }

spec fn own_in(machines: Map<Name, Machine>, name: Name) -> Map<Text, Value> {
  if machines.get(name) is some(machine) { machine.own } else { Map() }
}

spec fn leads_to(change: FleetChange, before: Setup, after: Setup) -> Bool {
  match change {
    :write(write) => one_machine.is_after_write(before, after, write.option)
      and one_machine.is_part(write.before, before)
      and one_machine.is_part(write.after, after)
      and identical(write.before.rule_set, write.after.rule_set)
      and rules.is_around(write.after.rule_set, after.rule_set, write.option)
    :rules(saved) => identical(saved, before) and setup.is_carried_over(before, after)
  }
}

// Whether these are a machine's right own values after the change, and just what it lost.
spec fn has_followed(
  change: FleetChange,
  before: Setup,
  after: Setup,
  old_own: Map<Text, Value>,
  own: Map<Text, Value>,
  lost: [Setting],
) -> Bool {
  opaque
  match change {
    :write(write) =>
      follows_write(before, after, write.option, old_own, own) and are_lost(lost, old_own, own)
    :rules(_) => follows_rules(before, after, old_own, own)
      and lost == dropped_settings(before, after, old_own, on_machine(after, own))
  }
}

spec fn setup_on(fleet: Fleet, name: Name) -> Setup {
  on_machine(fleet.setup, own_values(fleet, name))
}

spec fn dropped_on(before: Fleet, after: Fleet, name: Name) -> List<Setting> {
  dropped_settings(before.setup, after.setup, own_values(before, name), setup_on(after, name))
}

spec fn lists_on(lost: Lost, name: Name, setting: Setting) -> Bool {
  any loss in lost.on_machines { loss.machine == name and loss.settings.has(setting) }
}

spec fn names_machine(losses: [MachineLoss], name: Name) -> Bool {
  any loss in losses { loss.machine == name }
}

// The next two have README.md's 1,000 in place of max_machines. Otherwise a slip in that constant
// would change the claims along with the code, and they'd still be proved.

// Whether this is the right reason to refuse a change, or else it's right to accept it.
spec fn is_right_verdict(refusal: Refusal?, fleet: Fleet, name: Name, change: Change) -> Bool {
  own = own_values(fleet, name)
  makes_too_many = change is :write(_) and own.is_empty() and fleet.machines.size == 1000
  match refusal {
    none => is_verdict(none, fleet.setup, own, change) and not makes_too_many
    some(:too_many_machines) => is_verdict(none, fleet.setup, own, change) and makes_too_many
    some(:bad_write(reason)) => is_verdict(reason, fleet.setup, own, change)
    some(:bad_copy(_)) => false
  }
}

spec fn is_right_copy_refusal(refusal: Refusal, fleet: Fleet, source: Name, target: Name) -> Bool {
  own = own_values(fleet, target)
  copied = own_values(fleet, source)
  match refusal {
    :too_many_machines => own.is_empty() and not copied.is_empty() and fleet.machines.size == 1000
    :bad_copy(reason) => is_copy_reason(reason, fleet.setup, own, copied)
    :bad_write(_) => false
  }
}
