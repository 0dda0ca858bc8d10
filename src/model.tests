// A slow, plain store, written from the words of SPEC.md and NOTES.md. It shares the real one's
// types and none of its code, and it only uses a dependency order to list options.
import ./conditions { Condition }
import ./protocol { Reply, Request }
import ./rules { Option }
import ./values { Kind, Setting, Value }

// `written` has the values that were written and haven't been reset since.
pub data Model { options: List<Option>, written: Map<Text, Value> = Map() }

pub fn Model.answer(edit self, request: Request) -> Reply {
  match request {
    :fetch => :settings(@shown())
    :write(setting) => @write(setting)
    else => panic("the model has no machines yet")
  }
}

pub fn Model.shown(self) -> List<Setting> {
  visible = @listed().filter(option => @is_true(option.visible_when))
  visible.map(option => Setting { name: option.name, value: @value(option.name) })
}

// Returns the settings that were dropped: a fetch showed them before, and doesn't now.
pub fn Model.change_rules(edit self, options: [Option]) -> List<Setting> {
  before = @shown()
  self = Model { options }
  for setting in before {
    if options.any(each => each.name == setting.name and permits(each.kind, setting.value)) {
      @written[setting.name] = setting.value
    }
  }

  _ = @forget_hidden()
  after = @shown()
  before.filter(setting => not after.has(setting))
}

pub fn permits(kind: Kind, value: Value) -> Bool {
  match (kind, value) {
    (:flag, :flag(_)) => true
    (:number(low, high), :number(number)) => low <= number <= high
    (:choice(choices), :choice(choice)) => choices.count(each => each == choice) > 0
    else => false
  }
}

fn Model.write(edit self, setting: Setting) -> Reply {
  option = @options.first_where(each => each.name == setting.name) else return :unknown_option
  if not @is_true(option.visible_when) { return :hidden }
  if not permits(option.kind, setting.value) { return :invalid_value }

  @written[setting.name] = setting.value
  :accepted(@forget_hidden())
}

// Resets the hidden options, and returns the names of those that lost a value.
fn Model.forget_hidden(edit self) -> List<Text> {
  var reset = List<Text>()
  for hidden in @listed().filter(each => not @is_true(each.visible_when)) {
    if @written.swap_remove(hidden.name) is some(value) and value != hidden.default {
      reset.push(hidden.name)
    }
  }

  reset
}

// The options in the file's order, except that each comes after those that its rule reads.
fn Model.listed(self) -> List<Option> {
  var listed = List<Option>()
  for option in @options { @add_to_list(edit listed, option.name) }
  listed
}

fn Model.add_to_list(self, edit listed: List<Option>, name: Str) {
  if listed.any(each => each.name == name) { return }
  option = @options.first_where(each => each.name == name) else panic("no such option")
  for other in names_in(option.visible_when) { @add_to_list(edit listed, other) }
  listed.push(option)
}

pub fn names_in(condition: Condition) -> List<Text> {
  match condition {
    :equals(name, _) | :at_least(name, _) | :at_most(name, _) => [name]
    :all_of(parts) | :any_of(parts) | :none_of(parts) => parts.flat_map(part => names_in(part))
  }
}

fn Model.value(self, name: Str) -> Value {
  option = @options.first_where(each => each.name == name) else panic("no such option")
  if @is_true(option.visible_when) and @written.get(name) is some(value) { return value }
  option.default
}

fn Model.is_true(self, condition: Condition) -> Bool {
  match condition {
    :equals(name, value) => @value(name) == value
    :at_least(name, bound) => @value(name) is :number(number) and not number < bound
    :at_most(name, bound) => @value(name) is :number(number) and not number > bound
    :all_of(parts) => parts.count(part => @is_true(part)) == parts.size
    :any_of(parts) => parts.count(part => @is_true(part)) > 0
    :none_of(parts) => parts.count(part => @is_true(part)) == 0
  }
}
