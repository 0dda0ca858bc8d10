// A slow, plain store, written from SPEC.md's words. It shares the real one's types and none of its
// code, and it needs no dependency order.
import ./conditions { Condition }
import ./protocol { Reply, Request }
import ./rules { Option }
import ./values { Setting, Value }

// `written` has the values that were written and haven't been reset since.
pub data Model { options: List<Option>, written: Map<Text, Value> = Map() }

pub fn Model.answer(edit self, request: Request) -> Reply {
  match request {
    :fetch => {
      visible = @options.filter(option => @is_true(option.visible_when))
      :settings(visible.map(option => Setting { name: option.name, value: @value(option.name) }))
    }
    :write(setting) => @write(setting)
  }
}

fn Model.write(edit self, setting: Setting) -> Reply {
  option = @options.first_where(each => each.name == setting.name) else return :unknown_option
  if not @is_true(option.visible_when) { return :hidden }
  is_allowed = match (option.kind, setting.value) {
    (:flag, :flag(_)) => true
    (:number(low, high), :number(number)) => low <= number <= high
    (:choice(choices), :choice(choice)) => choices.count(each => each == choice) > 0
    else => false
  }

  if not is_allowed { return :invalid_value }

  @written[setting.name] = setting.value
  var reset = List<Text>()
  for hidden in @options.filter(each => not @is_true(each.visible_when)) {
    if @written.swap_remove(hidden.name) is some(value) and value != hidden.default {
      reset.push(hidden.name)
    }
  }

  :accepted(reset)
}

fn Model.value(self, name: Str) -> Value {
  option = @options.first_where(each => each.name == name) else panic("no such option")
  if @is_true(option.visible_when) and @written.get(name) is some(value) { return value }
  option.default
}

fn Model.is_true(self, condition: Condition) -> Bool {
  match condition {
    :equals(name, value) => @value(name) == value
    :at_least(name, bound) => @value(name) is :number(number) and not number < bound
    :at_most(name, bound) => @value(name) is :number(number) and not number > bound
    :all_of(parts) => parts.count(part => @is_true(part)) == parts.size
    :any_of(parts) => parts.count(part => @is_true(part)) > 0
    :none_of(parts) => parts.count(part => @is_true(part)) == 0
  }
}
