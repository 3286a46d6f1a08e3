// What the laws in this folder share. Each is about any number of calls, so it's claimed by a
// function that makes a list of them. Users can't call anything in this folder.

part of rotation

// The calls that change a planner. `record` is a choice and then a response.
internal type Call =
  | add_option(Text, Size, Size?)
  | set_min_rest(Text, Size)
  | remove_option(Text)
  | record_choice(Text, Text)
  | record_response(Receipt, F64)
  | skip_turn(Text)
  | bar(Text, Text)
  | bar_turns(Text, Text, Size, Size)
  | lift_bars(Text, Text)
  | bar_for_everyone(Text)
  | lift_bar_for_everyone(Text)
  | book(Text, Text, Size)
  | cancel_booking(Text, Size)

// A call that's refused is passed over.
fn make_call(edit planner: Planner, call: Call) {
  {
    match call {
      :add_option(name, min_rest, full_rest) => planner.add_option(name, min_rest, full_rest)
      :set_min_rest(name, min_rest) => planner.set_min_rest(name, min_rest)
      :remove_option(name) => planner.remove_option(name)
      :record_choice(audience, name) => planner.record_choice(audience, name)
      :record_response(receipt, reward) => planner.record_response(receipt, reward)
      :skip_turn(audience) => planner.skip_turn(audience)
      :bar(audience, name) => planner.bar(audience, name)
      :bar_turns(audience, name, first, last) => planner.bar_turns(audience, name, first, last)
      :lift_bars(audience, name) => planner.lift_bars(audience, name)
      :bar_for_everyone(name) => planner.bar_for_everyone(name)
      :lift_bar_for_everyone(name) => planner.lift_bar_for_everyone(name)
      :book(audience, name, turn) => planner.book(audience, name, turn)
      :cancel_booking(audience, turn) => planner.cancel_booking(audience, turn)
    }
  } catch _ {}
}

spec fn are_same(a: Planner, b: Planner) -> Bool {
  identical(a, Planner { ..b, options: a.options })
    and identical(a.options.entry_list(), b.options.entry_list())
}
