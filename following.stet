// Proves that whoever follows the plans is served what they booked. Users can't call anything here.

part of rotation

// Books a turn and follows the plans up to it. Other calls come after each of the turns before it,
// and before the first. Returns what's planned for the booked turn.
internal fn booking_is_served(
  edit planner: Planner,
  audience: Str,
  option: Str,
  turn: Size,
  others: [List<Call>],
) -> Choice {
  proved require others.size == turn + 1

  claim if succeeds { result == :use(option) }

  planner.book(audience, option, turn)
  for passed in 0..turn {
    // No plan spoils a booking that can be kept, so it still can be as its turn draws near.
    invariant planner.is_due(audience, option, turn - passed)

    make_harmless_calls(edit planner, audience, option, turn - passed, others[passed])
    follow_plan(edit planner, audience, option, turn - passed)
  }

  make_harmless_calls(edit planner, audience, option, 0, others[turn])
  planner.plan(audience).next
}

fn follow_plan(edit planner: Planner, audience: Str, option: Str, turn: Size) {
  proved require turn > 0 and planner.is_due(audience, option, turn)

  claim succeeds and planner.is_due(audience, option, turn - 1)

  match planner.plan(audience).next {
    :use(name) => planner.record_choice(audience, name)
    :none_ready => planner.skip_turn(audience)
  }
}

fn make_harmless_calls(
  edit planner: Planner,
  audience: Str,
  option: Str,
  turn: Size,
  calls: [Call],
) {
  proved require planner.is_due(audience, option, turn)

  claim planner.is_due(audience, option, turn)

  for call in calls { make_if_harmless(edit planner, audience, option, turn, call) }
}

// It leaves out just the calls that cancel the booking, bar or remove its option, or take one of
// the audience's turns. A call that's refused is passed over.
fn make_if_harmless(edit planner: Planner, audience: Str, option: Str, turn: Size, call: Call) {
  proved require planner.is_due(audience, option, turn)

  claim planner.is_due(audience, option, turn)

  {
    match call {
      :add_option(name, min_rest, full_rest) => planner.add_option(name, min_rest, full_rest)
      :set_min_rest(name, min_rest) => planner.set_min_rest(name, min_rest)
      :remove_option(name) => if name != option { planner.remove_option(name) }
      :record_choice(who, name) => if who != audience { planner.record_choice(who, name) }
      :record_response(receipt, reward) => planner.record_response(receipt, reward)
      :skip_turn(who) => if who != audience { planner.skip_turn(who) }
      :bar(who, name) => if who != audience or name != option { planner.bar(who, name) }
      :bar_turns(who, name, first, last) => if who != audience
          or name != option
          or not (first <= turn <= last) {
        planner.bar_turns(who, name, first, last)
      }
      :lift_bars(who, name) => planner.lift_bars(who, name)
      :bar_for_everyone(name) => if name != option { planner.bar_for_everyone(name) }
      :lift_bar_for_everyone(name) => planner.lift_bar_for_everyone(name)
      :book(who, name, other) => planner.book(who, name, other)
      :cancel_booking(who, other) => if who != audience or other != turn {
        planner.cancel_booking(who, other)
      }
    }
  } catch _ {}
}
