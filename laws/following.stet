// The law of following: whoever follows the plans is served what they booked.

part of rotation

// Books a turn and follows the plans up to it. Other calls come after each of the turns before it,
// and before the first. Returns what's planned for the booked turn.
internal fn booking_is_served(
  edit planner: Planner,
  audience: Str,
  option: Str,
  turn: Size,
  others: [List<Call>],
) -> Choice {
  proved require others.size == turn + 1

  claim if succeeds { result == :use(option) }

  planner.book(audience, option, turn)
  for passed in 0..turn {
    // No plan spoils a booking that can be kept, so it still can be as its turn draws near.
    invariant planner.is_due(audience, option, turn - passed)

    make_harmless_calls(edit planner, audience, option, turn - passed, others[passed])
    follow_plan(edit planner, audience, option, turn - passed)
  }

  make_harmless_calls(edit planner, audience, option, 0, others[turn])
  planner.plan(audience).next
}

fn follow_plan(edit planner: Planner, audience: Str, option: Str, turn: Size) {
  proved require turn > 0 and planner.is_due(audience, option, turn)

  claim succeeds and planner.is_due(audience, option, turn - 1)

  match planner.plan(audience).next {
    :use(name) => planner.record_choice(audience, name)
    :none_ready => planner.skip_turn(audience)
  }
}

fn make_harmless_calls(
  edit planner: Planner,
  audience: Str,
  option: Str,
  turn: Size,
  calls: [Call],
) {
  proved require planner.is_due(audience, option, turn)

  claim planner.is_due(audience, option, turn)

  for call in calls { make_if_harmless(edit planner, audience, option, turn, call) }
}

fn make_if_harmless(edit planner: Planner, audience: Str, option: Str, turn: Size, call: Call) {
  proved require planner.is_due(audience, option, turn)

  claim planner.is_due(audience, option, turn)

  if not call.may_spoil(audience, option, turn) { make_call(edit planner, call) }
}

// Whether a call cancels a booking, bars or removes its option, or takes one of its audience's
// turns. The law leaves out just these.
fn Call.may_spoil(self, audience: Str, option: Str, turn: Size) -> Bool {
  match self {
    :cancel_booking(who, when) => who == audience and when == turn
    :bar(who, name) => who == audience and name == option
    :bar_turns(who, name, first, last) =>
      who == audience and name == option and first <= turn <= last
    :bar_for_everyone(name) | :remove_option(name) => name == option
    :record_choice(who, _) | :skip_turn(who) => who == audience
    else => false
  }
}
