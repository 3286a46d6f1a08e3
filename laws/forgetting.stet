// The law of forgetting: a removed option's rewards leave no trace.

part of rotation

// Two planners get the same calls, except that one is never told an option's responses. Once that
// option is removed, nothing is left to tell them apart, so all their later plans are the same.
internal fn removal_forgets_rewards(
  edit told: Planner,
  edit untold: Planner,
  option: Str,
  calls: [Call],
) {
  proved require identical(told, untold)

  claim are_same(told, untold)

  for call in calls {
    // The rewards never get outside their own option, which is all that the removal takes away.
    invariant agree_apart_from(told, untold, option)

    forgetting_survives_call(edit told, edit untold, option, call)
  }

  forgetting_survives_removal(edit told, edit untold, option, option)
}

fn forgetting_survives_call(edit told: Planner, edit untold: Planner, option: Str, call: Call) {
  proved require agree_apart_from(told, untold, option)

  claim agree_apart_from(told, untold, option)

  match call {
    :remove_option(name) => forgetting_survives_removal(edit told, edit untold, option, name)
    :record_choice(audience, name) =>
      forgetting_survives_choice(edit told, edit untold, option, audience, name)
    :record_response(receipt, reward) =>
      forgetting_survives_response(edit told, edit untold, option, receipt, reward)
    // The prover only manages this one if it's written out.
    :set_min_rest(name, min_rest) => {
      told.set_min_rest(name, min_rest) catch _ {}
      untold.set_min_rest(name, min_rest) catch _ {}
    }
    else => {
      make_call(edit told, call)
      make_call(edit untold, call)
    }
  }
}

fn forgetting_survives_choice(
  edit told: Planner,
  edit untold: Planner,
  option: Str,
  audience: Str,
  name: Str,
) {
  proved require agree_apart_from(told, untold, option)

  claim agree_apart_from(told, untold, option)

  // The two agree entry by entry, but a choice finds its option by name. Unless that's the one
  // whose responses are untold, both find the same, and so change it in the same way.
  prove name == option or identical(told.options.get(name), untold.options.get(name))
  _ = told.record_choice(audience, name) catch _ {}
  _ = untold.record_choice(audience, name) catch _ {}
  prove name == option or identical(told.options.get(name), untold.options.get(name))

  // A choice changes three fields, and the prover needs to compare them one at a time.
  prove identical(told.audiences, untold.audiences)
  prove identical(told.calendars, untold.calendars)
  prove told.options.size == untold.options.size
}

fn forgetting_survives_response(
  edit told: Planner,
  edit untold: Planner,
  option: Str,
  receipt: Receipt,
  reward: F64,
) {
  proved require agree_apart_from(told, untold, option)

  claim agree_apart_from(told, untold, option)

  told.record_response(receipt, reward) catch _ {}
  if receipt.option == option { return }

  // Any other option was the same in both, so it learns the same.
  prove identical((old told).options.get(receipt.option), untold.options.get(receipt.option))
  untold.record_response(receipt, reward) catch _ {}
  prove identical(told.options.get(receipt.option), untold.options.get(receipt.option))
}

fn forgetting_survives_removal(edit told: Planner, edit untold: Planner, option: Str, name: Str) {
  proved require agree_apart_from(told, untold, option)

  claim agree_apart_from(told, untold, option)
  claim if name == option { are_same(told, untold) }

  proof removal_keeps_agreement(
    told.options.entry_list(),
    untold.options.entry_list(),
    option,
    name,
  )
  told.remove_option(name) catch _ {}
  untold.remove_option(name) catch _ {}
}

// Whether two planners are the same in everything but what they've learned of one option.
spec fn agree_apart_from(a: Planner, b: Planner, option: Str) -> Bool {
  identical(a, Planner { ..b, options: a.options })
    and entries_agree(a.options.entry_list(), b.options.entry_list(), option)
}

type Entry = MapEntry<Text, Option>

spec fn entries_agree(a: [Entry], b: [Entry], option: Str) -> Bool {
  a.size == b.size and every at in 0..a.size {
    a[at].key == b[at].key
      and a[at].value.min_rest == b[at].value.min_rest
      and (a[at].key == option or identical(a[at].value, b[at].value))
  }
}

proof fn removal_keeps_agreement(a: [Entry], b: [Entry], option: Str, name: Str) {
  require entries_agree(a, b, option)

  claim entries_agree(
    a.filter(entry => entry.key != name),
    b.filter(entry => entry.key != name),
    option,
  )

  if a.size > 0 {
    removal_keeps_agreement(a[..a.size - 1], b[..b.size - 1], option, name)
  }
}
