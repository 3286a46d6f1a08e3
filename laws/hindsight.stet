// The law of hindsight: a changed minimum rest is as good as one that was right from the start.

part of rotation

// Two planners add an option with the same full rest, one with a guess at its minimum, and then get
// the same additions, reports and skips. Once the guess is put right, nothing is left to tell them
// apart, so all their later plans are the same.
internal fn first_guess_leaves_no_trace(
  edit guessed: Planner,
  edit known: Planner,
  option: Str,
  guess: Size,
  min_rest: Size,
  full_rest: Size?,
  calls: [Call],
) {
  proved require identical(guessed, known) and not known.options.has(option)

  claim succeeds and are_same(guessed, known)

  guessed.add_option(option, guess, full_rest)
  known.add_option(option, min_rest, guessed.options[option].full_rest)
  for call in calls {
    // None of those looks at a minimum rest, so that stays the only difference.
    invariant agree_but_for_guess(guessed, known, option, min_rest) and guessed.is_unbooked(option)

    hindsight_survives_call(edit guessed, edit known, option, min_rest, call)
  }

  guessed.set_min_rest(option, min_rest)
}

// The law is only proved of additions, reports and skips, so the other calls are left out.
fn hindsight_survives_call(
  edit guessed: Planner,
  edit known: Planner,
  option: Str,
  min_rest: Size,
  call: Call,
) {
  proved require agree_but_for_guess(guessed, known, option, min_rest)

  claim agree_but_for_guess(guessed, known, option, min_rest)
  claim if (old guessed).is_unbooked(option) { guessed.is_unbooked(option) }

  if call is :record_choice(audience, name) {
    hindsight_survives_choice(edit guessed, edit known, option, min_rest, audience, name)
  } else if call is :add_option(_, _, _) | :record_response(_, _) | :skip_turn(_) {
    make_call(edit guessed, call)
    make_call(edit known, call)
  }
}

fn hindsight_survives_choice(
  edit guessed: Planner,
  edit known: Planner,
  option: Str,
  min_rest: Size,
  audience: Str,
  name: Str,
) {
  proved require agree_but_for_guess(guessed, known, option, min_rest)

  claim agree_but_for_guess(guessed, known, option, min_rest)
  claim if (old guessed).is_unbooked(option) { guessed.is_unbooked(option) }

  // The two agree entry by entry, but a choice finds its option by name. Both find the same one,
  // but for the guess.
  prove identical(
    known.options.get(name),
    guessed.options.get(name)
      .map(own => if name == option { Option { ..own, min_rest } } else { own }),
  )
  _ = guessed.record_choice(audience, name) catch _ {}
  _ = known.record_choice(audience, name) catch _ {}

  // A choice changes three fields, and the prover needs to compare them one at a time.
  prove identical(guessed.audiences, known.audiences)
  prove identical(guessed.calendars, known.calendars)
  prove identical(guessed, Planner { ..known, options: guessed.options })

  // The options keep their order, and the chosen one changes in the same way whatever its minimum.
  prove guessed.options.keys() == known.options.keys()
  prove identical(
    known.options.get(name),
    guessed.options.get(name)
      .map(own => if name == option { Option { ..own, min_rest } } else { own }),
  )
}

spec fn Planner.is_unbooked(self, option: Str) -> Bool {
  every audience: Text {
    every turn: Size { @booked(audience, turn) != option }
  }
}

// Whether two planners have an option, and would be the same if the first had this minimum for it.
spec fn agree_but_for_guess(guessed: Planner, known: Planner, option: Str, min_rest: Size) -> Bool {
  a = guessed.options.entry_list()
  b = known.options.entry_list()
  guessed.options.has(option)
    and identical(guessed, Planner { ..known, options: guessed.options })
    and a.size == b.size
    and every at in 0..a.size {
      a[at].key == b[at].key
        and identical(
          b[at].value,
          if a[at].key == option { Option { ..a[at].value, min_rest } } else { a[at].value },
        )
    }
}
