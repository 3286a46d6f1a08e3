// Makes a plan. It describes each option as it stands for one audience, with its scores from
// outlook.stet, and search.stet finds the best rotation of those.

part of rotation

// Returns an audience's next choice and the rotation that it begins. Planning changes nothing, so
// report what you then do with `record` or `skip_turn`, and plan again for the turn after.
pub fn Planner.plan(self, audience: Str) -> Plan {
  claim terminates
  claim result.rotation.size == @lookahead and result.next == result.rotation[0]
  claim every turn, choice in result.rotation {
    match choice {
      :use(option) => @is_ready(audience, option, result.rotation, turn)
      :none_ready => every option: Text { not @is_ready(audience, option, result.rotation, turn) }
    }
  }

  claim every turn, choice in result.rotation {
    every option: Text {
      if @is_due(audience, option, turn) { choice == :use(option) }
    }
  }

  candidates = @candidates(audience)
  picks = search.best_rotation(candidates, @lookahead)
  rotation = picks.map(pick => if pick is some(index) {
    Choice.use(@options.key_at(index))
  } else {
    Choice.none_ready
  })

  prove every turn in 0..@lookahead {
    every index in 0..@options.size {
      search.is_ready(candidates, picks, turn, index)
        == (@is_rested(audience, @options.key_at(index), rotation, turn)
          and not @is_closed(audience, @options.key_at(index), turn))
    }
  }

  prove every turn in 0..@lookahead {
    if picks[turn] is some(index) { not @is_closed(audience, @options.key_at(index), turn) }
  }

  prove every turn in 0..@lookahead {
    every option: Text {
      if @is_due(audience, option, turn) {
        @is_rested(audience, option, rotation, turn)
          and not @is_closed(audience, option, turn)
          and rotation[turn] == :use(option)
      }
    }
  } by {
    due_is_open(self, audience, turn)
  }

  Plan { next: rotation[0], rotation }
}

// Describes each option to the search, as it stands for one audience.
fn Planner.candidates(self, audience: Str) -> List<Candidate> {
  claim result.size == @options.size and search.has_scores(result, @lookahead)
  claim every index, candidate in result {
    candidate.min_rest == @options.value_at(index).min_rest
      and candidate.rest == @rest(audience, @options.key_at(index))
  }

  claim every index, candidate in result {
    every turn in 0..@lookahead {
      candidate.closed_turns.has(turn) == @is_closed(audience, @options.key_at(index), turn)
    }
  }

  doubt = Doubt(@spreads(), @exploration)
  outlooks = List.filled_by(@options.size, index => @outlook(audience, index, doubt))
  range = outlook.range_of(outlooks)
  all_tries = @all_tries()
  due = List.filled_by(@lookahead, turn => @due(audience, turn))
  due_turns = @due_turns(audience)
  List.filled_by(@options.size, index => {
    rest = @rest(audience, @options.key_at(index))
    Candidate {
      min_rest: @options.value_at(index).min_rest,
      rest,
      closed_turns: @closed_turns(audience, @options.key_at(index), due, due_turns),
      is_newcomer: rest is none and not outlooks[index].has_responses(),
      needs_retry: @needs_retry(@options.value_at(index), rest, all_tries),
      first_scores: List.filled_by(
        @lookahead,
        turn => outlooks[index].first_score(rest, turn, range),
      ),
      repeat_scores: List.filled_by(@lookahead, gap => outlooks[index].score(gap, range)),
    }
  })
}

fn Planner.outlook(self, audience: Str, index: Size, doubt: Doubt) -> Outlook {
  option = @options.value_at(index)

  // Looking up a rest takes time, so it's only done for an option that has a wait.
  is_waiting = waiting.heeded(option.trial, @exploration) is some(wait)
    and wait.lasts(@rest(audience, @options.key_at(index)))
  Outlook(option.responses, option.full_rest, doubt, is_waiting)
}

// Returns the spreads that count toward exploration. A first-format save's can't be divided among
// its options, so it only counts while none of its rewards is for an option that has been removed.
fn Planner.spreads(self) -> List<Spread> {
  var spreads = List<Spread>(), old_rewards_kept = 0
  for _, option in @options {
    spreads.push(option.spread)
    old_rewards_kept += option.responses.count - option.spread.count
  }

  if old_rewards_kept == @old_spread.count { spreads.push(@old_spread) }
  spreads
}

spec fn Planner.is_ready(self, audience: Str, option: Str, rotation: [Choice], turn: Size) -> Bool {
  @is_rested(audience, option, rotation, turn)
    and not @is_barred(audience, option, turn)
    and not @is_held_back(audience, option, turn)
}

// Whether an option exists and will have had its minimum rest by a turn of a rotation, both since
// the audience last had it and since each earlier turn that uses it.
spec fn Planner.is_rested(self, audience: Str, option: Str, rotation: [Choice], turn: Int) -> Bool {
  min_rest = @min_rest(option) else return false
  (if @rest(audience, option) is some(rest) { rest + turn >= min_rest } else { true })
    and every earlier, choice in rotation {
      if earlier < turn and choice is :use(used) and used == option {
        turn - earlier - 1 >= min_rest
      }
    }
}
