// Finds the best rotation for the next few turns.

// The search's work grows as the factorial of this: 120 rotations for 5 turns, and 40,320 for 8.
pub type Lookahead = Int where 1 <= it <= 8

// Each turn counts for this much of the one before. With equal weights, a favorite would always
// look best in the plan's last turn, where tiring it costs nothing, and keep being put off.
const discount = 0.9

// An option as the search sees it. Both lists of scores have an item for each turn of the
// lookahead, and more rest must never mean a lower score.
pub data Candidate {
  min_rest: Size,
  // Its rest when the rotation starts, or none if it has never been used.
  rest: Size?,
  // The turns in which it can't be used, however long it has rested.
  closed_turns: List<Size>,
  // A newcomer goes first, whatever its score. Otherwise every plan could put it off by one more
  // turn.
  is_newcomer: Bool,
  // So does one that needs a retry, unless a newcomer does.
  needs_retry: Bool,
  // What its first use in the rotation is worth, by turn.
  first_scores: List<F64>,
  // What a further use is worth, by the rest since the one before.
  repeat_scores: List<F64>,
}

// The index of the candidate to use in a turn, or none if no candidate is ready.
pub type Pick = Size?

// `shortlists` has the only candidates that each turn needs to look at. The search can take tens of
// thousands of steps, so none of them may go through all the candidates.
type Search { candidates: [Candidate], shortlists: List<List<Size>> }
  claim has_scores(@candidates, @shortlists.size)
  claim every turn, listed in @shortlists {
    is_shortlist(@candidates, turn, @shortlists.size, listed)
  }

// What a rotation's first turn is used for, from the most urgent to the least.
type Opening = debut | retry | ordinary

// A way to use one turn.
type Move { index: Size, opening: Opening = :ordinary, score: F64, rest: Int? }

// A whole rotation, and what its turns from some point on add up to.
type Outcome { picks: List<Pick>, empty_turns: Size, opening: Opening = :ordinary, score: F64 }

// Returns the rotation with the fewest empty turns. Of those it prefers one that starts with a
// newcomer, or else with a retry, and then the one with the highest score. Ties go to the higher
// score now, then the longer rest, and then the earlier candidate.
pub fn best_rotation(candidates: [Candidate], lookahead: Lookahead) -> List<Pick> {
  proved require has_scores(candidates, lookahead)

  claim never panics except ["deep recursion"]
  claim result.size == lookahead and picks_ready(candidates, result)

  shortlists = List.filled_by(lookahead, turn => shortlist(candidates, turn, lookahead))
  Search { candidates, shortlists }.best_after([]).picks
}

// Returns the candidates whose first use is best in a turn, of those that are available then. One
// for each turn of the lookahead is enough. The earlier turns leave as many of them unused as there
// are turns left, and those beat any use of a candidate further down, since a repeat scores no more
// than a first use would.
fn shortlist(candidates: [Candidate], turn: Size, lookahead: Lookahead) -> List<Size> {
  proved require turn < lookahead and has_scores(candidates, lookahead)

  claim never panics
  claim is_shortlist(candidates, turn, lookahead, result)

  var indexes = List<Size>()
  for index, candidate in candidates {
    invariant indexes.all_distinct(listed => listed)
    invariant every listed in indexes { listed < index and is_available(candidates, turn, listed) }
    invariant every done in 0..index {
      if is_available(candidates, turn, done) { indexes.has(done) }
    }

    if candidate.allows(first_use(candidates, index, turn), turn) { indexes.push(index) }
  }

  indexes.sort_by(index => first_use(candidates, index, turn).preference())
  indexes.truncate(lookahead)
  indexes
}

fn Candidate.allows(self, move: Move, turn: Size) -> Bool {
  (if move.rest is some(rest) { rest >= @min_rest } else { true }) and not @closed_turns.has(turn)
}

fn Candidate.opening(self) -> Opening {
  if @is_newcomer { :debut } else if @needs_retry { :retry } else { :ordinary }
}

// Returns the move that uses a candidate for the first time in the rotation.
fn first_use(candidates: [Candidate], index: Size, turn: Size) -> Move {
  candidate = candidates[index]
  Move {
    index,
    opening: if turn == 0 { candidate.opening() } else { :ordinary },
    score: candidate.first_scores[turn],
    rest: candidate.rest.map(rest => rest + turn),
  }
}

// Returns a key that sorts the better move first.
fn Move.preference(self) -> (Int, F64, Bool, Int) {
  (Int(@opening), -@score, @rest is not none, -(@rest else 0))
}

fn Move.then(self, take later: Outcome) -> Outcome {
  Outcome { ..later, opening: @opening, score: @score + discount * later.score }
}

// Returns the best rotation that starts with these picks.
fn Search.best_after(self, picks: [Pick]) -> Outcome {
  proved require picks.size <= @shortlists.size and picks_ready(@candidates, picks)
  decreases @shortlists.size - picks.size

  claim terminates
  claim never panics except ["deep recursion"]
  claim result.empty_turns <= @shortlists.size - picks.size
  claim result.picks.size == @shortlists.size and picks_ready(@candidates, result.picks)

  if picks.size == @shortlists.size { return Outcome { picks, empty_turns: 0, score: 0.0 } }

  moves = @moves_after(picks)
  if moves.is_empty() {
    // allow(deep-input): it goes one level deeper for each turn of the lookahead.
    later = @best_after(picks + [none])
    return Outcome { ..later, empty_turns: later.empty_turns + 1, score: discount * later.score }
  }

  var outcomes = List<Outcome>()
  for move in moves {
    outcomes.push(move.then(@best_after(picks + [some(move.index)])))
  }

  if moves.size == @shortlists.size - picks.size and outcomes.all(best => best.empty_turns > 0) {
    for move in @emptying_moves(picks, moves) {
      outcomes.push(move.then(@best_after(picks + [some(move.index)])))
    }
  }

  at = outcomes.find_min_by(outcome => (outcome.empty_turns, Int(outcome.opening), -outcome.score))
  outcomes.swap_remove(at else panic("there are moves"))
}

// Returns the moves that are worth trying next, best first. With n turns left those are the n best:
// the later turns leave one of them free, and putting it in place of a worse move scores no less
// now and only gives that move's option more rest. `emptying_moves` has the one exception.
fn Search.moves_after(self, picks: [Pick]) -> List<Move> {
  proved require picks.size < @shortlists.size

  claim result.size <= @shortlists.size - picks.size
  claim every move in result {
    move.index < @candidates.size and is_ready(@candidates, picks, picks.size, move.index)
  }

  claim if result.is_empty() {
    every index in 0..@candidates.size { not is_ready(@candidates, picks, picks.size, index) }
  }

  proof has_unused(@shortlists[picks.size], picks)
  var moves = @shortlists[picks.size].filter_map(index => @move_after(picks, index))
  moves.sort_by(move => move.preference())
  moves.truncate(@shortlists.size - picks.size)
  moves
}

// Returns the worse moves that could leave a later turn empty, best first. More rest isn't always
// a gain for these, since a candidate that's ready has to fill that turn, whatever it costs. They
// can change which turns are empty, but not how few. There aren't many, because a turn can only end
// up empty if the turns before it can use all the candidates that are ready for it.
fn Search.emptying_moves(self, picks: [Pick], better: [Move]) -> List<Move> {
  proved require picks.size < @shortlists.size

  spec turns_left = @shortlists.size - picks.size
  claim 2 * result.size <= turns_left * (turns_left - 1)
  claim every move in result {
    move.index < @candidates.size and is_ready(@candidates, picks, picks.size, move.index)
  }

  var moves = List<Move>()
  for ahead in 1..@shortlists.size - picks.size {
    turn = picks.size + ahead
    ready = @shortlists[turn].filter(index => not @is_resting(picks, index, turn))
    if ready.size > ahead { continue }
    for index in ready {
      is_listed = better.any(move => move.index == index) or moves.any(move => move.index == index)
      if is_listed or @candidates[index].min_rest < ahead { continue }
      if @move_after(picks, index) is some(move) { moves.push(move) }
    }
  }

  moves.sort_by(move => (move.preference(), move.index))
  moves
}

// Whether these picks leave a candidate short of its minimum rest in a later turn.
fn Search.is_resting(self, picks: [Pick], index: Size, turn: Int) -> Bool {
  last = picks.find_last_where(pick => pick == index) else return false
  turn - last - 1 < @candidates[index].min_rest
}

// Returns the move that uses a candidate next, or none if it isn't ready.
fn Search.move_after(self, picks: [Pick], index: Size) -> Move? {
  claim (result is not none) == is_ready(@candidates, picks, picks.size, index)
  claim if result is some(found) { found.index == index and index < @candidates.size }

  candidate = @candidates[index]
  turn = picks.size
  move = if picks.find_last_where(pick => pick == index) is some(last) {
    Move { index, score: candidate.repeat_scores[turn - last - 1], rest: turn - last - 1 }
  } else {
    first_use(@candidates, index, turn)
  }

  if candidate.allows(move, turn) { move } else { none }
}

// A full shortlist is longer than the picks so far, so they can't have used all of it.
proof fn has_unused(listed: [Size], picks: [Pick]) {
  require listed.all_distinct(index => index)

  claim listed.size <= picks.size or any index in listed { not picks.has(some(index)) }

  if every index in listed { picks.has(some(index)) } {
    pigeonhole(listed, index => some(index), picks)
  }
}

// It has `size` different candidates that are available in the turn, or else all that are.
spec fn is_shortlist(candidates: [Candidate], turn: Int, size: Int, listed: [Size]) -> Bool {
  listed.size <= size
    and listed.all_distinct(index => index)
    and (every index in listed { is_available(candidates, turn, index) })
    and (listed.size == size or every index in 0..candidates.size {
      if is_available(candidates, turn, index) { listed.has(index) }
    })
}

// Whether a turn is open to a candidate, and it has had its minimum rest by then, since its last
// use before the rotation.
spec fn is_available(candidates: [Candidate], turn: Int, index: Int) -> Bool {
  0 <= index < candidates.size
    and (every closed in candidates[index].closed_turns { closed != turn })
    and if candidates[index].rest is some(rest) { rest + turn >= candidates[index].min_rest }
}

pub spec fn has_scores(candidates: [Candidate], turns: Int) -> Bool {
  every candidate in candidates {
    candidate.first_scores.size == turns and candidate.repeat_scores.size == turns
  }
}

// Whether a turn is open to a candidate, and it has had its minimum rest since every use of it
// before that turn.
pub spec fn is_ready(candidates: [Candidate], picks: [Pick], turn: Int, index: Int) -> Bool {
  0 <= index < candidates.size
    and 0 <= turn <= picks.size
    and (every closed in candidates[index].closed_turns { closed != turn })
    and (if candidates[index].rest is some(rest) {
      rest + turn >= candidates[index].min_rest
    } else {
      true
    })
    and every earlier in 0..turn {
      if picks[earlier] is some(used) and used == index {
        turn - earlier - 1 >= candidates[index].min_rest
      }
    }
}

pub spec fn picks_ready(candidates: [Candidate], picks: [Pick]) -> Bool {
  every turn in 0..picks.size {
    if picks[turn] is some(picked) {
      is_ready(candidates, picks, turn, picked)
    } else {
      every index in 0..candidates.size { not is_ready(candidates, picks, turn, index) }
    }
  }
}
