// Finds the best rotation for the next few turns.

// The search's work grows as the factorial of this: 120 rotations for 5 turns, and 40,320 for 8.
pub type Lookahead = Int where 1 <= it <= 8

// Each turn counts for this much of the one before. With equal weights, a favorite would always
// look best in the plan's last turn, where using it costs nothing, and be put off again at every
// turn.
const discount = 0.9

// An option as the search sees it. Both lists have an item for each turn of the lookahead, and more
// rest must never mean a lower score.
pub data Candidate {
  min_rest: Size,
  // Its rest when the rotation starts, or none if it has never been used.
  rest: Size?,
  // What its first use in the rotation is worth, by turn.
  first_scores: List<F64>,
  // What a further use is worth, by the rest since the one before.
  repeat_scores: List<F64>,
}

// The index of the candidate to use in a turn, or none if no candidate is ready.
pub type Pick = Size?

// `rankings` has all the candidates for each turn, with the best first use first.
type Search { candidates: [Candidate], rankings: List<List<Size>> }

// A way to use one turn.
type Move { index: Size, score: F64, rest: Size? }

// A whole rotation, and what its turns from some point on add up to.
type Outcome { picks: List<Pick>, empty_turns: Size, score: F64 }

// Returns the rotation with the fewest empty turns, and of those the one with the highest score.
// Ties go to the higher score now, then the longer rest, and then the earlier candidate.
pub fn best_rotation(candidates: [Candidate], lookahead: Lookahead) -> List<Pick> {
  rankings = List.filled_by(lookahead, turn => ranking(candidates, turn))
  Search { candidates, rankings }.best_after([]).picks
}

fn ranking(candidates: [Candidate], turn: Size) -> List<Size> {
  var indexes = List.filled_by(candidates.size, index => Size(index))
  indexes.sort_by(index => preference(candidates[index].first_scores[turn], candidates[index].rest))
  indexes
}

// Returns a key that sorts the better move first.
fn preference(score: F64, rest: Size?) -> (F64, Bool, Int) {
  (-score, rest is not none, -(rest else 0))
}

// Returns the best rotation that starts with these picks.
fn Search.best_after(self, picks: [Pick]) -> Outcome {
  if picks.size == @rankings.size { return Outcome { picks, empty_turns: 0, score: 0.0 } }

  var best: Outcome? = none
  for move in @moves_after(picks) {
    later = @best_after(picks + [some(move.index)])
    outcome = Outcome { ..later, score: move.score + discount * later.score }
    if best is none or (best is some(rival) and outcome.beats(rival)) { best = outcome }
  }

  best else {
    later = @best_after(picks + [none])
    Outcome { ..later, empty_turns: later.empty_turns + 1, score: discount * later.score }
  }
}

fn Outcome.beats(self, rival: Outcome) -> Bool {
  if @empty_turns == rival.empty_turns {
    @score > rival.score
  } else {
    @empty_turns < rival.empty_turns
  }
}

// Returns the moves that are worth trying next, best first. With n turns left those are the n best:
// the later turns leave one of them free, and putting it in place of a worse move scores no less
// now and only gives that move's option more rest.
fn Search.moves_after(self, picks: [Pick]) -> List<Move> {
  turns_left = @rankings.size - picks.size
  var moves = List<Move>(), first_uses = 0
  for index in @rankings[picks.size] {
    move = @move_after(picks, index) else continue
    moves.push(move)

    // A repeat scores no more than a first use would, so nothing further down can beat these.
    if not picks.has(index) { first_uses += 1 }
    if first_uses == turns_left { break }
  }

  moves.sort_by(move => preference(move.score, move.rest))
  moves.truncate(turns_left)
  moves
}

// Returns the move that uses a candidate next, or none if it hasn't had its minimum rest.
fn Search.move_after(self, picks: [Pick], index: Size) -> Move? {
  candidate = @candidates[index]
  turn = picks.size
  move = if picks.find_last_where(pick => pick == index) is some(last) {
    Move { index, score: candidate.repeat_scores[turn - last - 1], rest: turn - last - 1 }
  } else {
    Move {
      index,
      score: candidate.first_scores[turn],
      rest: candidate.rest.map(rest => rest + turn),
    }
  }

  if move.rest is some(rest) and rest < candidate.min_rest { none } else { move }
}
