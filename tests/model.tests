// Compares the planner with a slow model that keeps every report and tries every rotation.
import random
import rotation { Booking, Curve, Planner }
import ./helpers { planned_names, reopened }

data Response { rest: Int, reward: F64 }

data Option {
  name: Text,
  min_rest: Int,
  full_rest: Int,
  responses: List<Response> = [],
  choices_since_response: Int = 0,
  // The latest rest that was tried before it had a response, and the gaps between choices since.
  tried_rest: Int? = none,
  gaps: List<Int> = [],
}

// An audience's turns, oldest first. Each is an option's name, or `empty`.
type History = List<Text>

const empty = "-"

// These number their turns from the start of a history, and are kept after they've passed. A bar
// with no audience is for everyone.
data Bar { audience: Text?, option: Text, first: Int = 0, last: Int = Int.max_value() }
data Booked { audience: Text, option: Text, turn: Int }

data Model {
  lookahead: Int,
  exploration: F64,
  options: List<Option> = [],
  histories: Map<Text, History> = Map.of_pairs([("ann", []), ("bob", [])]),
  bars: List<Bar> = [],
  bookings: List<Booked> = [],
}

fn Option.rest(self, history: [Text]) -> Int? {
  history.find_last_where(name => name == @name).map(last => history[last + 1..].size)
}

fn Option.counted_rest(self, history: [Text]) -> Int {
  if @rest(history) is some(rest) and rest < @full_rest { rest } else { @full_rest }
}

fn Option.is_waiting(self, history: [Text]) -> Bool {
  @tried_rest is some(tried)
    and not @responses.any(seen => seen.rest == tried)
    and @gaps.sum() + 1 + (@rest(history) else 0) <= 50
}

fn Option.choose(edit self, history: [Text]) {
  rest = @counted_rest(history)
  @choices_since_response += 1
  if @is_waiting(history) {
    @gaps.push(1 + (@rest(history) else 0))
  } else {
    @tried_rest = if @responses.any(seen => seen.rest == rest) { none } else { rest }
    @gaps.clear()
  }
}

// An estimate from some number of responses, with its bonus for exploration.
fn Model.with_bonus(self, estimate: F64, responses: Int) -> F64 {
  rewards = @options.flat_map(option => option.responses.map(seen => seen.reward))
  count = F64(rewards.size)
  mean = rewards.sum() / count
  variance = rewards.sum(reward => (reward - mean).powi(2)) / count
  evidence = F64(responses + 1)
  weight = @exploration * count.ln()
  blended = (estimate * evidence + mean * weight) / (evidence + weight)
  max(estimate, blended) + @exploration * (variance * count.ln() / evidence).sqrt()
}

// Each step at this rest or a longer one caps the score, by the responses from this rest up to it.
fn Model.learned_score(self, option: Option, curve: Curve, rest: Int) -> F64 {
  caps = curve.steps.filter(step => step.rest >= rest).map(step => {
    @with_bonus(step.reward, option.responses.count(seen => rest <= seen.rest <= step.rest))
  })

  caps.min() else @with_bonus(curve.reward_at(rest), 0)
}

// Returns each option's scores, by rest up to its full one, from the curves that the planner
// fitted.
fn Model.scores(self, planner: Planner, audience: Str) -> List<List<F64>> {
  learned = @options.map(option => planner.curve(option.name).map(curve => {
    List.filled_by(option.full_rest + 1, rest => @learned_score(option, curve, rest))
  }))

  all = learned.flat_map(scores => scores else [])
  (worst, best) = (all.min() else 0.0, all.max() else 0.0)
  List.filled_by(@options.size, index => {
    option = @options[index]
    full_rest = option.full_rest
    usual = learned[index] else (recovering(worst, best, full_rest) + [best])
    if @exploration == 0.0 or not option.is_waiting(@histories[audience]) { return usual }

    heard = option.responses.map(seen => seen.rest)
    first_heard = heard.min() else full_rest
    tired = recovering(worst, usual[first_heard], first_heard)
    List.filled_by(full_rest + 1, rest => if rest < first_heard {
      tired[rest] - 8.0 * (best - worst) / F64((rest + 1) * (rest + 1))
    } else {
      usual[heard.filter(shorter => shorter <= rest).max() else full_rest]
    })
  })
}

// Returns the scores that are assumed for the rests that are short of a recovery.
fn recovering(worst: F64, top: F64, recovery: Int) -> List<F64> {
  List.filled_by(recovery, rest => worst + (top - worst) * (F64(rest) / F64(recovery)).sqrt())
}

fn Model.is_barred(self, audience: Str, option: Str, turn: Int) -> Bool {
  @bars.any(
    bar => bar.option == option
      and (bar.audience is none or bar.audience == audience)
      and bar.first <= turn <= bar.last
  )
}

// Whether an option would have its minimum rest in a turn, if it weren't used after this history.
fn Option.is_rested(self, history: [Text], turn: Int) -> Bool {
  last = history.find_last_where(name => name == @name) else return true
  turn - last - 1 >= @min_rest
}

fn Model.listed(self, audience: Str) -> List<Booking> {
  history = @histories[audience]
  coming = @bookings.filter(booked => booked.audience == audience and booked.turn >= history.size)
  coming.sorted_by(booked => booked.turn).map(booked => Booking {
    turn: booked.turn - history.size,
    option: booked.option,
    can_be_kept: not @is_barred(audience, booked.option, booked.turn)
      and @options.any(
        option => option.name == booked.option and option.is_rested(history, booked.turn)
      ),
  })
}

// Whether an option may come next, after a history that ends with the rotation so far.
fn Model.may_use(self, audience: Str, option: Option, history: [Text]) -> Bool {
  turn = history.size - @histories[audience].size
  kept = @listed(audience).filter(booking => booking.can_be_kept)
  if kept.first_where(booking => booking.turn == turn) is some(booking) {
    return booking.option == option.name
  }

  would_spoil = kept.any(booking => {
    booking.option == option.name
      and booking.turn > turn
      and booking.turn - turn - 1 < option.min_rest
  })

  option.is_rested(history, history.size)
    and not @is_barred(audience, option.name, history.size)
    and not would_spoil
}

fn Option.tries(self) -> Int { @responses.size + @choices_since_response }

fn Model.needs_retry(self, option: Option, history: [Text]) -> Bool {
  tries = max(option.tries(), 1)
  waited = option.rest(history) else (@options.sum(other => other.tries()) / tries)
  @exploration > 0.0 and waited >= 40 * @options.size * tries
}

data Rotation {
  names: List<Text> = [],
  starts_with_newcomer: Bool = false,
  starts_with_retry: Bool = false,
  total: F64 = 0.0,
}

fn Rotation.empty_turns(self) -> Int { @names.count(name => name == empty) }

// Lists every rotation that keeps to the minimum rests, bars and bookings, and leaves no turn empty
// that needn't be.
fn Model.rotations(
  self,
  audience: Str,
  scores: [List<F64>],
  history: [Text],
  turns: Int,
) -> List<Rotation> {
  if turns == 0 { return [Rotation {}] }
  var firsts = List<Rotation>()
  for index, option in @options {
    if not @may_use(audience, option, history) { continue }
    is_newcomer = option.responses.is_empty() and not history.has(option.name)
    firsts.push(Rotation {
      names: [option.name],
      starts_with_newcomer: is_newcomer,
      starts_with_retry: not is_newcomer and @needs_retry(option, history),
      total: scores[index][option.counted_rest(history)],
    })
  }

  if firsts.is_empty() { firsts.push(Rotation { names: [empty] }) }
  firsts.flat_map(
    first => @rotations(audience, scores, history + first.names, turns - 1).map(later => {
      Rotation { ..first, names: first.names + later.names, total: first.total + 0.9 * later.total }
    })
  )
}

fn Model.expect_best_plan(self, planner: Planner, audience: Str) {
  names = planned_names(planner, audience)
  allowed = @rotations(audience, @scores(planner, audience), @histories[audience], @lookahead)
  planned = allowed.first_where(other => other.names == names) else panic("the plan isn't allowed")
  best = allowed.min_by(
    other => (
      other.empty_turns(),
      not other.starts_with_newcomer,
      not other.starts_with_retry,
      -other.total,
    )
  ) else panic("there's always a rotation")

  expect planned.empty_turns() == best.empty_turns()
  expect planned.starts_with_newcomer == best.starts_with_newcomer
  expect planned.starts_with_retry == best.starts_with_retry
  expect (planned.total - best.total).abs() < 1e-9
}

// Each step of a curve has to be the mean of just the responses at the rests that it stands for.
fn Model.expect_same_records(self, planner: Planner) {
  for option in @options {
    expect planner.min_rest(option.name) == option.min_rest
    for audience, history in @histories {
      expect planner.rest(audience, option.name) == option.rest(history)
    }

    var left = copy option.responses
    for step in planner.curve(option.name)?.steps else [] {
      pooled = left.filter(seen => seen.rest <= step.rest)
      expect step.responses == pooled.size
      expect (step.reward - pooled.sum(seen => seen.reward) / F64(pooled.size)).abs() < 1e-9
      left.retain(seen => seen.rest > step.rest)
    }

    expect left.is_empty()
  }
}

// Adds an option to both the model and the planner, in place of any that has its name.
fn Model.add_random_option(edit self, edit planner: Planner, name: Str, edit rng: random.Rng) {
  if @options.find_where(option => option.name == name) is some(index) {
    @options.remove(index)
    @bookings.retain(booked => booked.option != name)
    planner.remove_option(name)
  }

  added = Option { name, min_rest: rng.below(2) * rng.below(6), full_rest: rng.below(8) }
  planner.add_option(name, added.min_rest, added.full_rest)
  @options.push(added)
}

// Takes a turn in both. The choice needn't be ready, and its response may never come.
fn Model.take_random_turn(edit self, edit planner: Planner, edit rng: random.Rng) {
  audience = if rng.chance(0.8) { "ann" } else { "bob" }
  if @options.is_empty() or rng.chance(0.2) {
    planner.skip_turn(audience)
    @histories[audience].push(empty)
    return
  }

  edit option = @options[rng.below(@options.size)]
  option.choose(@histories[audience])
  if rng.chance(0.2) {
    planner.record_choice(audience, option.name)
  } else {
    rest = option.counted_rest(@histories[audience])
    reward = F64(2 * rest + rng.between(-9, 5))
    planner.record(audience, option.name, reward)
    option.responses.push(Response { rest, reward })
    option.choices_since_response = 0
  }

  @histories[audience].push(option.name)
}

// Changes a minimum rest in both, or checks that the planner refuses and names a booking that the
// model finds in the way.
fn Model.set_random_min_rest(edit self, edit planner: Planner, edit rng: random.Rng) {
  if @options.is_empty() { return }
  index = rng.below(@options.size)
  name = @options[index].name
  min_rest = rng.below(rng.between(1, 9))
  var changed = copy self
  changed.options[index].min_rest = min_rest

  var in_the_way = Map<Text, Int>()
  for audience, _ in @histories {
    (before, after) = (@listed(audience), changed.listed(audience))
    for at, booking in after {
      is_spoiled = before[at].can_be_kept and not booking.can_be_kept
      is_crowded = booking.option == name
        and after[..at].any(other => other.option == name and booking.turn - other.turn <= min_rest)
      if is_spoiled or is_crowded { _ = in_the_way.get_or_insert(audience, booking.turn) }
    }
  }

  planner.set_min_rest(name, min_rest) catch :booking_in_the_way(audience, turn) {
    expect in_the_way.get(audience) == turn
    return
  }

  expect in_the_way.is_empty()
  self = changed
}

test "no rotation beats the plan, on the curves that the planner fitted" (seed: u32) {
  var rng = random.new(seed)

  // Listing every rotation is slow, so a longer lookahead gets fewer options.
  (lookahead, most_options) = [(1, 6), (2, 6), (3, 6), (4, 5), (5, 3), (8, 2)][rng.below(6)]
  var model = Model { lookahead, exploration: [0.0, 0.5, 3.0][rng.below(3)] }
  var planner = Planner(lookahead, model.exploration)
  for _ in 0..8 {
    for _ in 0..rng.below(20) { model.take_random_turn(edit planner, edit rng) }
    for _ in 0..rng.below(2) * rng.below(4) {
      model.add_random_option(edit planner, "{rng.below(most_options)}", edit rng)
    }

    if rng.chance(0.3) { model.set_random_min_rest(edit planner, edit rng) }

    model.expect_same_records(planner)
    for audience, _ in model.histories { model.expect_best_plan(planner, audience) }
  }
}

// Books in both, or checks that the planner refuses for the model's reason.
fn Model.book(edit self, edit planner: Planner, audience: Str, option: Option, wait: Size) {
  history = @histories[audience]
  turn = history.size + wait
  others = @listed(audience)
  is_crowded = others.any(other => {
    other.option == option.name and (other.turn - wait).abs() - 1 < option.min_rest
  })

  if others.any(other => other.turn == wait) {
    expect planner.book(audience, option.name, wait) fails :already_booked(_)
  } else if @is_barred(audience, option.name, turn) {
    expect planner.book(audience, option.name, wait) fails :barred(_)
  } else if is_crowded or not option.is_rested(history, turn) {
    expect planner.book(audience, option.name, wait) fails :too_little_rest(_)
  } else {
    planner.book(audience, option.name, wait)
    @bookings.push(Booked { audience, option: option.name, turn })
  }
}

// Bars, lifts, books or cancels in both.
fn Model.restrict_at_random(edit self, edit planner: Planner, edit rng: random.Rng) {
  audience = if rng.chance(0.8) { "ann" } else { "bob" }
  option = rng.choice(@options) else return
  name = option.name
  wait = rng.below(rng.between(1, 16))
  turn = @histories[audience].size + wait
  match rng.below(24) {
    0 => {
      planner.bar(audience, name)
      @bars.push(Bar { audience: audience, option: name })
    }
    1 => {
      planner.bar_for_everyone(name)
      @bars.push(Bar { audience: none, option: name })
    }
    2..=4 => {
      planner.lift_bars(audience, name)
      @bars.retain(bar => bar.audience != audience or bar.option != name)
    }
    5..=8 => {
      planner.lift_bar_for_everyone(name)
      @bars.retain(bar => bar.audience is not none or bar.option != name)
    }
    9..=14 => {
      more = rng.below(4)
      planner.bar_turns(audience, name, wait, wait + more)
      @bars.push(Bar { audience: audience, option: name, first: turn, last: turn + more })
    }
    15 => {
      planner.cancel_booking(audience, wait)
      @bookings.retain(booked => booked.audience != audience or booked.turn != turn)
    }
    else => @book(edit planner, audience, option, wait)
  }
}

test "with bars and bookings, no rotation beats the plan, and the lists agree" (seed: u32) {
  var rng = random.new(seed)
  (lookahead, options) = [(1, 6), (2, 6), (3, 6), (4, 5), (5, 3), (8, 2)][rng.below(6)]
  var model = Model { lookahead, exploration: [0.0, 0.5, 3.0][rng.below(3)] }
  var planner = Planner(lookahead, model.exploration)
  for name in 0..options { model.add_random_option(edit planner, "{name}", edit rng) }
  for _ in 0..20 {
    for _ in 0..rng.below(4) { model.take_random_turn(edit planner, edit rng) }
    for _ in 0..rng.below(10) { model.restrict_at_random(edit planner, edit rng) }
    if rng.chance(0.2) {
      model.add_random_option(edit planner, "{rng.below(options)}", edit rng)
    }

    for _ in 0..rng.below(3) { model.set_random_min_rest(edit planner, edit rng) }
    if rng.chance(0.2) { planner = reopened(planner) }

    model.expect_same_records(planner)
    for audience, _ in model.histories {
      expect planner.bookings(audience) == model.listed(audience)
      model.expect_best_plan(planner, audience)
    }
  }
}

test "when options need a retry, no rotation beats the plan" (seed: u32) {
  var rng = random.new(seed)
  (lookahead, options) = [(1, 4), (2, 4), (3, 3), (5, 2)][rng.below(4)]
  var model = Model { lookahead, exploration: [0.0, 0.5, 3.0][rng.below(3)] }
  var planner = Planner(lookahead, model.exploration)
  for name in 0..options { model.add_random_option(edit planner, "{name}", edit rng) }
  for _ in 0..8 {
    for _ in 0..rng.below(4) { model.take_random_turn(edit planner, edit rng) }

    // Ann has the first option for a long time, and the others wait.
    for _ in 0..rng.below(150) {
      planner.record_choice("ann", "0")
      model.options[0].choose(model.histories["ann"])
      model.histories["ann"].push("0")
    }

    for _ in 0..rng.below(5) { model.restrict_at_random(edit planner, edit rng) }
    for audience, _ in model.histories { model.expect_best_plan(planner, audience) }
  }
}
