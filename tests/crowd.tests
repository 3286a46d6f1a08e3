// Follows a planner's plans, for the tests of what it learns.
import rotation { Planner, Receipt }

// Audiences who take turns to follow their plans, starting with Ann. Each response comes after
// `delay` more choices.
pub data Crowd {
  planner: Planner,
  audiences: Int = 1,
  delay: Size = 0,
  turn: Size = 0,
  mail: Deque<(Receipt, F64?)> = Deque(),
}

// With this many audiences, each has just one turn.
pub const strangers = Int.max_value()

// Serves the next audience, and returns the option that it had. `respond` is given that option and
// its rest, and returns none for a response that never comes.
pub fn Crowd.serve_next(edit self, respond: fn(Str, Size?) -> F64?) -> Text {
  guest = @turn % @audiences
  audience = if guest == 0 { "ann" } else { "guest {guest}" }
  :use(option) = @planner.plan(audience).next else panic("an option is always ready")
  receipt = @planner.record_choice(audience, option)
  @mail.push_back((receipt, respond(option, receipt.rest)))
  if @mail.size > @delay and @mail.pop_front() is some((earlier, some(reward))) {
    @planner.record_response(earlier, reward)
  }

  @turn += 1
  option
}

// Returns the number of an option that's named "0", "1" and so on.
pub fn number_of(option: Str) -> Int { option.to_int() else panic("options are numbered") }

pub data Served { option: Int, worth: F64 }

// Serves numbered options for some turns. `worth_of` gives an option's true reward after a rest,
// and `rate` turns that into the one that's reported.
pub fn Crowd.serve(
  edit self,
  turns: Size,
  worth_of: fn(Int, Size?) -> F64,
  rate: fn(F64) -> F64,
) -> List<Served> {
  var served = List<Served>()
  for _ in 0..turns {
    _ = @serve_next((name, rest) => {
      option = number_of(name)
      worth = worth_of(option, rest)
      served.push(Served { option, worth })
      rate(worth)
    })
  }

  served
}

pub fn truthfully(worth: F64) -> F64 { worth }

pub fn mean_worth(served: [Served]) -> F64 { served.sum(one => one.worth) / F64(served.size) }

// Takes one turn as planned, where none may be ready, and reports it with `record` or `skip_turn`.
pub fn follow_plan(edit planner: Planner, audience: Str, respond: fn(Str, Size?) -> F64) {
  match planner.plan(audience).next {
    :use(name) => planner.record(audience, name, respond(name, planner.rest(audience, name)))
    :none_ready => planner.skip_turn(audience)
  }
}
