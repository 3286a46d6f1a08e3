// Audiences who follow their plans, and whose responses may come late or never.
import rotation { Planner, Receipt }

// The options are numbered from 0. Each response comes after `delay` more choices.
pub data Crowd {
  planner: Planner,
  audiences: Int = 1,
  delay: Size = 0,
  turn: Size = 0,
  mail: Deque<(Receipt, F64?)> = Deque(),
}

// With this many audiences, each has just one turn.
pub const strangers = Int.max_value()

// Serves the next audience, and returns the option that it had. `respond` is given that option and
// its rest, and returns none for a response that never comes.
pub fn Crowd.serve_next(edit self, respond: fn(Int, Size?) -> F64?) -> Int {
  audience = "{@turn % @audiences}"
  :use(name) = @planner.plan(audience).next else panic("an option is always ready")
  option = name.to_int() else panic("options are numbered")
  receipt = @planner.record_choice(audience, name)
  @mail.push_back((receipt, respond(option, receipt.rest)))
  if @mail.size > @delay and @mail.pop_front() is some((earlier, some(reward))) {
    @planner.record_response(earlier, reward)
  }

  @turn += 1
  option
}
