import ./tests/drawn { Diner, Dish }
import ./tests/helpers { menu, planned_names, planner_with, reopened }

fn Planner.first_rewards(self, option: Str, count: Size) -> List<F64> {
  fitted = @curve(option) else panic("the option has had responses")
  List.filled_by(count, rest => fitted.reward_at(rest))
}

test "each audience has its own rest counts" {
  var planner = planner_with([("soup", 0), ("stew", 0)])
  planner.record("ann", "soup", 1.0)
  planner.record("bob", "stew", 1.0)
  planner.record("bob", "soup", 1.0)
  planner.skip_turn("bob")
  expect planner.rest("ann", "soup") == 0 and planner.rest("ann", "stew") is none
  expect planner.rest("bob", "soup") == 1 and planner.rest("bob", "stew") == 2
  expect planner.rest("cy", "soup") is none
}

test "all audiences teach one curve, each at its own rest" {
  var planner = planner_with([("soup", 0)])
  expect planner.curve("soup") is none

  planner.record("ann", "soup", 9.0)
  planner.record("bob", "soup", 7.0)
  planner.skip_turn("bob")
  planner.record("ann", "soup", 1.0)
  planner.record("bob", "soup", 4.0)
  expect planner.first_rewards("soup", 3) == [1.0, 4.0, 8.0]
}

test "a first use and any rest past the full one count as the full rest" {
  var planner = Planner()
  planner.add_option("soup", full_rest: 2)
  planner.record("ann", "soup", 2.0)
  for _ in 0..5 { planner.skip_turn("ann") }
  planner.record("ann", "soup", 4.0)
  expect planner.curve("soup")?.steps == [Step { rest: 2, reward: 3.0, responses: 2 }]
}

test "the full rest is 100 turns past the minimum unless it's given" {
  longest = 1 << 56
  (min_rest, full_rest) = each(
    (0, 100),
    (4, 104),
    (longest - 100, longest),
    (longest - 99, longest - 99),
    (longest, longest),
  )
  var planner = planner_with([("soup", min_rest)])
  planner.record("ann", "soup", 2.0)
  expect planner.curve("soup")?.steps == [Step { rest: full_rest, reward: 2.0, responses: 1 }]
}

test "by default, rests of 20 and 60 turns and a first use are told apart" {
  var planner = planner_with([("a", 2)])
  for (rest, reward) in [(0, 9.0), (20, 2.0), (60, 7.0)] {
    for _ in 0..rest { planner.skip_turn("ann") }
    planner.record("ann", "a", reward)
  }

  expect planner.curve("a")?.steps == [
    Step { rest: 20, reward: 2.0, responses: 1 },
    Step { rest: 60, reward: 7.0, responses: 1 },
    Step { rest: 102, reward: 9.0, responses: 1 },
  ]
}

test "an option whose full rest is within its minimum is fully recovered whenever it's ready" {
  full_rest = each(0..=2)
  var planner = Planner()
  planner.add_option("soup", min_rest: 2, full_rest: full_rest)
  planner.record("ann", "soup", 4.0)
  for _ in 0..2 { planner.skip_turn("ann") }
  planner.record("ann", "soup", 2.0)
  expect planner.curve("soup")?.steps == [Step { rest: full_rest, reward: 3.0, responses: 2 }]
}

test "a choice that came too early is still recorded" {
  var planner = planner_with([("soup", 3)])
  planner.record("ann", "soup", 1.0)
  planner.skip_turn("ann")
  planner.record("ann", "soup", 0.0)
  expect planner.rest("ann", "soup") == 0
}

test "a refused call changes nothing" {
  var planner = planner_with([("soup", 1)])
  planner.record("ann", "soup", 1.0)
  before = planner

  bad = each(F64.infinity(), -F64.infinity(), 0.0 / 0.0, 1e101)
  expect planner.record("ann", "soup", bad) fails :bad_reward(_)
  expect planner.record("bob", "pie", 1.0) fails :unknown_option("pie")
  expect planner.record_choice("bob", "pie") fails :unknown_option("pie")
  expect planner.record_response(Receipt { option: "soup", rest: 0 }, bad) fails :bad_reward(_)
  expect planner.record_response(Receipt { option: "pie", rest: 0 }, 1.0) fails :unknown_option(
    "pie"
  )
  expect planner.remove_option("pie") fails :unknown_option("pie")
  expect planner.add_option("soup", 5) fails :duplicate_option("soup")
  expect planner.curve("pie") fails :unknown_option("pie")
  expect planner == before
}

test "a report with both a bad reward and an unknown option is refused for the reward" {
  var planner = planner_with([("pie", 0)])
  receipt = planner.record_choice("ann", "pie")
  planner.remove_option("pie")
  save = json.encode(planner)

  expect planner.record("ann", "pie", 1e101) fails :bad_reward(_)
  expect planner.record_response(receipt, 1e101) fails :bad_reward(_)
  expect json.encode(planner) == save
}

expect "{Problem.unknown_option("pie")}" == `there's no option named "pie"`
expect "{Problem.duplicate_option("pie")}" == `there's already an option named "pie"`

expect "{Problem.bad_reward(1e101)}"
  == "a reward must be from -1e100 to 1e100, but this one is 1e+101"

test "the most extreme rewards and exploration still give a sound plan" {
  var planner = Planner(lookahead: 3, exploration: each(0.0, 1e100))
  for (option, reward) in [("liver", -1e100), ("pie", 1e100)] {
    planner.add_option(option, min_rest: 1, full_rest: 0)
    planner.record("bob", option, reward)
  }

  planner.record("bob", "liver", -1e100)
  expect menu(planner, "ann") == "pie liver pie"
}

test "a late response to a removed option is refused until the option is added again" {
  var planner = planner_with([("soup", 0)])
  receipt = planner.record_choice("ann", "soup")
  planner.remove_option("soup")
  expect planner.record_response(receipt, 1.0) fails :unknown_option("soup")

  planner.add_option("soup", full_rest: 2)
  planner.record_response(receipt, 1.0)
  expect planner.curve("soup")?.steps == [Step { rest: 2, reward: 1.0, responses: 1 }]
}

test "a late response counts for the rest that its choice had, and takes no turn" {
  var planner = planner_with([("soup", 0)])
  first = planner.record_choice("ann", "soup")
  second = planner.record_choice("ann", "soup")
  planner.skip_turn("ann")
  expect planner.curve("soup") is none

  planner.record_response(second, 2.0)
  planner.record_response(first, 7.0)
  expect planner.first_rewards("soup", 2) == [2.0, 7.0]
  expect planner.rest("ann", "soup") == 1
}

test "a receipt that's reported twice counts twice" {
  var planner = planner_with([("soup", 0)])
  receipt = planner.record_choice("ann", "soup")
  for reward in [4.0, 8.0] { planner.record_response(receipt, reward) }
  expect planner.curve("soup")?.steps == [Step { rest: 100, reward: 6.0, responses: 2 }]
  expect planner.rest("ann", "soup") == 0
}

test "names are compared exactly, even after a save" {
  var planner = planner_with([("soup", 1), ("Soup", 1)])
  planner.record("ann", "soup", 5.0)
  planner = reopened(planner)
  expect planner.rest("ann", "soup") == 0 and planner.rest("ann", "Soup") is none
  expect planner.plan("ann").next == :use("Soup")
  expect planner.rest("Ann", "soup") is none
  expect planner.record("ann", "SOUP", 5.0) fails :unknown_option("SOUP")
}

expect Planner(2).plan("ann") == Plan { next: :none_ready, rotation: [:none_ready, :none_ready] }

test "with nothing learned, the options take turns" {
  expect menu(planner_with([("a", 0), ("b", 0), ("c", 0)]), "ann") == "a b c a b"
}

test "the answer says when none is ready, until enough turns have been skipped" {
  var planner = planner_with([("soup", 2)])
  planner.record("ann", "soup", 1.0)
  expect menu(planner, "ann") == "- - soup - -"
  expect planner.plan("bob").next == :use("soup")

  planner.skip_turn("ann")
  expect planner.plan("ann").next == :none_ready
  planner.skip_turn("ann")
  expect planner.plan("ann").next == :use("soup")
}

test "the favorite is saved even though it's the best right now" {
  lookahead = each(1, 4)
  var planner = Planner(lookahead, exploration: 0.0)
  planner.add_option("pizza", full_rest: 1)
  planner.add_option("salad", full_rest: 1)
  for (option, reward) in [("salad", 4.0), ("pizza", 20.0), ("pizza", 5.0)] {
    planner.record("ann", option, reward)
  }

  expect menu(planner, "ann") == if lookahead == 1 { "pizza" } else { "salad pizza salad pizza" }
}

test "an option that's added later is tried next" {
  var planner = planner_with([("soup", 0)])
  for _ in 0..20 { planner.record("ann", "soup", 1.0) }
  planner.add_option("stew")
  expect planner.plan("ann").next == :use("stew")
}

test "two newcomers go in the order that earns more, whichever was added first" {
  var planner = Planner(lookahead: 3, exploration: 0.0)
  planner.add_option("liver")
  planner.add_option("pie", min_rest: 99)
  planner.record("ann", "liver", 0.0)
  planner.record("ann", "pie", 10.0)

  // The soup can come round again in the third turn, but only if it goes first.
  var newcomers = [("stew", 5), ("soup", 1)]
  if each(false, true) { newcomers.reverse() }
  for (name, rest) in newcomers { planner.add_option(name, min_rest: rest, full_rest: rest) }
  expect menu(planner, "ann") == "soup stew soup"
}

test "a newcomer waits only to avoid an empty turn" {
  var planner = planner_with([("soup", each(0, 1))])
  planner.record("bob", "soup", 1.0)
  planner.add_option("stew", min_rest: 9)
  expect menu(planner, "ann")
    == if planner.min_rest("soup") == 0 {
      "stew soup soup soup soup"
    } else {
      "soup stew soup - soup"
    }
}

test "a new option isn't repeated while its first response is on its way" {
  var planner = planner_with([("soup", 0), ("pie", 0)])
  for _ in 0..20 {
    planner.record("ann", "soup", 1.0)
    planner.record("ann", "pie", 0.0)
  }

  planner.add_option("stew")
  planner.record_choice("ann", "stew")
  expect planner.plan("ann").next == :use("soup")
}

test "an option that awaits its first response recovers from the worst score to the best" {
  var planner = Planner(lookahead: 1, exploration: 0.0)
  for (option, reward) in [("soup", 6.0), ("liver", 0.0), ("pie", 10.0)] {
    planner.add_option(option, min_rest: if option == "pie" { 99 } else { 0 })
    planner.record("ann", option, reward)
  }

  planner.add_option("stew", full_rest: 4)
  planner.record_choice("ann", "stew")

  // The stew is worth 0, 5 and then about 7. The pie isn't ready, so it only has to beat the soup.
  for expected in ["soup", "soup", "stew"] {
    expect menu(planner, "ann") == expected
    planner.skip_turn("ann")
  }
}

test "a removed option isn't planned, and still has to rest if it comes back" {
  var planner = planner_with([("soup", 0), ("stew", 0)])
  planner.record("ann", "soup", 1.0)
  planner.remove_option("soup")
  expect menu(planner, "ann") == "stew stew stew stew stew"

  planner.remove_option("stew")
  planner.add_option("soup", min_rest: 2)
  expect menu(planner, "ann") == "- - soup - -" and planner.curve("soup") is none
}

test "ties still go by the order of adding after a removal" {
  var planner = planner_with([("a", 0), ("b", 0), ("c", 0), ("d", 0)])
  planner.remove_option("a")
  planner.add_option("a")
  expect menu(planner, "ann") == "b c d a b"
}

type MinRest = Int where 0 <= it <= 4
type Event = follow_plan(Diner, i8) | overrule(Diner, Dish, i8) | skip(Diner)

// The model is just each diner's list of turns, with "-" for an empty one.
fn rest_in(history: [Text], dish: Dish) -> Int? {
  history.reversed().find_where(name => name == dish.name)
}

test "plans and rests agree with each audience's own history" (
  min_rests: [MinRest; 3],
  events: List<Event>,
) {
  var planner = planner_with(Dish.all.map(dish => (dish.name, Int(min_rests[Int(dish)]))))
  var histories = List.filled(2, List<Text>())
  for event in events {
    (diner, name, reward): (Diner, Text, i8) = match event {
      :follow_plan(who, liking) =>
        (who, if planner.plan(who.name).next is :use(next) { next } else { "-" }, liking)
      :overrule(who, dish, liking) => (who, dish.name, liking)
      :skip(who) => (who, "-", 0)
    }

    if name == "-" {
      planner.skip_turn(diner.name)
    } else {
      planner.record(diner.name, name, F64(reward))
    }

    histories[Int(diner)].push(name)

    for each_diner in Diner.all {
      var history = copy histories[Int(each_diner)]
      for dish in Dish.all {
        expect planner.rest(each_diner.name, dish.name) == rest_in(history, dish)
      }

      for planned in planned_names(planner, each_diner.name) {
        ready = Dish.all.filter(dish => (rest_in(history, dish) else 99) >= min_rests[Int(dish)])
        expect if planned == "-" {
          ready.is_empty()
        } else {
          ready.any(dish => dish.name == planned)
        }

        history.push(planned)
      }
    }
  }
}

test "the longest minimum rest means once only" {
  var planner = planner_with([("welcome", 1 << 56)])
  expect menu(planner, "ann") == "welcome - - - -"
  planner.record("ann", "welcome", 1.0)
  expect menu(planner, "ann") == "- - - - -"
}

test "a long playlist is planned at the longest lookahead" {
  var planner = Planner(lookahead: 8)
  for song in 0..2000 {
    planner.add_option("{song}", min_rest: 100)
    planner.record("ann", "{song}", F64(song))
  }

  expect menu(planner, "bob") == "1999 1998 1997 1996 1995 1994 1993 1992"
  expect menu(planner, "ann") == "1899 1900 1901 1902 1903 1904 1905 1906"
}
