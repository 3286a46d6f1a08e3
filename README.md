# rotation
Playlists, menus and reminders go stale when the best one is used every time. This Stet package learns how each option's reward fades with repetition and recovers with rest, and plans a short rotation that doesn't wear out the favorites.

Add it to your program with `stet add PATH/TO/THIS/FOLDER choices/rotation`, and then:

```stet
import choices/rotation { Planner }

fn main() {
  var planner = Planner()
  planner.add_option("pizza", min_rest: 2)
  planner.add_option("salad", min_rest: 2)

  for _ in 0..4 {
    match planner.plan("ann").next {
      :use(dish) => {
        Console.print(dish)
        rating = if dish == "pizza" { 9.0 } else { 6.0 }  // Ann's response. Higher is better.
        planner.record("ann", dish, rating)
      }
      :none_ready => {
        Console.print("nothing is ready")
        planner.skip_turn("ann")
      }
    }
  }
}
```
That prints `pizza`, `salad`, `nothing is ready` and `pizza`. In [demo/main.stet](demo/main.stet), a canteen learns four dishes' curves from a year of noisy ratings. Build it with `stet build demo/main.stet -o tmp/demo`, and run `tmp/demo`.

## Turns and rest
Time is counted in turns, and each audience has its own. Every choice that you report takes one, and so does `skip_turn`. An option's **rest** is the number of that audience's turns since its last use, so it's 0 straight afterward, and `min_rest: 1` means never twice in a row. Nothing rests unless turns pass, so call `skip_turn` when none is ready.

All audiences teach the same curves. If their tastes differ, give each its own planner.

## Calls
| Call | What it does |
|-|-|
| `Planner(lookahead: 5, exploration: 0.5)` | Plans 1 to 8 turns ahead. More `exploration` tries doubtful options and rests more often, and 0 trusts the curves as they are. |
| `add_option(name, min_rest: 0, full_rest: none)` | Adds an option. After `full_rest` turns it counts as fully recovered. That's `min_rest + 10` unless you say, and a shorter one is learned faster. |
| `remove_option(name)` | Removes an option and its curve. |
| `plan(audience)` | Returns `next`, and the `rotation` that it begins. Each is `:use(name)` or `:none_ready`. It changes nothing, so report what you do, and plan again each turn. |
| `record(audience, option, reward)` | Reports a choice and its response. The reward can be in any unit, from -1e100 to 1e100. |
| `record_choice(audience, option)` | Reports a choice now, and returns a receipt for its response. |
| `record_response(receipt, reward)` | Reports that response later. Report each once, and report "no click" too, as 0. |
| `skip_turn(audience)` | Lets a turn pass with nothing chosen. |
| `rest(audience, option)`, `min_rest(option)` | Return the rest so far (none if it was never used), and the minimum. |
| `curve(option)` | Returns the fitted curve, or none before any response. Read it with `reward_at(rest)` or `steps`. |

A call fails with a `Problem` for an unknown option, a duplicate one or a bad reward. To keep a planner or a receipt between runs, use `json.encode(planner)` and `json.decode<Planner>(text)`.

## How it decides
Each curve is the closest fit to the responses that never falls (isotonic regression). For planning, a rest with few responses gets a bonus, which shrinks as more come in. The planner then finds the rotation with the highest total, counting each turn as 0.9 of the one before. It uses no clock and no randomness.

The plan is the best for the turns that it covers, which isn't always the best in the long run. Faint signals take a while: in simulations with clicks on about 1 turn in 20, it took thousands of turns to beat taking the options in order.

A plan for 1,000 options took under 1 ms, or 10 ms with a lookahead of 8. For 100,000 options it took about 0.1 s. A report took under 1 µs.

## What's proved
- No option is planned before its minimum rest has passed, counting both the reported choices and the rotation's own earlier turns.
- A turn is `:none_ready` exactly when no option is ready.
- A fitted curve never falls as rest grows.
- A reported choice sets that option's rest to 0, and adds one to the audience's other rests. A skipped turn adds one to them all. Neither changes another audience's rests, and responses, new options and removals change nobody's.
- A report, an addition or a removal that's refused changes nothing.

## What's only tested
- That a curve is the closest fit, against the textbook formula, and that each response counts for the right rest.
- That no rotation scores better than the planned one, against a search of them all.
- That it learns: it rests a favorite, copes with noise, and tries new and unlucky options.
- That a saved planner reads back the same.

Indexes and number ranges that aren't proved are checked at run time. So are `lookahead`, `exploration` and the rests that you pass: one that's out of range, such as a negative rest, panics.
