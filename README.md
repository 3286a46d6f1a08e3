# rotation
Playlists, menus and reminders go stale when the best one is used every time. This Stet package learns how each option's reward fades with repetition and recovers with rest, and plans a short rotation that doesn't wear out the favorites.

Add it to your program with `stet add PATH/TO/THIS/FOLDER choices/rotation`, and then:

```stet
import choices/rotation { Planner }

fn main() {
  var planner = Planner()
  planner.add_option("pizza", min_rest: 2)
  planner.add_option("salad", min_rest: 2)

  for _ in 0..4 {
    match planner.plan("ann").next {
      :use(dish) => {
        Console.print(dish)
        rating = if dish == "pizza" { 9.0 } else { 6.0 }  // Ann's response. Higher is better.
        planner.record("ann", dish, rating)
      }
      :none_ready => {
        Console.print("nothing is ready")
        planner.skip_turn("ann")
      }
    }
  }
}
```
That prints `pizza`, `salad`, `nothing is ready` and `pizza`. In [demo/main.stet](demo/main.stet), a canteen learns four dishes' curves from a year of noisy ratings. Build it with `stet build demo/main.stet -o tmp/demo`, and run `tmp/demo`.

## Turns and rest
Time is counted in turns, and each audience has its own. Every choice that you report takes one, and so does `skip_turn`. An option's **rest** is the number of that audience's turns since its last use, so it's 0 straight afterward, and `min_rest: 1` means never twice in a row. Nothing rests unless turns pass, so call `skip_turn` when none is ready.

All audiences teach the same curves. If their tastes differ, give each its own planner.

## Bars and bookings
A **bar** keeps an option out of plans, and a **booking** puts it in one turn. This canteen uses both:

```stet
import choices/rotation { Planner }

fn print_week(canteen: Planner, diner: Str) {
  week = canteen.plan(diner).rotation.map(choice => if choice is :use(dish) { dish } else { "-" })
  Console.print("{diner}: {week.join(" ")}")
}

fn main() {
  var canteen = Planner()
  dishes = [("fish", 2, 9.0), ("beef", 1, 8.0), ("pasta", 1, 6.0), ("soup", 1, 3.0)]
  for (dish, min_rest, rating) in dishes {
    canteen.add_option(dish, min_rest)
    canteen.record("tom", dish, rating)
  }

  // It's Monday, which is turn 0.
  canteen.bar("ann", "beef")  // Ann is a vegetarian.
  canteen.bar("ann", "fish")
  canteen.bar_turns("bob", "beef", first: 0, last: 1)  // Bob wants no beef until Wednesday.
  print_week(canteen, "ann")  // ann: pasta soup pasta soup pasta
  print_week(canteen, "bob")  // bob: fish pasta beef fish beef

  canteen.book("bob", "fish", turn: 4)  // Friday is fish day, so Thursday can't be.
  print_week(canteen, "bob")  // bob: fish pasta beef pasta fish

  canteen.bar_for_everyone("pasta")  // It's sold out, and keeps its curve.
  print_week(canteen, "ann")  // ann: soup - soup - soup
}
```
Turns are numbered from the audience's coming one, which is 0. A bar or a booking stays with its turns as they draw near, and is gone once they've passed, whatever you reported.

An option is **ready** in a turn if it's rested, isn't barred and isn't being saved for a booking. It's saved whenever a use would leave it short of its minimum rest in the booked turn, even if that's beyond the lookahead, or a turn is left empty.

A barred option keeps its curve, goes on resting and can still be reported. A later bar, or a use that you report off the plan, can stop a booking from being kept. Plans ignore it for as long as that's so, but it still counts when another booking is checked.

A longer minimum rest never spoils a booking that can be kept. `set_min_rest` is refused if the new minimum wouldn't fit between an audience's last use and such a booking, or between any two of its bookings of the option. The refusal names one booking, so cancel that and try again.

## Calls
| Call | What it does |
|-|-|
| `Planner(lookahead: 5, exploration: 0.5)` | Plans 1 to 8 turns ahead. More `exploration` tries doubtful options and rests more often, and 0 trusts the curves as they are. |
| `add_option(name, min_rest: 0, full_rest: none)` | Adds an option. After `full_rest` turns it counts as fully recovered. That's `min_rest + 100` unless you say. Recovery beyond the full rest is never learned, so give a longer one if the option may still be recovering by then. An option in a save keeps the one that it has. |
| `set_min_rest(option, min_rest)` | Changes the minimum rest at once, for all audiences, counting from the uses already reported. The option keeps its curve, bars, bookings and place in ties. **The full rest doesn't follow the minimum,** even if it came from the default or is now shorter. It fails with `:booking_in_the_way(audience, turn)` if a booking leaves no room for it. A longer minimum goes through all the bookings. |
| `remove_option(name)` | Removes an option, forgets its rewards and cancels its bookings. Its rests are still counted, and its bars apply if it's added again. Each call goes through all the options and bookings. |
| `plan(audience)` | Returns `next`, and the `rotation` that it begins. Each is `:use(name)` or `:none_ready`. It changes nothing, so report what you do, and plan again each turn. |
| `record(audience, option, reward)` | Reports a choice and its response. The reward can be in any unit, from -1e100 to 1e100. |
| `record_choice(audience, option)` | Reports a choice now, and returns a receipt for its response. |
| `record_response(receipt, reward)` | Reports that response later. Until it comes, plans may hold the option back, as below. Report each once, since a receipt that's reported twice counts twice. Report "no click" too, as 0. |
| `skip_turn(audience)` | Lets a turn pass with nothing chosen. |
| `bar(audience, option)`, `bar_for_everyone(option)` | Bar an option until you lift the bar. Everyone includes future audiences. Bars add up, and barring twice is no error. |
| `bar_turns(audience, option, first, last)` | Bars it from a first turn to a last, both included. It fails with `:backward_turns` if the last is before the first. |
| `lift_bars(audience, option)`, `lift_bar_for_everyone(option)` | Lift all of the audience's own bars on the option, or just the bar for everyone. Lifting what isn't there is no error. |
| `book(audience, option, turn)` | Books a turn. It fails with the first that applies of `:already_booked`, `:barred` and `:too_little_rest`. The minimum rest has to fit after the audience's last use, and on both sides between this and its other bookings of the option. |
| `cancel_booking(audience, turn)` | Cancels that turn's booking, if it has one. |
| `bookings(audience)` | Lists them soonest first, each with its `turn`, its `option` and whether it `can_be_kept`. |
| `rest(audience, option)`, `min_rest(option)` | Return the rest so far (none if it was never used), and the minimum (none for an unknown option). |
| `curve(option)` | Returns the fitted curve, or none before any response. Read it with `reward_at(rest)` or `steps`. |

A report, an addition, a change of minimum rest, a removal, a bar, a lift, a booking or `curve` fails with a `Problem` for an unknown option, a duplicate one, a bad reward or a reason above, and then changes nothing. To keep a planner or a receipt between runs, use `json.encode(planner)` and `json.decode<Planner>(text)`. Decoding refuses an option whose responses are missing, a number that's out of range, responses beyond an option's full rest, counts that don't add up, and bookings that are too close together or of an unknown option. A save has no checksum, so other damage, such as a changed reward, goes unnoticed.

Saves keep bars and bookings, and every earlier save opens with none. A save leaves them out when there are none, so one that has had them all cut out opens too. The same goes for what an option is waiting to hear, which earlier releases drop. **Don't go back to the release before bars and bookings once you use them:** it opens such a save, and drops them without a word.

A planner can be saved inside a record of your own. However it was saved, it opens by itself, and inside a record that says `is_saved = true`. **One that was saved by itself, or in such a record, doesn't open inside a plain record,** since Stet refuses its options' `stet_version` there. Mark your record as saved, or read that field by itself:

```stet
import json { Json }
import choices/rotation { Planner }

data Canteen { planner: Planner }
Canteen is Json { is_saved = true }  // This opens a planner however it was saved.

fn open_canteen(text: Str) -> Canteen { json.decode<Canteen>(text) }

// So does this, and your record can stay plain.
fn open_planner(text: Str) -> Planner { json.parse(text).at("planner").decode<Planner>() }
```

If your program has run `stet accept` on a record that holds a planner, it may ask you to vouch for `Planner:same` after an update. Every earlier save still opens.

An old save, whose options have no `spread`, still opens. If it has no `stet_version` either, and lacks an option's responses, that option has no curve. Its rewards count toward exploration as one lot, until any option that had some of them is removed, whether before the save or after. Then none of them counts toward exploration, though they stay in the other options' curves. So the cure for a wild reward, below, works on an old save too. Releases that wrote old saves can't read new ones.

A plain record's options have no version either. So when one is read in another way, cutting out an option's responses goes unnoticed if they all came in an old save.

## How it decides
Each curve is the closest fit to the responses that never falls (isotonic regression). For planning, a rest with few responses gets a bonus, which shrinks as more come in. An option with no responses is assumed to recover from the worst of the others' scores to the best. Of the rotations that keep the minimum rests, the bars and the bookings, the planner picks by these, in order:
1. The fewest empty turns.
2. Starting with a newcomer, which is an option with no responses that this audience has never had.
3. Starting with a retry, as below.
4. The highest total, counting each turn as 0.9 of the one before. A booked turn counts too, at the rest that its option would have. This also decides which of several newcomers or retries goes first.

It uses no clock and no randomness.

### Ties
A tie goes to the option that scores more now, then the one that has rested longest, and then the one that was added first.

The same ratings at the same rests tie in any order if they're clicks, or whole or half numbers, and their sizes add up to no more than 10^14 for an option. Other fractions, such as 0.1, are rounded as they're added, so their order can change a mean's last digits and settle a tie. Report those in a smaller unit, as whole numbers. A mean that an earlier release saved keeps the rounding that it has.

### Retrying an unlucky option
**An option is retried, whatever its score, once it has rested 40 turns for each option that there is, times the tries that it has had.** Of three dishes, one that was rated once is retried after 120 turns, then after 240 more, and so on. Its tries are its responses, and any choices of it since the latest one. An audience that has never had it counts the mean gap between its tries as its rest, which is all the options' tries divided by its own. Any exploration above 0 gives the same waits, and at 0 there are no retries.

If a retry's response is late or never comes, it still counts as a try, and the next one comes after the usual wait. A retry waits for a minimum rest, a bar or a booking like any other choice.

The limit is that it's slow, and the poor rating still counts. Among 50 options, the first retry takes 2,000 turns. Among three, with the others at a steady 4 stars, a curry that got a 3 and then 5s was the favorite after one retry, and one that got a 1 after two, which took 365 turns. One that always got 1 was chosen 6 times in 2,000 turns.

### Waiting for a late response
**Once an option is used at a rest that has had no responses, it's assumed to need its rest until a response at that rest comes, or 50 turns have passed.** Meanwhile, each rest that has had no responses scores as the next shorter one that has, and not the next longer. If there's none shorter, the option is assumed to recover from the worst score, and rests of 0 to 2 score below that. The wait is shared by all audiences, and each one's turns count toward the 50 when it next has the option. At an exploration of 0 nothing waits.

The wait only lowers scores, so the option is still used if it's booked or nothing else is ready. Three reminders that were worth 9, 8 and 7 after a rest of 2, and nothing after 0, earned 7.7 a turn over 100 turns with responses 0, 7, 14 or 30 turns late, against 8.0 in order. None came more than twice in a row. When they didn't tire, the best took all of the last 100 of 500 turns.

If the response never comes, the option is held back for the 50 turns and may then be tried again, so report every response that you can. The limit is that one response ends the wait. If it's misleading, or a high exploration doubts it, that rest can be repeated until more come in: with responses 14 turns late, the reminders earned 6.7 at an exploration of 1, and 6.4 at 2.

### Where it does poorly
The plan is the best for the turns that it covers, which isn't always the best in the long run. Faint signals take a while: in simulations with clicks on about 1 turn in 20, it took thousands of turns to beat taking the options in order.

Four things can leave it no better than taking the options in order, or worse:
- **A `full_rest` that's too short wears out the favorites.** Over 3,000 turns of 50 songs that need 30 turns to recover, a `full_rest` of 10 earned 4.8 a turn, where playing them in order earned 7.45, and the default earned 7.67.
- **A recovery that takes about as long as the whole playlist is hard to plan for.** Over 3,000 turns, 50 songs that need 60 turns earned 9% less than they would in order. When they needed 100 turns, 100 songs earned 22% less, and 150 songs 8% less.
- **A long playlist that recovers slowly can earn half of what it would in order.** Each song has to find out for itself that short rests are no good, and noisy ratings slow that down. 500 songs were worth 5 to 10 after a rest of 90 and nothing before it, and were rated with noise of up to ±2. Over 4,000 turns they earned 3.6 to 3.9 a turn in five runs, against 7.5 in order, and one run of 30,000 turns earned 6.1. **The cure is a minimum rest,** which rules the short rests out. With a `min_rest` of 90 for every song, they earned 9.0 to 9.1.
- **One wild reward makes it explore everything.** It takes any reward in range at its word, so after 1,000,000 among ratings of 1 to 10, it chooses about evenly for thousands of turns. **The cure is to remove that option and add it again.** Every plan is then what it would be if that option's choices had had no responses, apart from the rule above for an old save. The other curves and everyone's rests are kept.

A plan for 1,000 options took under 1 ms, or 10 ms with a lookahead of 8. For 100,000 options it took under 0.1 s, even with most of them resting. It takes longer as options get responses at more rests: with 101 each, the most that the default allows from the minimum rest on, those times were 4 ms, 16 ms and 1 s. A report took under 1 µs. Removing 40,000 options one by one took about 4.5 s.

With 100,000 options, each booked and barred for some turns, a plan took under 0.1 s, and each of that audience's reports about 1 ms. Bars that leave only a few options for the last turns make the search try more, since a poor choice can then be the best, and the worst that was found took 70 ms with a lookahead of 8. Making or reading back a booking takes longer as its minimum rest and the audience's bookings both grow: 100,000 with a minimum rest of 1,000 took 1 s in all. Listing 100,000 bookings of one option that also had 100,000 separate bars took 3 s. Raising a minimum rest took under 1 ms with 100,000 bookings of other options, and 10 ms with 200,000 of its own.

## What's proved
These hold for every call that doesn't panic, on a new planner or one that was read from a save. They have three limits:
- They say which plans are allowed. That the planner picks the best of those is only tested.
- A bar for everyone is proved to stay until it's lifted. That plans and bookings treat it as a bar is only tested.
- The three rules marked † are proved for reports made by `record_choice` and `record_response`. With `record`, which calls those two, they're only tested.

**Plans**
- No option is planned in a turn in which it's barred, or before its minimum rest has passed, even if it's booked or overdue for a retry. Both the reported choices and the rotation's own earlier turns count as uses.
- A turn is `:none_ready` exactly when no option is ready, even while options are waiting for responses.
- Planning ends, with a choice for each turn of the lookahead. No index or number in the search goes out of range, but that isn't proved of the fitting and scoring before it.
- However many options there are, each step of the search picks from at most 36. How long that takes is only tested.

**Curves and rests**
- A fitted curve never falls as rest grows, whether you read it by `reward_at` or by `steps`.
- A curve counts all of its option's responses. If their means already rise from each rest to the next, its steps are just those means. Working out the means, and the fit where they don't rise, are only tested.
- Each response that you report counts once, for its own option, at the rest that its choice had. A first use, or a rest beyond the full one, counts as the full rest.
- An option's full rest is the one you gave, or else the `min_rest` that it was added with plus 100 (just that `min_rest` if the sum would pass 2^56).
- A reported choice sets that option's rest to 0, and adds one to the audience's other rests. A skipped turn adds one to them all. Neither changes another audience's rests, and no other call changes anyone's.

**Bars and bookings**
- Each booking that can be kept is planned in its turn, and its option isn't used while it's being saved for it.
- If you follow an audience's plans, an accepted booking is planned when its turn comes, unless you cancel it, bar its option in that turn or remove the option. † That's proved where you report each choice straight after planning it. A plan from before you made the booking or raised the minimum rest can spoil it, so plan again after those.
- A bar, a lift, a booking or a cancellation changes just the bars or the booking that it names, and no curve or rest.
- A choice or a skip brings that audience's bars and bookings one turn nearer, and nobody else's. They're gone once their turns have passed.
- The list of bookings has them all, soonest first, and says rightly whether each can be kept.

**Changing the options**
- Adding, removing or responding to an option leaves the other options' settings and responses alone.
- Changing a minimum rest changes nothing else: no curve, full rest, rest, bar, booking or other option, and not the options' order. Every booking that could be kept still can be.
- After that change, the planner is just as if the option had been added with the new minimum and the same full rest. † That's proved where the only calls since it was added are additions, skips and reports.
- A removal cancels its option's bookings and no others, and lifts no bar.
- After a removal, the planner is just as if that option's responses had never been reported, whatever other calls were made. † That's proved of responses since the planner was made or read. It's only tested of those in a new save, and an old save has its own rule, above.

**Refusals and saves**
- A refused call changes nothing.
- A report is refused exactly when its option is unknown or its reward is out of range.
- A bar or a lift is refused exactly when its option is unknown or its turns are backward.
- A booking is refused exactly when its option is unknown or one of its three reasons applies, and it gives the first.
- A new minimum rest is refused exactly when its option is unknown or a booking leaves no room for it, and then it names such a booking. No booking stops the same minimum or a shorter one.
- A planner or a receipt that's saved by itself reads back the same, with the options in the same order. Inside a record of your own, that's only tested.

## What's only tested
- That a curve is the closest fit, against the textbook formula, and that each step is the mean of its responses.
- That no rotation beats the plan, by the order above. A model keeps every report, works out the scores from the fitted curves, and lists every rotation, from 6 options over 3 turns to 2 options over 8, with and without bars and bookings. The order of ties is tested against a full search on made-up scores.
- That it learns: it rests a favorite, copes with noise, and tries new options. With the default settings, it beats playing in order on six playlists that have songs to spare.
- That an unlucky option is retried and a poor one rarely, for one audience or many, with steady ratings and with responses that are late or never come. The model above has the rules for retries and waits too.
- That a rest of 0 or 1 isn't tried again before a response has shown how it goes, with three to eight options, one or two audiences and responses up to 29 turns late.
- That the same whole or half ratings tie in any order.
- That a planner opens by itself or in a record that's marked as saved, however it was written, and that saving after every turn changes no choice.
- That a removal forgets rewards when reports are made by `record`, which calls `record_choice` and `record_response`, or a new save comes in between, and that the later plans are then the same.
- That plans after a change of minimum rest are those of a planner that always had it, when reports are made by `record` or several options are changed. The model above has such changes among its bars, bookings and saves too.
- That one audience's bars and bookings change no other audience's plans, and that followed plans serve each booking when reports are made by `record`.
- That an old save is still read, and how its rewards count toward exploration.
- That a new save is refused if an option's responses, or any other field that an old save has, are left out.
- That a plan for 100,000 options, with none, some or all of them resting, takes under 10 s, and that booking and barring them all, saving and planning takes under 20 s. Also, that making 200,000 bookings of one option and raising its minimum rest takes under 10 s.

## What's checked at run time
- A save is checked as it's decoded. It's proved that no call leaves a planner in a state that those checks refuse.
- `lookahead`, `exploration` and the rests and turns that you pass. One that's out of range, such as a negative rest or turn, panics.
- Indexes and number ranges in fitting and scoring, and that no count of turns or responses passes 2^56.
