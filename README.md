# rotation
Playlists, menus and reminders go stale when the best one is used every time. This Stet package learns how each option's reward fades with repetition and recovers with rest, and plans a short rotation that doesn't wear out the favorites. You tell it what each audience had and how well that went, and it tells you what to use next.

## Getting started
Add it to your program with `stet add PATH/TO/THIS/FOLDER choices/rotation`. Then add your options, and in each turn ask for a plan and report what you did:

```stet
import choices/rotation { Planner }

fn main() {
  var planner = Planner()
  planner.add_option("pizza", min_rest: 2)
  planner.add_option("salad", min_rest: 2)

  for _ in 0..4 {
    match planner.plan("ann").next {
      :use(dish) => {
        Console.print(dish)
        rating = if dish == "pizza" { 9.0 } else { 6.0 }  // Ann's response. Higher is better.
        planner.record("ann", dish, rating)
      }
      :none_ready => {
        Console.print("nothing is ready")
        planner.skip_turn("ann")
      }
    }
  }
}
```
That prints `pizza`, `salad`, `nothing is ready` and `pizza`. In [demo/main.stet](demo/main.stet), a canteen learns four dishes' curves from a year of noisy ratings. Build it with `stet build demo/main.stet -o tmp/demo`, and run `tmp/demo`.

Time is counted in turns, and each audience has its own. Every choice that you report takes one, and so does `skip_turn`. To count in days, take or skip one turn a day. An option's **rest** is the number of that audience's turns since its last use, so `min_rest: 1` means never twice in a row. Nothing rests unless turns pass, so call `skip_turn` when none is ready.

## How it decides
Each option has a **curve** of reward against rest, which is the closest fit to its responses that never falls (isotonic regression). All audiences teach the same curves, so if their tastes differ, give each its own planner.

An option's score is its curve plus a bonus for exploring, which shrinks as responses come in. One with no responses is assumed to recover from the worst of the others' scores to the best. The planner looks five turns ahead by default, and picks among the rotations that are allowed by these rules, in order:
1. It leaves the fewest turns empty.
2. It starts with a **newcomer**, which is an option with no responses that this audience has never had.
3. It starts with a **retry** of an option that has gone unused for a long time.
4. It earns the highest total, counting each turn as 0.9 of the one before. This also decides which of several newcomers or retries goes first.

It uses no clock and no randomness. Read [where it does poorly](#where-it-does-poorly) if your options take long to recover.

## What's proved, and what's only tested
The main rules are proved for every call that doesn't panic, on a new planner or one that was read from a save:
- No option is planned before its minimum rest has passed. Both the reported choices and the rotation's own earlier turns count as uses.
- A turn is `:none_ready` exactly when no option is ready. One is ready once it has had its minimum rest, unless a [bar or a booking](#bars-and-bookings) stops it.
- A fitted curve never falls as rest grows, whether you read it by `reward_at` or by `steps`.
- One audience's choices never change another audience's rests.
- A call that's refused changes nothing.
- A planner or a receipt that's saved by itself reads back the same, with the options in the same order.

The proofs say which plans are allowed. **It's only tested that the planner picks the best of those, that a curve is the closest fit, and that it learns.** [The last section](#the-checks-in-full) lists the other proofs and tests, and where each stops.

## Bars and bookings
A **bar** keeps an option out of plans, and a **booking** puts it in one turn. This canteen uses both:

```stet
import choices/rotation { Planner }

fn print_week(canteen: Planner, diner: Str) {
  week = canteen.plan(diner).rotation.map(choice => if choice is :use(dish) { dish } else { "-" })
  Console.print("{diner}: {week.join(" ")}")
}

fn main() {
  var canteen = Planner()
  dishes = [("fish", 2, 9.0), ("beef", 1, 8.0), ("pasta", 1, 6.0), ("soup", 1, 3.0)]
  for (dish, min_rest, rating) in dishes {
    canteen.add_option(dish, min_rest)
    canteen.record("tom", dish, rating)
  }

  // It's Monday, which is turn 0.
  canteen.bar("ann", "beef")  // Ann is a vegetarian.
  canteen.bar("ann", "fish")
  canteen.bar_turns("bob", "beef", first: 0, last: 1)  // Bob wants no beef until Wednesday.
  print_week(canteen, "ann")  // ann: pasta soup pasta soup pasta
  print_week(canteen, "bob")  // bob: fish pasta beef fish beef

  canteen.book("bob", "fish", turn: 4)  // Friday is fish day, so Thursday can't be.
  print_week(canteen, "bob")  // bob: fish pasta beef pasta fish

  canteen.bar_for_everyone("pasta")  // It's sold out, and keeps its curve.
  print_week(canteen, "ann")  // ann: soup - soup - soup
}
```
Turns are numbered from the audience's coming one, which is 0. A bar or a booking stays with its turns as they draw near, and is gone once they've passed, whatever you reported.

An option is **ready** in a turn if it's rested, isn't barred and isn't held back for a booking. It's held back whenever a use would leave it short of its minimum rest in the booked turn, even if that's beyond the lookahead, or a turn is left empty. A booked turn counts in a rotation's total, at the rest that its option would have.

A barred option keeps its curve, goes on resting and can still be reported. A later bar, or a use that you report off the plan, can stop a booking from being kept. Plans ignore it for as long as that's so, but it still counts when another booking is checked. Plan again after you make a booking or raise a minimum rest, since following an earlier plan can spoil a booking.

## Calls
| Call | What it does |
|-|-|
| `Planner(lookahead: 5, exploration: 0.5)` | Plans 1 to 8 turns ahead. More `exploration` tries doubtful options and rests more often, and 0 trusts the curves as they are, with no retries or waits. |
| `add_option(name, min_rest: 0, full_rest: none)` | Adds an option. After `full_rest` turns it counts as fully recovered, as it does for a first use. That's `min_rest + 100` unless you say. Recovery beyond the full rest is never learned. |
| `plan(audience)` | Returns `next`, and the `rotation` that it begins. Each is `:use(name)` or `:none_ready`. It changes nothing, so report what you do, and plan again each turn. |
| `record(audience, option, reward)` | Reports a choice and its response. The reward can be in any unit, from -1e100 to 1e100. |
| `record_choice(audience, option)` | Reports a choice now, and returns a receipt for its response. |
| `record_response(receipt, reward)` | Reports that response later. A receipt that's reported twice counts twice. Report "no click" too, as 0. |
| `skip_turn(audience)` | Lets a turn pass with nothing chosen. |
| `rest(audience, option)`, `min_rest(option)` | Return the rest so far (none if it was never used), and the minimum (none for an unknown option). |
| `curve(option)` | Returns the fitted curve, or none before any response. Read it with `reward_at(rest)` or `steps`. |
| `set_min_rest(option, min_rest)` | Changes the minimum rest at once, for all audiences, counting from the uses already reported. **The full rest doesn't follow it,** even if that came from the default or is now shorter. |
| `remove_option(name)` | Removes an option, forgets its rewards and cancels its bookings. Its rests and bars apply if it's added again, so **its rests stay in a save for good.** |
| `bar(audience, option)`, `bar_for_everyone(option)` | Bar an option until you lift the bar. Everyone includes future audiences. Bars add up, and barring twice is no error. |
| `bar_turns(audience, option, first, last)` | Bars it from a first turn to a last, both included. |
| `lift_bars(audience, option)`, `lift_bar_for_everyone(option)` | Lift all of the audience's own bars on the option, or just the bar for everyone. Lifting what isn't there is no error. |
| `book(audience, option, turn)`, `cancel_booking(audience, turn)` | Book a turn, or cancel its booking if it has one. |
| `bookings(audience)` | Lists them soonest first, each with its `turn`, its `option` and whether it `can_be_kept`. |

A call that's refused fails with a `Problem`:
- A report fails with `:bad_reward` if its reward is out of range, even if its option is unknown too.
- Otherwise `:unknown_option` is the first reason for a report, a change, a removal, a bar, a lift, a booking or `curve`. Adding a name twice fails with `:duplicate_option`.
- `bar_turns` fails with `:backward_turns` if its last turn is before its first.
- `book` fails with the first that applies of `:already_booked`, `:barred` and `:too_little_rest`. The minimum rest has to fit after the audience's last use, and on both sides between this and its other bookings of the option.
- `set_min_rest` fails with `:booking_in_the_way(audience, turn)` if the new minimum wouldn't fit between an audience's last use and a booking that can be kept, or between any two of its bookings of the option. Cancel the one that it names, and try again.

A `lookahead`, an `exploration`, a rest or a turn that's out of range, such as a negative one, panics.

## Where it does poorly
The plan is the best for the turns that it covers, which isn't always the best in the long run. Faint signals take a while: with clicks on about 1 turn in 20, it took thousands of turns to beat taking the options in order. These four things can leave it no better than that, or worse:
- **A `full_rest` that's too short wears out the favorites,** so give one that covers the whole recovery. Over 3,000 turns of 50 songs that need 30 turns to recover, a `full_rest` of 10 earned 4.8 a turn, against 7.45 in order and 7.67 with the default.
- **A recovery that takes about as long as the whole playlist is hard to plan for.** Over 3,000 turns, 50 songs that need 60 turns earned 9% less than they would in order, and 100 songs that need 100 earned 22% less.
- **A long playlist that recovers slowly can earn half of what it would in order,** since each song has to find out for itself that short rests are no good. Over 4,000 turns with noisy ratings, 500 songs that were worth nothing before a rest of 90 earned 3.6 to 3.9 a turn, against 7.5 in order. **The cure is a minimum rest.** With a `min_rest` of 90, they earned 9.0 to 9.1.
- **One wild reward makes it explore everything.** After 1,000,000 among ratings of 1 to 10, it chooses about evenly for thousands of turns. **The cure is to remove that option and add it again,** which keeps the other curves and everyone's rests. It cancels the option's bookings, so make them again. A late response to a choice from before the removal is refused while the option is gone, but counts once it's added again, so don't report one that's wild.

## Saving a planner
To keep a planner or a receipt between runs, use `json.encode(planner)` and `json.decode<Planner>(text)`.

You can also save a planner inside a record of your own. However it was saved, it opens by itself, and inside a record that says `is_saved = true`. **One that was saved by itself, or in such a record, doesn't open inside a plain record,** since Stet refuses its options' `stet_version` there. Mark your record as saved, or read that field by itself:

```stet
import json { Json }
import choices/rotation { Planner }

data Canteen { planner: Planner }
Canteen is Json { is_saved = true }  // This opens a planner however it was saved.

fn open_canteen(text: Str) -> Canteen { json.decode<Canteen>(text) }

// So does this, and your record can stay plain.
fn open_planner(text: Str) -> Planner { json.parse(text).at("planner").decode<Planner>() }
```

### Formats
There have been four formats of save, and all of them still open, with each option's full rest as it was saved.

| Format | What it has |
|-|-|
| First | It has one `spread` for all the options, which measures how widely their rewards vary. |
| Second | Each option has a `spread` of its own. Releases that wrote the first format can't read this or the later ones. |
| Third | It adds bars and bookings. **Don't go back to an earlier release once you use them,** since one that wrote the second format drops them without a word. |
| Fourth | It adds the responses that each option is waiting for, which earlier releases drop. This is the one that's written today. |

The rewards in a first-format save count toward exploration as one lot, until any option that had some of them is removed, whether before the save or after. Then none of them does, though they stay in the other options' curves. So the cure for a wild reward works there too.

If your program has run `stet accept` on a record that holds a planner, an update may ask you to run it again, or to vouch for `Planner:same`.

### Damaged saves
Decoding refuses an option whose responses are missing, a number that's out of range, responses beyond an option's full rest, counts that don't add up, and bookings that are too close together or of an unknown option. A save has no checksum, so other damage goes unnoticed, such as a changed reward, or having all its bars, bookings or waits cut out.

Missing responses can go unnoticed too, if their option has no `stet_version` and they all came in a first-format save. The option then has no curve. That applies to the earliest saves, and to a planner from a plain record that's read in another way.

## Fine print
### Retrying an unlucky option
An option is retried, whatever its score, once it has rested 40 turns for each option that there is, times the tries that it has had. Of three dishes, one that was rated once is retried after 120 turns, then after 240 more, and so on, at any exploration above 0. Its tries are its responses, and any choices of it since the latest one, so a retry counts even if it's never answered. An audience that has never had the option counts all the options' tries, divided by that option's, as its rest. A retry gives way to a minimum rest, a bar or a booking like any other choice.

The limit is that it's slow, and the poor rating still counts. Among 50 options, the first retry takes 2,000 turns. Among three, with the others at 4 stars, a curry that got a 1 and then 5s took 365 turns to become the favorite.

### Waiting for a late response
Once an option is used at a rest that has had no responses, it's assumed to need its rest until a response at that rest comes, or 50 turns have passed. Meanwhile, each rest that has had no responses scores as the next shorter one that has. If there's none shorter, the option is assumed to recover from the worst score, and rests of 0 to 2 score below that. The wait is shared by all audiences, and each one's turns count toward the 50 when it next has the option.

The wait only lowers scores, so the option is still used if it's booked or nothing else is ready. Three reminders were worth 9, 8 and 7 after a rest of 2, and nothing after 0. Over 100 turns they earned 7.7 a turn with responses 0, 7 or 14 turns late, and 7.8 with responses 30 turns late, against 8.0 in order.

A response that never comes costs the whole 50 turns, so report every one that you can. The limit is that one response ends the wait. If it's misleading, or a high exploration doubts it, that rest can be repeated until more come in. With responses 14 turns late, the reminders earned 6.7 at an exploration of 1, and 6.4 at 2.

### Ties
A tie goes to the option that scores more now, then the one that has rested longest, and then the one that was added first.

The same ratings at the same rests tie in any order if they're clicks, or whole or half numbers, and their sizes add up to no more than 10^14 for an option. Other fractions, such as 0.1, are rounded as they're added, so their order can settle a tie. Report those in a smaller unit, as whole numbers. A mean that an earlier release saved keeps its rounding.

### Speed
A report takes under 1 µs. A plan takes under 1 ms for 1,000 options, or 10 ms with a lookahead of 8, and under 0.1 s for 100,000. Those 100,000 take 1 s once each has responses at 101 different rests.

Each removal goes through all the options and bookings, so removing 40,000 options one by one takes about 4.5 s. Raising a minimum rest goes through all the bookings. An audience's own bars and bookings slow its plans and reports, and so do bars that leave few options for a plan's last turns. Making or reading back a booking slows as its minimum rest and the audience's bookings both grow, and listing bookings slows as their option gets more bars.

## The checks in full
### What else is proved
These too hold for every call that doesn't panic. They have two limits:
- A bar for everyone is proved to stay until it's lifted. That plans and bookings treat it as a bar is only tested.
- The three rules marked † are proved for reports made by `record_choice` and `record_response`. With `record`, which calls those two, they're only tested.

**Plans**
- No option is planned in a turn in which it's barred. No booking, retry or wait makes an exception to that, or to the main rules above.
- Planning ends, with a choice for each turn of the lookahead, and no index or number in the search goes out of range.
- However many options there are, each step of the search picks from at most 36.

**Curves and rests**
- A curve counts all of its option's responses. If their means already rise from each rest to the next, its steps are just those means.
- Each response that you report counts once, for its own option, at the rest that its choice had. A first use, or a rest beyond the full one, counts as the full rest.
- An option's full rest is the one you gave, or else the `min_rest` that it was added with plus 100 (just that `min_rest` if the sum would pass 2^56).
- A reported choice sets that option's rest to 0, and adds one to the audience's other rests. A skipped turn adds one to them all. No other call changes anyone's.

**Bars and bookings**
- Each booking that can be kept is planned in its turn, and its option isn't used while it's held back for it.
- If you follow an audience's plans, and report each choice straight after planning it, an accepted booking is planned when its turn comes, unless you cancel it, bar its option in that turn or remove the option. †
- A bar, a lift, a booking or a cancellation changes just the bars or the booking that it names, and no curve or rest.
- A choice or a skip brings that audience's bars and bookings one turn nearer, and nobody else's. They're gone once their turns have passed.
- The list of bookings has them all, soonest first, and says rightly whether each can be kept.

**Changing the options**
- Adding, removing or responding to an option leaves the other options' settings and responses alone.
- Changing a minimum rest changes nothing else, not even the options' order. Every booking that could be kept still can be.
- After that change, the planner is just as if the option had been added with the new minimum and the same full rest, where the only calls in between are additions, skips and reports. †
- A removal cancels its option's bookings and no others, and lifts no bar.
- After a removal, the planner is just as if that option's responses had never been reported, whatever other calls were made. That covers responses since the planner was made or read. †

**Refusals**
- A report, a bar, a lift, a booking or a new minimum rest is refused exactly when one of the reasons under [Calls](#calls) applies. A booking gives the first reason, and a new minimum names a booking that's in the way. No booking stops the same minimum or a shorter one.

### What's only tested
- Each step of a curve is the mean of its responses, and the curve is the closest fit by the textbook formula.
- No rotation beats the plan. A slow model works out the scores, retries and waits from every report, and lists every rotation, from 6 options over 3 turns to 2 options over 8, with and without bars and bookings. The order of ties is tested against a full search on made-up scores.
- It rests a favorite, copes with noise and tries new options. With the default settings, it beats playing in order on six playlists that have songs to spare.
- An unlucky option is retried and a poor one rarely, for one audience or many, even if responses are late or never come.
- A rest of 0 or 1 isn't tried again before a response has shown how it goes, with three to eight options, one or two audiences and responses up to 29 turns late.
- The same whole or half ratings tie in any order.
- A removal forgets the rewards that were in a save, and plans after changing several minimum rests are those of a planner that always had them.
- One audience's bars and bookings change no other audience's plans.
- A report with both a bad reward and an unknown option is refused for the reward.
- Each format of save opens, a planner inside your own record reads back the same, and saving after every turn changes no choice. How the first format's rewards count toward exploration, and which fields a save can't do without, are only tested too.
- With 100,000 options, a plan takes under 10 s however many are resting, and booking and barring them all, saving and planning takes under 20 s. Making 200,000 bookings of one option and raising its minimum rest takes under 10 s.

### What's checked at run time
A save is checked as it's decoded, and it's proved that no call leaves a planner in a state that those checks refuse. Indexes and number ranges in fitting and scoring are checked as they run, and so is the limit of 2^56 on each count of turns or responses.
