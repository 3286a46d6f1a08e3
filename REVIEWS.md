# Reviews
Each review says what was so at its commit. Since then, the three bugs below and the late responses have been fixed, apart from one way of reading a save that README.md describes. README.md now warns of the long playlist, and the owner has settled that a booking can stop a longer minimum rest.

## 2027-01-09, of be01607
The code is the same as in the review below, whose two bugs are still open. This one looked where that didn't, and found one more, in the learning. No plan broke a minimum rest, a bar or a booking, and nothing panicked.

### Bugs
**1. One unlucky first rating can shut the best option out for good.** With `Planner()`, add pizza, pasta and curry, each with a minimum rest of 1, and follow Ann's plans. She always gives pizza and pasta 4 stars. She gives her first curry 3, and would give every later one 5.
- Right: curry is tried again, and then takes every other turn. README.md says that the planner "tries new and unlucky options", and spread.stet that "an option that was unlucky at first is tried again in the end".
- Seen: curry is chosen once in 1,000,000 turns. With an exploration of 1 it's once in 100,000 turns, and with 2 it recovers.
- The other ratings needn't be quite steady. With a first curry of 1 star, and one in ten of the others a 3 or a 5, curry had no second try in 20,000 turns, in all of nine runs. With three in ten, it waited from 86 to 1,047 turns. After a first curry of 3, with one in ten, it waited from 28 to 168.

### For the owner to decide
Each of these was seen.
- **Late responses wear out the favorite, for as long as they're late.** Three reminders have the default settings. They're worth 9, 8 and 7 after a rest of 2, half that after 1, and nothing after 0. Each is reported by `record_choice`, and its response 14 turns later. Ann gets the first reminder 16 times in a row, and earns 5.4 a turn over 100 turns, against 8.0 in order and 7.7 with prompt responses.
  - A delay of 7 gives 9 in a row, and one of 30 gives 31. A favorite that was added after 300 turns came 12 times in a row.
  - With a minimum rest of 1 she earns 7.4.
  - It follows from NOTES.md's rule that a curve starts flat, so it isn't listed as a bug. But it's what SPEC.md sets out to avoid, and README.md's "three things" don't warn of it.
- **The cure for a wild reward cancels every audience's bookings of that option.** README.md's table says that a removal does, but the cure's paragraph lists only what's kept.
- **Removed options stay in a save for good.** After 1,000 one-day messages had each gone to 1,000 audiences and been removed, a planner with no options saved as 18 MB. No call forgets those rests, or an audience.
- **A receipt that has lost its `rest` still opens,** as a first use, so its response counts at the full rest.

### What else was tried
All of it was through separate programs that added the package with `stet add`.
- Saves from this release and four earlier ones, written and read in eight ways, such as in a Map, a List or a record that says `is_saved`. Each was also carried through a release in between. This release opened them all with the same curves, minimums and rests. The two oldest refuse its saves, as README.md says.
- 99,000 saves with one or two values changed, cut out or repeated, and a few with repeated keys or counts whose sum overflows. None panicked when it was read, and those that opened could be planned from and saved again.
- 20,000 runs of 400 mixed calls for two audiences, with removals, new minimums and restarts, against a separate ledger. It agreed on which bookings to accept, and all 570,000 that could be kept were served.
- Learning on 1,400 menus of 3 to 20 options. With prompt ratings, each size beat going in order on average, by 2 to 16%. With ratings 50 turns late, five of the seven kinds lost, by 5 to 15%. Clicks from 100 audiences over 60 turns mostly lost too, by 3 to 8%, which fits README.md's warning on faint signals.
- Scaling the rewards by 1e-100 or 1e90, or adding -20 or 1e9, changed no choice in 60 turns. Scaling by 1e-170 did.
- A call to `record` with both an unknown option and a bad reward names the reward. NOTES.md puts an unknown option first, but only speaks of bars and bookings.
- Time: 1,000 removals among 500,000 bookings took 4 s, and a plan for 100 options with responses at 10,000 rests each took 42 ms. A hunt for slow patterns of bars found 55 ms at worst, within README.md's 70.
- `stet release` of a copy passes, and so does `stet prove deps` in a program that has added the package.

## 2027-01-09, of 805da3a
Two small bugs. No plan broke a minimum rest, a bar or a booking, and no call with arguments in range panicked.

### Bugs
**1. A planner that was saved inside a caller's record opens only inside the same kind of record.** Take `p = Planner()`, `p.add_option("fish", 2)` and `p.record("ann", "fish", 9.0)`. With `data Canteen is Json { planner: Planner }`, as in tests/saves.tests, write `text = json.encode(Canteen { planner: p })`.
- Right: the planner opens. Rule 7 in NOTES.md says that every save that a planner writes is read back, and README.md says that one whose options have no `stet_version`, like this one, still opens.
- Seen: `json.parse(text).at("planner").decode<Planner>()` fails with `"planner": has contents that aren't allowed`. So does `json.decode<Canteen>(text)` once the caller gives the record `is_saved = true`, which Stet's guide asks of a file's type before a release.
- The other way fails too. `json.encode(p)`, put in as the `planner` of the plain Canteen, is refused with `"planner.options.*.stet_version": isn't a version that can be read here`.
- Nothing is lost, since each text opens in the way that it was written. But neither the message nor README.md says so.

**2. The order in which the same ratings came settles a tie.** With `Planner()`, add tea and then coffee, with no minimum rests. Three audiences have tea and give it 1, 2 and 4. Three others have coffee and give it 4, 2 and 1. Plan for Ann, who has had nothing.
- Right: tea, coffee, tea, coffee, tea. Both have the same responses at the same rest, and NOTES.md gives a tie to the one that has rested longest, and then to the one added first. That's the plan if coffee's come as 1, 2 and 4.
- Seen: coffee five times. The curves read 2.333333333333333 and 2.3333333333333335.
- With exploration 0, clicks of 0, 0, 1 against 1, 0, 0 do the same.

### For the owner to decide
Each of these was seen. README.md or NOTES.md already names most of them.
- **A long playlist that recovers slowly can do much worse than playing it in order.** README.md's "three things" don't cover this. With the default settings, 500 songs worth 5 to 10 after a rest of 90 and nothing before it, rated with noise of up to ±2, earned 3.9 a turn over 4,000 turns and 5.9 over 30,000. In order they earn 7.5. With an even recovery over the 90 turns, they earned 7.0 and 8.1.
- **A booking can be lost without a refusal.** Only `can_be_kept` shows it. Fish has a minimum rest of 2 in each of these.
  - Plan fish for now, book it for turn 1, and then report the planned fish. Or book turn 3, plan fish, raise its minimum to 3, and then report it.
  - Book it for turn 1, bar it in that turn, follow one plan, and lift the bar.
  - Use it, book it for turn 2, bar it for everyone, raise its minimum to 4, and lift the bar.
- **Bookings that can't be kept can stop a longer minimum.** With fish booked for Ann's turns 1 and 4 and then barred for her, a minimum of 3 is refused for everyone. This is NOTES.md's open question.
- **A save can lose bars and still open.** Without its `calendars`, Ann is served the fish that was barred for her, and without its `barred`, the pasta that was barred for everyone. The release before bars drops both. A changed reward opens too, and sorting a save's keys, as some databases do, changes who wins ties.
- **A late response can bring a wild reward back.** A receipt from before a removal put 1,000,000 in the curve of the option that was added again. A receipt that's reported twice counts twice.

### What else was tried
Most of it was through a separate program that added the package with `stet add`.
- 1.2 million searches against a full search, with lookaheads of 2 to 8, many ties, negative scores and turns that few options can fill. All agreed, ties included.
- 400 random planners from two earlier releases, each saved alone and inside a plain record. All opened with the same curves and plans. No save that was cut short opened.
- Rests and turns of 2^56, rewards of ±1e100, NaN and infinity, an exploration of 1e100, and names that are empty, hold control characters or are `stet_version`.
- Learning, on seven playlists with four shapes of recovery, with and without noise, and with one audience or ten.
- Size: a save of 1.15 GB read back in under 4 s. With 100,000 barred audiences, raising 1,000 minimums took 1.4 s. The slowest was reading back 100,000 bookings with minimum rests of 50,000, in under 10 s.
- In a scratch copy, a bar for everyone was made to bar nothing, and all 184 claims were still proved. So that part is only tested.
