# Reviews

## 2027-01-09, of 805da3a
Two small bugs. No plan broke a minimum rest, a bar or a booking, and no call with arguments in range panicked.

### Bugs
**1. A planner that was saved inside a caller's record opens only inside the same kind of record.** Take `p = Planner()`, `p.add_option("fish", 2)` and `p.record("ann", "fish", 9.0)`. With `data Canteen is Json { planner: Planner }`, as in tests/saves.tests, write `text = json.encode(Canteen { planner: p })`.
- Right: the planner opens. Rule 7 in NOTES.md says that every save that a planner writes is read back, and README.md says that one whose options have no `stet_version`, like this one, still opens.
- Seen: `json.parse(text).at("planner").decode<Planner>()` fails with `"planner": has contents that aren't allowed`. So does `json.decode<Canteen>(text)` once the caller gives the record `is_saved = true`, which Stet's guide asks of a file's type before a release.
- The other way fails too. `json.encode(p)`, put in as the `planner` of the plain Canteen, is refused with `"planner.options.*.stet_version": isn't a version that can be read here`.
- Nothing is lost, since each text opens in the way that it was written. But neither the message nor README.md says so.

**2. The order in which the same ratings came settles a tie.** With `Planner()`, add tea and then coffee, with no minimum rests. Three audiences have tea and give it 1, 2 and 4. Three others have coffee and give it 4, 2 and 1. Plan for Ann, who has had nothing.
- Right: tea, coffee, tea, coffee, tea. Both have the same responses at the same rest, and NOTES.md gives a tie to the one that has rested longest, and then to the one added first. That's the plan if coffee's come as 1, 2 and 4.
- Seen: coffee five times. The curves read 2.333333333333333 and 2.3333333333333335.
- With exploration 0, clicks of 0, 0, 1 against 1, 0, 0 do the same.

### For the owner to decide
Each of these was seen. README.md or NOTES.md already names most of them.
- **A long playlist that recovers slowly can do much worse than playing it in order.** README.md's "three things" don't cover this. With the default settings, 500 songs worth 5 to 10 after a rest of 90 and nothing before it, rated with noise of up to ±2, earned 3.9 a turn over 4,000 turns and 5.9 over 30,000. In order they earn 7.5. With an even recovery over the 90 turns, they earned 7.0 and 8.1.
- **A booking can be lost without a refusal.** Only `can_be_kept` shows it. Fish has a minimum rest of 2 in each of these.
  - Plan fish for now, book it for turn 1, and then report the planned fish. Or book turn 3, plan fish, raise its minimum to 3, and then report it.
  - Book it for turn 1, bar it in that turn, follow one plan, and lift the bar.
  - Use it, book it for turn 2, bar it for everyone, raise its minimum to 4, and lift the bar.
- **Bookings that can't be kept can stop a longer minimum.** With fish booked for Ann's turns 1 and 4 and then barred for her, a minimum of 3 is refused for everyone. This is NOTES.md's open question.
- **A save can lose bars and still open.** Without its `calendars`, Ann is served the fish that was barred for her, and without its `barred`, the pasta that was barred for everyone. The release before bars drops both. A changed reward opens too, and sorting a save's keys, as some databases do, changes who wins ties.
- **A late response can bring a wild reward back.** A receipt from before a removal put 1,000,000 in the curve of the option that was added again. A receipt that's reported twice counts twice.

### What else was tried
Most of it was through a separate program that added the package with `stet add`.
- 1.2 million searches against a full search, with lookaheads of 2 to 8, many ties, negative scores and turns that few options can fill. All agreed, ties included.
- 400 random planners from two earlier releases, each saved alone and inside a plain record. All opened with the same curves and plans. No save that was cut short opened.
- Rests and turns of 2^56, rewards of ±1e100, NaN and infinity, an exploration of 1e100, and names that are empty, hold control characters or are `stet_version`.
- Learning, on seven playlists with four shapes of recovery, with and without noise, and with one audience or ten.
- Size: a save of 1.15 GB read back in under 4 s. With 100,000 barred audiences, raising 1,000 minimums took 1.4 s. The slowest was reading back 100,000 bookings with minimum rests of 50,000, in under 10 s.
- In a scratch copy, a bar for everyone was made to bar nothing, and all 184 claims were still proved. So that part is only tested.
