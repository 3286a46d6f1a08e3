# Notes

## Open questions about the spec
**Is it worth opening a planner that was saved by itself inside a plain record?** For now it's refused, and README.md shows how to read it. Stet refuses a version in a plain record, and both ways round that have a price. A reader that's written by hand loses the proof that a save reads back the same. An option with no version of Stet's keeps the proof, but `stet accept` then wants the old saves declared lost, though they open, and a caller's own saved/ records the same types.

## Rules that must always hold
1. No option is chosen in a turn in which it's barred, or before its minimum rest has passed, now or later in the planned rotation, booked or not.
2. If no option is ready, the answer says so, and it never says so while one is ready. An option is ready if it's rested, isn't barred and isn't being saved for a booking.
3. A fitted recovery curve never falls as rest grows.
4. One audience's choices never change another audience's rest counts.
5. A call that's refused changes nothing.
6. A favorite is saved for later when that earns more over the turns that are planned, unless it has to go first as a newcomer or a retry.
7. Every save that a planner writes is read back the same, bars and bookings included, by itself or in a record that's marked as saved, however it was written. Every old one opens with the same options, order, settings, curves and rests, and no bars or bookings. A new one is refused if an option's responses have been left out, unless it came from a plain record and that option has had none outside an old save. Any is refused if it has responses beyond an option's full rest, or more responses than its spreads of rewards have counted.
8. A step of the search takes no longer for more options, however many are resting.
9. Once an option is removed, the rewards that were reported for it make no difference to any plan, however large they were. Rewards that came in an old save are the one exception.
10. Removing an option changes no other option's curve, and nobody's rests. It cancels its own bookings, and lifts no bar.
11. If the plans are followed, every accepted booking is served on its turn, unless it's cancelled, or its option is barred or removed.
12. One audience's bars and bookings change no curve, no rest and no other audience's plans.
13. A bar or a booking stays with its turns as they draw near. Once they've passed it's gone, and takes no room in a save.
14. An audience's bookings of one option are a minimum rest apart, whether or not they can be kept.
15. Changing a minimum rest changes no curve, full rest, bar or booking, nobody's rests and no other option's settings.
16. After a minimum rest is changed, plans are those of a planner that had the new minimum and the same full rest from the start, and was told the same choices and responses.
17. With exploration above 0, an option that's ready is never given up for good because of one rating, however steady the other ratings are.
18. No retry, and no wait for a response, breaks rule 1, 2 or 11.
19. The same clicks, or whole or half stars, at the same rests give the same curve in any order.

## Other rules that a user would notice
- Rest is counted in the audience's own turns, and not by the clock. A caller who wants days takes or skips one turn a day.
- All audiences teach one curve for each option.
- A choice that came before its minimum rest is recorded, and its option's rest starts again.
- A receipt that's reported twice counts twice.
- A removal may go through all the options and all the bookings, since they're removed a few at a time.
- A turn is never left empty while an option is ready, even if its reward is negative. The rotation with the fewest empty turns wins, and reward decides among those.
- An option with no responses goes first for an audience that has never had it, unless that turn is booked, it isn't ready, or saving it avoids an empty turn. Of several such newcomers, the one whose rotation earns most goes first. After that, until a response comes, it's assumed to recover from the worst of the other options' scores to the best, less the cost of a short rest while it's waiting.
- An option waits for one try at a time. Any response at that rest ends the wait, whoever it's from. A choice that's off the plan, or a first use, starts a wait as any other does.
- Of several options that are overdue for a retry, the one whose rotation earns most goes first. Only a plan's first turn is kept for a retry, so its later turns don't show one that's coming.
- Ties go to the option that scores more now, then the one that has rested longest, and then the one that was added first.
- A first use counts as a use at the full rest.
- A rest that has had no responses gets the fitted reward of the next longer one that has, or else of the longest. So a curve is flat until its option has been used at different rests.
- A `full_rest` that's no more than `min_rest` means that the option is fully recovered whenever it's ready.
- Old responses count as much as new ones.
- An audience exists from its first report or skipped turn, and is kept for good. Names are compared exactly.
- A late response to a removed option is refused, unless the option has been added again. Then it counts, even if its choice came before the removal.
- An unknown option is the first reason for a refusal, ahead of a bar's backward turns and a booking's three reasons.
- A removed option is unknown, so its bars can't be lifted until it's added again.
- Booking an option again for the same turn is refused as already booked.
- An audience can have bars and bookings before its first report.
- A longer minimum rest is refused if it wouldn't fit between an audience's last use and a booking that can be kept. One that's barred or already short of rest doesn't stop it, so lifting the bar may not bring that booking back.
- It's also refused if it wouldn't fit between two of an audience's bookings of the option. Both count even if they can't be kept, as they do against a new booking, since a lifted bar would otherwise leave two that can't both be served.
- That refusal names one booking that would be short of rest, which is the soonest of its audience's. There may be others.
- A shorter minimum rest can bring back a booking that a use off the plan had spoiled.
