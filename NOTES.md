# Notes

## Rules that must always hold
1. No option is chosen in a turn in which it's barred, or before its minimum rest has passed, now or later in the planned rotation. No booking, retry or wait for a response makes an exception.
2. The answer says that none is ready exactly when that's so, even if the ready options have negative rewards or are waiting for responses. An option is ready if it's rested, isn't barred and isn't held back for a booking.
3. A fitted recovery curve never falls as rest grows.
4. One audience's choices never change another audience's rest counts. Its bars and bookings change no curve, no rest and no other audience's plans.
5. A call that's refused changes nothing.
6. A favorite is saved for later when that earns more over the turns that are planned, unless it has to go first as a newcomer or a retry.
7. With exploration above 0, an option that's ready is never given up for good because of one rating, however steady the other ratings are.
8. The same clicks, or whole or half stars, at the same rests give the same curve in any order.
9. If the plans are followed, every accepted booking is served on its turn, unless it's cancelled, or its option is barred or removed. An audience's bookings of one option are a minimum rest apart, whether or not they can be kept, since a lifted bar could otherwise leave two that can't both be served.
10. A bar or a booking stays with its turns as they draw near. Once they've passed it's gone, and takes no room in a save.
11. Removing an option cancels its own bookings, and changes no other option's curve, nobody's rests and no bar. Its rewards then make no difference to any plan, however large they were, unless they came in a first-format save.
12. Changing a minimum rest changes no curve, full rest, bar or booking, nobody's rests and no other option's settings. Plans are then those of a planner that had the new minimum and the same full rest from the start, and was told the same choices and responses.
13. Every save that a planner writes is read back the same, by itself or in a record that's marked as saved, however it was written. One in an earlier format opens with the same options, order, settings, curves and rests, and with no bars or bookings unless it had them.
14. A save is refused if it has responses beyond an option's full rest, or more responses than its spreads of rewards have counted. It's also refused if an option's responses have been left out, unless that option has no `stet_version` and has had none outside a first-format save.
15. A step of the search takes no longer for more options, however many are resting.

## Other rules that a user would notice
- Names are compared exactly. An audience is kept for good, and can have bars and bookings before its first report.
- A choice that came before its minimum rest is recorded, and its option's rest starts again.
- A rest that has had no responses gets the fitted reward of the next longer one that has, or else of the longest. So a curve is flat until its option has been used at different rests.
- A response counts as much however long ago it came.
- A `full_rest` that's no more than `min_rest` means that the option is fully recovered whenever it's ready.
- Only a plan's first turn is kept for a retry, so its later turns don't show one that's coming.
- An option waits for one response at a time, and any audience's response at that rest ends the wait. A choice that's off the plan, or a first use, starts a wait as any other does.
- A removed option is unknown, so its bars can't be lifted until it's added again.
- Booking an option again for the same turn is refused as already booked.
- The booking that's named when a longer minimum rest is refused is the soonest of its audience's that would be short of rest. There may be others.
- A barred booking that a longer minimum rest leaves too close to the last use doesn't come back when the bar is lifted. A shorter minimum can bring back a booking that was short of rest.
