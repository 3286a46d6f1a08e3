// Raises the minimum rest of an option that has as many bookings as README.md speaks of.
import rotation { Planner }
import tasks

const bookings = 100_000
const gap = 1_000_000

// Ann books the anthem again and again, out of order, and as many others book it once each.
fn booked_planner() -> Planner {
  var planner = Planner()
  planner.add_option("anthem")
  for at in 0..bookings {
    planner.book("{at}", "anthem", at)
    planner.book("ann", "anthem", at * 7919 % bookings * (gap + 1))
  }

  planner
}

fn main() {
  // The limit leaves room for a slow machine.
  min_rest = tasks.isolated(limits: tasks.Limits { cpu: :total(10s) }, () => {
    var planner = booked_planner()
    for longer in [gap / 100, gap, gap + 1] {
      planner.set_min_rest("anthem", longer) catch :booking_in_the_way(audience, turn) {
        if audience != "ann" or turn != gap + 1 { panic("the wrong booking is in the way") }
      }
    }

    planner.min_rest("anthem")
  })

  if min_rest != gap {
    panic("the longest minimum that fits wasn't the one that was kept")
  }
}
