// Follows the plans while the responses come late, or never.
import json
import rotation { Planner, Receipt }
import ./canteen { reopened }
import ./crowd { Crowd }

fn three_reminders(delay: Size, exploration: F64 = 0.5) -> Crowd {
  var planner = Planner(exploration: exploration)
  for reminder in 0..3 { planner.add_option("{reminder}") }
  Crowd { planner, delay }
}

// The reminders are worth 9, 8 and 7 once they've recovered, and regain that evenly with rest.
fn worth(reminder: Int, rest: Size?, recovery: Size) -> F64 {
  top = F64(9 - reminder)
  if rest is some(turns) and turns < recovery { top * F64(turns) / F64(recovery) } else { top }
}

data Sent { reminder: Int, worth: F64 }

fn send(edit crowd: Crowd, turns: Size, recovery: Size) -> List<Sent> {
  var sent = List<Sent>()
  for _ in 0..turns {
    _ = crowd.serve_next((reminder, rest) => {
      sent.push(Sent { reminder, worth: worth(reminder, rest, recovery) })
      worth(reminder, rest, recovery)
    })
  }

  sent
}

fn longest_run(sent: [Sent]) -> Size {
  sent.chunks_by(one => one.reminder).map(run => run.size).max() else 0
}

test "late responses don't wear out the favorite" {
  var crowd = three_reminders(delay: each(7, 14, 30))
  sent = send(edit crowd, 100, recovery: 2)
  expect longest_run(sent) <= 4 and sent.sum(one => one.worth) / 100.0 >= 7.0
}

test "a favorite that doesn't tire is repeated once late responses show it" {
  var crowd = three_reminders(delay: 14)
  expect send(edit crowd, 500, recovery: 0).last_items(100).count(one => one.reminder == 0) >= 90
}

test "saving the planner and its receipts after every turn changes no choice" {
  var steady = three_reminders(delay: each(7, 14, 30))
  var restarted = copy steady
  for expected in send(edit steady, 100, recovery: 2) {
    expect send(edit restarted, 1, recovery: 2) == [expected]
    restarted.planner = reopened(restarted.planner)
    for at in 0..restarted.mail.size {
      restarted.mail[at].0 = json.decode<Receipt>(json.encode(restarted.mail[at].0))
    }
  }
}
