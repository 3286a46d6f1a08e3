import ./tests/drawn { ShortRest }

fn responses_of(reports: [(Int, F64)]) -> Responses {
  var responses = Responses()
  for (rest, reward) in reports { responses.add(rest, reward) }
  responses
}

fn with_margin(margin: F64) -> Doubt { Doubt { typical: 0.0, typical_weight: 0.0, margin } }

const no_others = Range { worst: 0.0, best: 0.0 }

test "a rest gets the benefit of the doubt until it or a longer one has been tried" {
  responses = responses_of(List.filled(15, (0, 1.0)))
  outlook = Outlook(responses, full_rest: 3, doubt: with_margin(8.0))
  expect outlook.score(0, no_others) == 3.0 and outlook.score(1, no_others) == 9.0
}

test "poor responses after a long rest rule out the shorter rests too" {
  responses = responses_of(List.filled(15, (3, 1.0)))
  expect Outlook(responses, full_rest: 3, doubt: with_margin(8.0)).score(each(0..5), no_others)
    == 3.0
}

test "an untried option rises from the worst of the others to the best" {
  responses = Responses()
  outlook = Outlook(responses, full_rest: 4, doubt: with_margin(8.0))
  others = Range { worst: 2.0, best: 6.0 }
  expect [0, 1, 4, 9].map(rest => outlook.score(rest, others)) == [2.0, 4.0, 6.0, 6.0]
  expect outlook.score(none, others) == 6.0
}

test "an untried option that needs no rest is always worth the best of the others" {
  responses = Responses()
  outlook = Outlook(responses, full_rest: 0, doubt: with_margin(8.0))
  expect outlook.score(each(0..3), Range { worst: 2.0, best: 6.0 }) == 6.0
}

expect range_of([]) == no_others

test "the range runs from the worst score with no rest to the best with a full one" {
  var all = [
    responses_of([(0, 3.0), (2, 9.0)]),
    responses_of([(0, 1.0), (2, 5.0)]),
    responses_of([(0, 2.0), (2, 7.0)]),
    Responses(),
  ]

  all.swap(each(0..4), each(0..4))
  outlooks = all.map(responses => Outlook(responses, full_rest: 2, doubt: with_margin(0.0)))
  expect range_of(outlooks) == Range { worst: 1.0, best: 9.0 }
}

test "more rest never scores less, and with no doubt the score is the fitted curve" (
  reports: List<(ShortRest, i8)>,
  margin: u8,
  weight: u8,
) {
  responses = responses_of(reports.map(((rest, reward)) => (Int(rest), F64(reward))))
  outlook = Outlook(responses, full_rest: 6, doubt: Doubt {
    typical: 0.3,
    typical_weight: F64(weight),
    margin: F64(margin),
  })

  others = Range { worst: -0.3, best: 0.7 }
  for rest in 0..8 {
    expect outlook.score(rest, others) <= outlook.score(rest + 1, others)
    if responses.fit() is some(fitted) {
      expect Outlook(responses, full_rest: 6, doubt: with_margin(0.0)).score(rest, others)
        == fitted.reward_at(rest)
    }
  }
}

test "while an option is waiting, a rest with no responses is assumed to be tiring" {
  responses = responses_of([(4, 6.0), (6, 9.0)])
  outlook = Outlook(responses, full_rest: 9, doubt: with_margin(0.0), is_waiting: true)
  others = Range { worst: 2.0, best: 10.0 }
  expect [0, 1, 4, 5, 6, 9].map(rest => outlook.score(rest, others))
    == [-62.0, -12.0, 6.0, 6.0, 9.0, 9.0]
}

test "while an option is waiting, more rest still never scores less" (
  reports: List<(ShortRest, i8)>,
  other_reports: List<(ShortRest, i8)>,
  margin: u8,
) {
  all = [reports, other_reports].map(
    some_reports => responses_of(some_reports.map(((rest, reward)) => (Int(rest), F64(reward))))
  )
  outlooks = all.map(responses => Outlook(responses, 6, with_margin(F64(margin)), is_waiting: true))
  others = range_of(outlooks)
  for rest in 0..8 {
    expect outlooks[0].score(rest, others) <= outlooks[0].score(rest + 1, others)
  }
}
