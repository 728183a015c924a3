const deal = Deal { scene: :temari, wanted: :second, late: 5 }

test "a pair can't be skipped, or answered twice" {
  var round = Round(:holds, Staircase {}, deal)
  round.deal_next(Deal { ..deal, wanted: :first })
  expect round.pick(:second)
  expect not round.pick(:second)
  expect round.answers == [Answer { level: 2, is_right: true }] and round.staircase.level == 2
}

test "the pairs follow the staircase, until the round is over" {
  var round = Round(:holds, Staircase {}, deal), long_holds = List<Int>()
  for mark in "ooooxoxxxx".chars {
    long_holds.push(round.chart_of(:second).holds()[5])
    expect round.pick(if mark == 'o' { :second } else { :first })
    round.deal_next(deal)
  }

  expect long_holds == [6, 6, 5, 5, 4, 5, 5, 6, 8, 8]
  expect round.is_over() and round.right_count() == 5
  expect not round.pick(:second)
  expect round.consequence() == "The difference is already as wide as it goes."
}

test "nothing finer is promised at the top level" {
  var round = Round(:easing, Staircase { level: 8, has_one_right: each(false, true) }, deal)
  expect round.pick(:second)
  expect round.consequence() == "The difference is already as fine as it goes."
}
