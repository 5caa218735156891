import ./helpers { almost_won, play_to_end, with_scores }

fn outcome_of(take summer: Summer) -> Outcome {
  expect Outcome.of(summer) is none
  play_to_end(edit summer)
  Outcome.of(summer) else panic("everyone is home")
}

test "a day's first evening has no earlier best, though its own score already counts" {
  expect outcome_of(Summer()) == Outcome {
    score: Score { day: :monday, ticks: 5936 },
    earlier_best: none,
    left_standing: none,
    wins_summer: false,
    next_grant: 6,
  }
}

test "another go is compared with the score that it replaces, or leaves standing" {
  (earlier, left_standing) = each((8004, none), (5936, none), (5000, none), (3725, some(3725)))
  var summer = Summer.resume(with_scores([earlier]))
  summer.switch_evening()
  outcome = outcome_of(summer)
  expect outcome.score.ticks == 5936 and outcome.earlier_best == earlier
  expect outcome.left_standing?.ticks == left_standing and outcome.next_grant == 0
}

test "the evening that brings the fifteenth star wins the summer" {
  outcome = outcome_of(Summer.resume(almost_won()))
  expect outcome.wins_summer and outcome.earlier_best == 7187
}
