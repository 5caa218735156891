// How a finished go compares with the summer before it, which is what "Everyone's home" reports.
import ./scores { Score }
import ./summer { Summer }

// `score` is the go's own, and `earlier_best` is its day's best as that stood when the go began.
// `left_standing` is the earlier go's score, if this one would have cost a star by replacing it.
pub data Outcome {
  score: Score,
  earlier_best: Size?,
  left_standing: Score?,
  wins_summer: Bool,
  next_grant: Size,
}

// This is none until everyone is home.
pub fn Outcome.of(tonight: Summer) -> Outcome? {
  score = try tonight.score()

  // A summer's own scores don't take this go in until the next evening. Its progress already has.
  (before, after) = (tonight.scores, tonight.progress().scores)
  Outcome {
    score,
    earlier_best: scores.best_on(score.day, before),
    left_standing: if after.last() == score { none } else { after.last() },
    wins_summer: scores.wins_summer(score, before),
    next_grant: tonight.next_grant(),
  }
}
