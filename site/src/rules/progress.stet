// What lasts from one evening to the next, and so what the browser keeps. Reading JSON checks every
// rule on these types and on their parts, which refuses a summer that couldn't have come from play.
import json { Json }
import ../city/streets
import ./river { Spot }
import ./scores { Score, day_after, follow_the_week, least_scores, stars_on }
import ./week { Day }
import ./works { Works }

const first_grant = 22
const nightly_grant = 6
const greatest_grant = 64

// The city starts with a few steps, which aren't nearly enough.
const first_steps = [
  Spot { column: 24, lane: 0 },
  Spot { column: 30, lane: 13 },
  Spot { column: 35, lane: 3 },
  Spot { column: 44, lane: 0 },
  Spot { column: 50, lane: 13 },
]

pub type Progress { pub readonly works: Works, pub readonly scores: List<Score> }
  claim has_earned(@works, @scores.size)
  claim follow_the_week(@scores)

pub Progress is Json {
  is_saved = true
  version = 2

  fn upgrade(take old: ProgressV1) -> Progress {
    Progress { works: old.works, scores: old.scores.map(ticks => Score { day: :monday, ticks }) }
  }
}

// This is what was saved before there were days, when every evening was what's now a Monday.
type ProgressV1 { works: Works, scores: List<ScoreV1> }
  claim has_earned(@works, @scores.size)

type ScoreV1 = Int where least_scores[0] <= it <= 1 << 50

pub ProgressV1 is Json

// A summer starts with 22 coins, and each evening brings six until there are 64.
pub fn has_earned(built: Works, evenings: Size) -> Bool {
  built.granted == min(22 + 6 * evenings, 64)
}

pub fn Progress.new() -> Progress {
  claim result.scores.is_empty()

  var built = Works(first_grant)
  for site in streets.sites {
    if not first_steps.has(site.spot) { continue }
    built.toggle(:steps(site)) catch _ { panic("the first grant covers the first steps") }
  }

  Progress { works: built, scores: [] }
}

pub fn Progress.of(take built: Works, take scores: List<Score>) -> Progress {
  proved require has_earned(built, scores.size) and follow_the_week(scores)

  Progress { works: built, scores }
}

pub fn next_grant(built: Works) -> Size { (greatest_grant - built.granted).clamp(0, nightly_grant) }

pub fn Progress.add_evening(edit self, ticks: Size) {
  claim @scores.size == (old @scores).size + 1 and @scores[..@scores.size - 1] == old @scores
  claim @scores.last() is some(score)
    and score.day == day_after(old @scores)
    and score.ticks == ticks
  claim @works.built == old @works.built

  @scores.push(Score { day: day_after(@scores), ticks })
  @works.grant(next_grant(@works))
}

// Another go at the last evening brings no coins. Its score takes the place of the earlier go's,
// unless that would cost a star, since only starting over takes one away.
pub fn Progress.add_another_go(edit self, ticks: Size) {
  proved require not @scores.is_empty()
  claim @works == old @works and has_taken_go(old @scores, ticks, @scores)

  // Trying again never costs the player a star, and a go never earns one in vain.
  claim every day: Day { stars_on(day, @scores) >= stars_on(day, old @scores) }
  claim @scores.last() is some(score) and stars_on(score.day, @scores) >= score.day.stars_for(ticks)

  last = @scores.size - 1
  go = Score { day: @scores[last].day, ticks }
  replaced = @scores[..last] + [go]
  if stars_on(go.day, replaced) >= stars_on(go.day, @scores) { @scores = replaced }
}

// Only the last score's time can have changed. It's now the go's, unless the go has fewer stars and
// no other evening holds as many for that day.
pub spec fn has_taken_go(before: [Score], ticks: Size, after: [Score]) -> Bool {
  earlier = before.last() else return false
  (others, day) = (before[..before.size - 1], earlier.day)
  held = day.stars_for(earlier.ticks)
  is_star_at_stake = day.stars_for(ticks) < held
    and every other in others { other.day != day or day.stars_for(other.ticks) < held }
  after.last() is some(score)
    and after == others + [score]
    and score.day == day
    and score.ticks == (if is_star_at_stake { earlier.ticks } else { ticks })
}

pub fn Progress.to_text(self) -> Text { json.encode(self) }

pub fn Progress.from_text(text: Str) -> Progress? { json.try_decode<Progress>(text) }

pub proof fn reads_back(kept: Progress) { claim Progress.from_text(kept.to_text()) == kept }
