// The scores of a summer's finished evenings, which also say what day it is and what stars are
// held.
import json { Json }
import ../city/districts
import ../city/streets { corners }
import ./commuter { Habits }
import ./crowd
import ./evening { population }
import ./river { Pace }
import ./week { Day, Stars }

// `ticks` is an evening's average trip. The clock stops at 1 << 50.
pub data Score { day: Day, ticks: Size } where least_scores[Int(day)] <= ticks <= 1 << 50

pub Score is Json

pub const least_scores = Day.all.map(day => {
  List.filled_by(population, k => least_trip(crowd.habits_on(day, k), day)).sum() / population
})

// Nothing gets anyone downstream more quickly than the day's fast water.
fn least_trip(habits: Habits, day: Day) -> Int {
  door = corners[districts.addresses[habits.home].corner]
  (door.column - districts.slipways[habits.slipway].spot.column) * Pace.fast.ticks / day.current()
}

// The day of the first evening that isn't among these.
pub fn day_after(scores: [Score]) -> Day {
  last = scores.last() else return :monday
  last.day.next()
}

// Each day follows the one before, though a summer that's older than the week starts with any
// number of Mondays.
pub fn follow_the_week(scores: [Score]) -> Bool {
  every k, score in scores {
    score.day == day_after(scores[..k]) or scores[..=k].all(it => it.day == :monday)
  }
}

pub const most_stars = 15

pub fn best_on(day: Day, scores: [Score]) -> Size? {
  claim (result is none) == every score in scores { score.day != day }
  claim if result is some(best) {
    (any score in scores { score.day == day and score.ticks == best })
      and every score in scores { score.day != day or best <= score.ticks }
  }

  scores.filter(score => score.day == day).map(score => score.ticks).min()
}

// A day holds the stars of its best evening, so none is made up and none that was earned is
// missing.
pub fn stars_on(day: Day, scores: [Score]) -> Stars {
  claim result == 0
    or any score in scores { score.day == day and day.stars_for(score.ticks) == result }
  claim every score in scores { score.day != day or day.stars_for(score.ticks) <= result }

  day.stars_for(best_on(day, scores) else return 0)
}

// The minutes that would earn a day its next star, or none if it has all three.
pub fn next_target(day: Day, scores: [Score]) -> Int? { day.targets().get(stars_on(day, scores)) }

pub fn total_stars(scores: [Score]) -> Int {
  claim 0 <= result <= most_stars
  claim (result == most_stars) == every day: Day { stars_on(day, scores) == 3 }

  Day.all.sum(day => stars_on(day, scores))
}

// Whether an evening brings the fifteenth star.
pub fn wins_summer(score: Score, earlier: [Score]) -> Bool {
  total_stars(earlier) < most_stars and total_stars(earlier + [score]) == most_stars
}

// However badly later evenings go, they take no star away, and the summer isn't won a second time.
pub proof fn stars_are_kept(earlier: [Score], later: [Score], score: Score) {
  require later.size >= earlier.size and later[..earlier.size] == earlier
  claim every day: Day { stars_on(day, later) >= stars_on(day, earlier) }
  claim if total_stars(earlier) == most_stars { not wins_summer(score, later) }
}
