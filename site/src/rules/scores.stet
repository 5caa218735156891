// The scores of a summer's finished evenings, which also say what day it is.
import json { Json }
import ../city/districts
import ../city/streets { corners }
import ./commuter { Habits }
import ./crowd
import ./evening { population }
import ./river { Pace }
import ./week { Day }

// `ticks` is an evening's average trip. The clock stops at 1 << 50.
pub data Score { day: Day, ticks: Size } where least_scores[Int(day)] <= ticks <= 1 << 50

pub Score is Json

pub const least_scores = Day.all.map(day => {
  List.filled_by(population, k => least_trip(crowd.habits_on(day, k), day)).sum() / population
})

// Nothing gets anyone downstream more quickly than the day's fast water.
fn least_trip(habits: Habits, day: Day) -> Int {
  door = corners[districts.addresses[habits.home].corner]
  (door.column - districts.slipways[habits.slipway].spot.column) * Pace.fast.ticks / day.current()
}

// The day of the first evening that isn't among these.
pub fn day_after(scores: [Score]) -> Day {
  last = scores.last() else return :monday
  last.day.next()
}

// Each day follows the one before, though a summer that's older than the week starts with any
// number of Mondays.
pub fn follow_the_week(scores: [Score]) -> Bool {
  every k, score in scores {
    score.day == day_after(scores[..k]) or scores[..=k].all(it => it.day == :monday)
  }
}
