// The working week, and the stars that an evening can earn on each of its days.
import json { Json }

// The targets are in whole minutes.
pub table Day | title: Str  | one_star: Int | two_stars: Int | three_stars: Int {
  monday      | "Monday"    | 80            | 65             | 50
  tuesday     | "Tuesday"   | 70            | 55             | 45
  wednesday   | "Wednesday" | 85            | 70             | 50
  thursday    | "Thursday"  | 65            | 55             | 45
  friday      | "Friday"    | 75            | 65             | 55
}

pub Day is Json

pub type Stars = Int where 0 <= it <= 3

pub fn Day.next(self) -> Day { Day.all[(Int(self) + 1) % Day.all.size] }

pub fn Day.has_party(self) -> Bool { self == :tuesday }

pub fn Day.has_low_water(self) -> Bool { self == :wednesday }

pub fn Day.has_high_water(self) -> Bool { self == :thursday }

pub fn Day.closes_early(self) -> Bool { self == :friday }

// How many times as fast as usual the water runs.
pub fn Day.current(self) -> Int {
  if @has_high_water() { 2 } else { 1 }
}

// The easiest comes first.
pub fn Day.targets(self) -> List<Int> { [@one_star, @two_stars, @three_stars] }

// A time as the page shows it, which is what the targets go by.
pub fn whole_minutes(ticks: Int) -> Int { (ticks + 30) / 60 }

pub fn Day.stars_for(self, ticks: Size) -> Stars {
  claim result == @targets().count(minutes => ticks < 60 * minutes + 30)

  @targets().count(minutes => whole_minutes(ticks) <= minutes)
}
