// What lasts from one evening to the next, and so what the browser keeps. Reading JSON checks every
// rule on these types and on their parts, which refuses a summer that couldn't have come from play.
import json { Json }
import ../city/districts
import ../city/streets { corners }
import ./commuter { Habits }
import ./crowd
import ./evening { population }
import ./river { Pace, Spot }
import ./works { Works }

const first_grant = 22
const nightly_grant = 6
const greatest_grant = 64

// The city starts with a few steps, which aren't nearly enough.
const first_steps = [
  Spot { column: 24, lane: 0 },
  Spot { column: 30, lane: 13 },
  Spot { column: 35, lane: 3 },
  Spot { column: 44, lane: 0 },
  Spot { column: 50, lane: 13 },
]

// An evening's average trip, in ticks. The clock stops at 1 << 50.
pub type Score = Int where least_score <= it <= 1 << 50

const least_score =
  List.filled_by(population, k => least_trip(crowd.habits_of(k))).sum() / population

// Nothing gets anyone downstream more quickly than the fast water.
fn least_trip(habits: Habits) -> Int {
  door = corners[districts.addresses[habits.home].corner]
  (door.column - districts.slipways[habits.slipway].spot.column) * Pace.fast.ticks
}

pub type Progress { pub readonly works: Works, pub readonly scores: List<Score> }
  claim has_earned(@works, @scores)

pub Progress is Json { is_saved = true }

// A summer starts with 22 coins, and each evening brings six until there are 64.
pub fn has_earned(built: Works, scores: [Score]) -> Bool {
  built.granted == min(22 + 6 * scores.size, 64)
}

pub fn Progress.new() -> Progress {
  claim result.scores.is_empty()

  var built = Works(first_grant)
  for site in streets.sites {
    if not first_steps.has(site.spot) { continue }
    built.toggle(:steps(site)) catch _ { panic("the first grant covers the first steps") }
  }

  Progress { works: built, scores: [] }
}

pub fn Progress.of(take built: Works, take scores: List<Score>) -> Progress {
  proved require has_earned(built, scores)

  Progress { works: built, scores }
}

pub fn next_grant(built: Works) -> Size { (greatest_grant - built.granted).clamp(0, nightly_grant) }

pub fn Progress.add_evening(edit self, score: Score) {
  claim @scores == old @scores + [score] and @works.built == old @works.built

  @scores.push(score)
  @works.grant(next_grant(@works))
}

pub fn Progress.to_text(self) -> Text { json.encode(self) }

pub fn Progress.from_text(text: Str) -> Progress? { json.try_decode<Progress>(text) }

pub proof fn reads_back(kept: Progress) { claim Progress.from_text(kept.to_text()) == kept }
