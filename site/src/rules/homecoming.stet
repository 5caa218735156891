// Everyone gets home. Each person has a number of ticks left at the most, and each tick takes one
// off.
import ../city/walking { longest_walk }
import ./commuter { Commuter }
import ./guide { Guide }
import ./moves { is_fair_move }
import ./river { beach_column }

const longest_stroke = 72
const longest_climb = 4 * 60
const longest_from_exit = 4 * 60 + longest_climb + longest_walk
const longest_from_slipway = (1 + beach_column) * longest_stroke + longest_from_exit
pub const longest_evening = moves.longest_stage + longest_walk + longest_from_slipway

// This allows for the slowest water, for being sent on all the way to the beach, and for a queue.
pub spec fn most_ticks_left(person: Commuter, now: Int, guide: Guide) -> Int {
  slipway = person.habits.slipway
  max(person.until - now, 1) + match person.stage {
    :leaving_work => guide.ticks_to_river(person.habits.office, slipway) + longest_from_slipway
    :to_river(leg) => guide.ticks_to_river(leg.to, slipway) + longest_from_slipway
    :afloat(swim) => (beach_column - swim.spot.column) * longest_stroke + longest_from_exit
    :queueing(_, _) => longest_climb + longest_walk
    :climbing(_, _) => longest_walk
    :to_home(leg) => guide.walk_ticks(leg.to, person.habits.home)
    :home => return 0
  }
}

pub proof fn each_turn_gains(before: Commuter, after: Commuter, now: Int, guide: Guide) {
  require if before.until > now { after == before } else { is_fair_move(before, after, now, guide) }

  claim after.stage == :home
    or most_ticks_left(after, now, guide) < most_ticks_left(before, now - 1, guide)
}
