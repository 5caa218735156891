// How people take turns on the steps. None of this runs: it's what evening.stet is proved against.
import ./commuter { Commuter }
import ./queues { Queues }
import ./river { Spot }
import ./week { Day }

// The time between two turns. It's half a minute, except on the river itself on Wednesday.
spec fn gap(steps: Spot, day: Day) -> Int {
  if day == :wednesday and steps.lane < river.river_lanes { 60 } else { 30 }
}

// The tick at which someone started up these steps, or will, if they're on them or in their queue.
pub spec fn turn_at(steps: Spot, person: Commuter) -> Int? {
  match person.stage {
    :queueing(:steps(spot), _) if spot == steps => person.until
    :climbing(:steps(spot), _) if spot == steps => person.since
    else => none
  }
}

// No two people start up one flight of steps within a gap of each other.
pub spec fn are_spaced(people: [Commuter], steps: Spot, day: Day) -> Bool {
  every j, one in people {
    every k, other in people {
      if j != k and turn_at(steps, one) is some(a) and turn_at(steps, other) is some(b) {
        a + gap(steps, day) <= b or b + gap(steps, day) <= a
      }
    }
  }
}

// Nobody waits for steps that are free: their turn is one gap after someone else's.
pub spec fn are_kept_busy(people: [Commuter], steps: Spot, now: Int, day: Day) -> Bool {
  every person in people {
    if turn_at(steps, person) is some(turn) and turn > now {
      follows_someone(turn, people, steps, day)
    }
  }
}

// The wait that a newcomer finds is the real one: it ends one gap after the last turn.
pub spec fn is_true_wait(
  lines: Queues,
  people: [Commuter],
  steps: Spot,
  now: Int,
  day: Day,
) -> Bool {
  wait = lines.ticks_till_free(steps, now)
  (wait == 0 or follows_someone(now + wait, people, steps, day)) and every person in people {
    if turn_at(steps, person) is some(turn) { turn + gap(steps, day) <= now + wait }
  }
}

spec fn follows_someone(turn: Int, people: [Commuter], steps: Spot, day: Day) -> Bool {
  any ahead in people { turn_at(steps, ahead) == turn - gap(steps, day) }
}

pub spec fn are_orderly(
  lines: Queues,
  people: [Commuter],
  steps: Spot,
  now: Int,
  day: Day,
) -> Bool {
  are_spaced(people, steps, day)
    and are_kept_busy(people, steps, now, day)
    and is_true_wait(lines, people, steps, now, day)
}

// All that one person's move may do to one flight of steps and its queue.
pub spec fn is_fair_turn(
  before: Commuter,
  after: Commuter,
  was: Queues,
  lines: Queues,
  steps: Spot,
  now: Int,
  day: Day,
) -> Bool {
  wait = was.ticks_till_free(steps, now)
  if turn_at(steps, before) is none and turn_at(steps, after) is some(turn) {
    return turn == now + wait and lines.ticks_till_free(steps, now) == wait + gap(steps, day)
  }

  lines.ticks_till_free(steps, now) == wait
    and (turn_at(steps, after) == turn_at(steps, before)
      or (turn_at(steps, after) is none
        and turn_at(steps, before) is some(turn)
        and turn + gap(steps, day) <= now))
}
