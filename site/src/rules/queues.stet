// Steps let people out one at a time, and only a few can hold on to the wall while they wait.
import ./course { Exit }
import ./river { Spot }
import ./week { Day }

pub const longest_wait = 4 * 60

// The gap between one climber and the next. Low water doubles it on the river and not in a channel,
// and leaves the climb itself as long as ever.
pub fn ticks_per_climber(steps: Spot, day: Day) -> Size {
  if day.has_low_water() and steps.channel() is none { 60 } else { 30 }
}

// For each flight of steps, the tick at which it can take its next climber.
pub type Queues { free_at: Map<Spot, Int> }

pub fn Queues.new() -> Queues {
  claim every steps: Spot { result.ticks_till_free(steps, 0) == 0 }

  Queues { free_at: Map() }
}

pub spec fn Queues.ticks_till_free(self, steps: Spot, now: Int) -> Int {
  if @free_at.get(steps) is some(free) and free > now { free - now } else { 0 }
}

pub fn Queues.wait_at(self, steps: Spot, now: Size) -> Int {
  claim result == @ticks_till_free(steps, now)

  max(@free_at.get(steps) else now, now) - now
}

// Returns how long a swimmer has to wait for their turn, or none if they're sent on.
pub fn Queues.join(edit self, exit: Exit, now: Size, day: Day) -> Int? {
  claim if exit == :beach { result == 0 }
  claim if exit is :steps(spot) {
    (result is none) == ((old self).ticks_till_free(spot, now) > 4 * 60)
  }

  claim if result is some(wait) { 0 <= wait <= 4 * 60 }

  :steps(spot) = exit else return 0
  wait = @wait_at(spot, now)
  if wait > longest_wait { return none }
  @free_at[spot] = now + wait + ticks_per_climber(spot, day)
  wait
}
