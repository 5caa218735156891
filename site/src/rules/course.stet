// The quickest swim to one exit, from everywhere in the river.
import ./river { Channel, Lane, Spot, beach_column, lane_count }
import ./week { Day }

// Steps stand beside one spot. The beach lies across every lane.
pub type Exit = steps(Spot) | beach

pub fn Exit.is_at(self, spot: Spot) -> Bool {
  match self {
    :steps(beside) => spot == beside
    :beach => spot.column == beach_column
  }
}

// The ticks that are left from each lane of one column, or none where the exit is out of reach.
type Row = List<Size?> where it.size == lane_count

pub type Course {
  pub readonly exit: Exit,
  pub readonly open: List<Channel>,
  pub readonly day: Day,
  rows: List<Row>,
} where rows.size == beach_column + 1
  claim every spot: Spot { is_settled(@rows, @exit, @open, @day, spot) }

// A spot's time is that of the best stroke from it, given the times in the next column.
spec fn is_settled(rows: [Row], exit: Exit, open: [Channel], day: Day, spot: Spot) -> Bool {
  require rows.size == beach_column + 1

  here = rows[spot.column][spot.lane]
  if exit.is_at(spot) { return here == 0 }
  if spot.column == beach_column { return here is none }
  is_best(here, spot, open, day, rows[spot.column + 1])
}

spec fn is_best(time: Size?, spot: Spot, open: [Channel], day: Day, next: Row) -> Bool {
  none_is_quicker = every lane: Lane {
    if spot.leads_to(lane, open, day) and next[lane] is some(rest) {
      time is some(ticks) and ticks <= spot.stroke_ticks(day) + rest
    }
  }

  best = time else return none_is_quicker
  none_is_quicker and any lane: Lane {
    spot.leads_to(lane, open, day)
      and next[lane] is some(rest)
      and best == spot.stroke_ticks(day) + rest
  }
}

// The current only runs one way, so a single sweep up from the beach settles every spot.
pub fn Course.new(exit: Exit, open: [Channel], day: Day) -> Course {
  claim result.exit == exit and result.open == open and result.day == day

  var rows = List.filled(beach_column + 1, out_of_reach())
  for column in reverse 0..=beach_column {
    invariant every spot: Spot {
      if spot.column > column { is_settled(rows, exit, open, day, spot) }
    }

    next = if column < beach_column { rows[column + 1] } else { out_of_reach() }
    rows[column] = row_before(next, column, exit, open, day)
  }

  Course { exit, open, day, rows }
}

fn out_of_reach() -> Row { List.filled(lane_count, none) }

fn row_before(next: Row, column: river.Column, exit: Exit, open: [Channel], day: Day) -> Row {
  List.filled_by(lane_count, lane => {
    spot = Spot { column, lane }
    if exit.is_at(spot) { some(0) } else { best_time(spot, open, day, next) }
  })
}

fn best_time(spot: Spot, open: [Channel], day: Day, next: Row) -> Size? {
  claim is_best(result, spot, open, day, next)

  var least: Size? = none
  for lane in 0..lane_count {
    if next[lane] is some(rest) and spot.leads_to(lane, open, day) {
      least = min(rest, least else rest)
    }
  }

  spot.stroke_ticks(day) + try least
}

// How long the swim from here takes, or none if the current would carry a swimmer past the exit.
pub fn Course.ticks_from(self, spot: Spot) -> Size? { @rows[spot.column][spot.lane] }

// Where to swim next without losing any time. Among equally good lanes it's the nearest to
// `favorite`, which spreads a crowd over the whole of the fast water.
pub fn Course.stroke_from(self, spot: Spot, favorite: Lane) -> Spot {
  require @ticks_from(spot) is not none and not @exit.is_at(spot)
  claim result.column == spot.column + 1 and @is_on_course(spot, result.lane)

  lanes = every_lane.filter(lane => @is_on_course(spot, lane))
  prove not lanes.is_empty()  // So the panic below can't happen.
  spot.next(lanes.min_by(lane => (lane - favorite).abs()) else panic("a settled spot has a stroke"))
}

const every_lane: List<Lane> = List.filled_by(lane_count, lane => lane)

// Whether a stroke is allowed, and brings the exit nearer by all the time that it takes.
pub fn Course.is_on_course(self, spot: Spot, lane: Lane) -> Bool {
  spot.leads_to(lane, @open, @day)
    and @ticks_from(spot.next(lane)) is some(rest)
    and @ticks_from(spot) is some(whole)
    and whole - rest == spot.stroke_ticks(@day)
}

// How long it takes to swim through `lanes` in turn, if that's allowed and ends at the exit.
pub spec fn swim_time(from: Spot, lanes: [Lane], exit: Exit, open: [Channel], day: Day) -> Int? {
  if exit.is_at(from) { return 0 }
  if lanes.is_empty() or not from.leads_to(lanes[0], open, day) { return none }
  from.stroke_ticks(day) + try swim_time(from.next(lanes[0]), lanes[1..], exit, open, day)
}

pub proof fn no_swim_is_quicker(course: Course, from: Spot, lanes: [Lane]) {
  claim if swim_time(from, lanes, course.exit, course.open, course.day) is some(other) {
    course.ticks_from(from) is some(ticks) and ticks <= other
  }

  if not lanes.is_empty() and from.leads_to(lanes[0], course.open, course.day) {
    no_swim_is_quicker(course, from.next(lanes[0]), lanes[1..])
  }
}

pub proof fn beach_is_in_reach(course: Course, from: Spot) {
  require course.exit == :beach and from.is_water()
  claim course.ticks_from(from) is not none
  decreases beach_column - from.column

  // Just drifting gets there, a column at a time.
  if from.column < beach_column {
    river.has_no_dead_end(from, course.open, course.day)
    beach_is_in_reach(course, from.next(river.drift(from)))
  }
}
