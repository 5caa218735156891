// All that may happen to one person in one move. None of this runs: it's what commuter.stet is
// proved against, so it writes out the times that the README gives, and doesn't share the code's.
import ../city/districts { AddressId }
import ../city/streets { CornerId }
import ./commuter { Commuter, Habits, Stage, Swim }
import ./guide { Guide, climb_ticks }
import ./river { Spot }
import ./week { Day }

pub spec fn is_fair_move(before: Commuter, after: Commuter, now: Int, guide: Guide) -> Bool {
  opaque

  if before.stage == :home { return after == before }
  after.habits == before.habits
    and is_next_stage(before.stage, after.stage, before.habits, guide)
    and after.since == now
    and is_fair_time(before.stage, after.stage, after.until - now, guide.day)
    and after.trail == before.trail + (if after.stage is :afloat(swim) { [swim.spot] } else { [] })
    and after.sent_on_at
      == before.sent_on_at
        + (if is_sent_on(before.stage, after.stage, guide) { [before.trail.size] } else { [] })
}

// Each stage begins where the last one ended.
spec fn is_next_stage(before: Stage, after: Stage, habits: Habits, guide: Guide) -> Bool {
  match before {
    :leaving_work => goes_to_river(habits.office, after, habits, guide)
    :to_river(leg) => goes_to_river(leg.to, after, habits, guide)
    :afloat(was) => is_fair_swim(was, after, habits.home, guide)
    :queueing(exit, corner) => after == :climbing(exit, corner)
    :climbing(_, corner) => goes_home(corner, after, habits.home, guide)
    :to_home(leg) => goes_home(leg.to, after, habits.home, guide)
    :home => false
  }
}

// People wade in only at their own slipway, and choose their exit as they do.
spec fn goes_to_river(from: CornerId, after: Stage, habits: Habits, guide: Guide) -> Bool {
  slipway = districts.slipways[habits.slipway]
  if from != slipway.corner {
    return after is :to_river(leg) and guide.leg_to_river(from, habits.slipway) == leg
  }

  after is :afloat(swim)
    and swim.spot == slipway.spot
    and guide.is_soonest(swim.landing, swim.spot, habits.home, false)
}

// A swimmer keeps on course, one column downstream, until they reach their exit. There they get
// out, unless it's steps that send them on to the best of the exits below.
spec fn is_fair_swim(was: Swim, after: Stage, home: AddressId, guide: Guide) -> Bool {
  way = guide.landings.get(was.landing) else return false
  is_at_exit = match way.course.exit {
    :steps(spot) => was.spot == spot
    :beach => was.spot.column == river.beach_column
  }

  if not is_at_exit {
    return after is :afloat(swim)
      and swim.landing == was.landing
      and is_stroke(was.spot, swim, guide)
  }

  if after is :afloat(swim) {
    return way.course.exit != :beach
      and guide.is_soonest(swim.landing, was.spot, home, true)
      and is_stroke(was.spot, swim, guide)
  }

  after == :climbing(way.course.exit, way.corner)
    or (way.course.exit != :beach and after == :queueing(way.course.exit, way.corner))
}

spec fn is_stroke(from: Spot, swim: Swim, guide: Guide) -> Bool {
  way = guide.landings.get(swim.landing) else return false
  swim.spot.column == from.column + 1
    and from.leads_to(swim.spot.lane, guide.open, guide.day)
    and way.course.is_on_course(from, swim.spot.lane)
}

// Nobody is home until they're at their own door.
spec fn goes_home(from: CornerId, after: Stage, home: AddressId, guide: Guide) -> Bool {
  if from == districts.addresses[home].corner { return after == :home }
  after is :to_home(leg) and guide.leg_home(from, home) == leg
}

spec fn is_fair_time(before: Stage, after: Stage, ticks: Int, day: Day) -> Bool {
  match after {
    :to_river(leg) | :to_home(leg) => ticks == leg.ticks
    :afloat(swim) => {
      usual = (if before is :afloat(was) { was.spot } else { swim.spot }).pace().ticks
      if day == :thursday { 2 * ticks == usual } else { ticks == usual }
    }
    :queueing(_, _) => 0 < ticks <= 4 * 60
    :climbing(exit, _) => ticks == (if exit == :beach { 4 * 60 } else { 70 })
    :leaving_work | :home => ticks == 0
  }
}

// The steps that a swimmer has come to, if they mean to get out there.
pub spec fn steps_reached(stage: Stage, guide: Guide) -> Spot? {
  :afloat(swim) = stage else return none
  way = try guide.landings.get(swim.landing)
  if way.course.exit == :steps(swim.spot) { swim.spot } else { none }
}

pub spec fn is_sent_on(before: Stage, after: Stage, guide: Guide) -> Bool {
  steps_reached(before, guide) is not none and after is :afloat(_)
}

// What becomes of someone who finds a wait of this many ticks at their steps.
pub spec fn has_met_wait(after: Commuter, wait: Int) -> Bool {
  if wait > 4 * 60 { return after.stage is :afloat(_) }
  if wait == 0 { return after.stage is :climbing(_, _) }
  after.stage is :queueing(_, _) and after.until - after.since == wait
}

// The tick at which someone will be home, unless a queue holds them up, steps send them on or the
// player changes something. Nobody is promised a time until they're in the water.
pub spec fn due_home(person: Commuter, guide: Guide) -> Int? {
  home = person.habits.home
  person.until + match person.stage {
    :leaving_work | :to_river(_) => return none
    :afloat(swim) if guide.can_reach(swim.spot, swim.landing) =>
      guide.journey(swim.spot, swim.landing, home)
    :afloat(_) => return none
    :queueing(exit, corner) => climb_ticks(exit) + guide.walk_ticks(corner, home)
    :climbing(_, corner) => guide.walk_ticks(corner, home)
    :to_home(leg) => guide.walk_ticks(leg.to, home)
    :home => 0
  }
}

// A move puts that time back by the wait in a queue, and by nothing else.
pub spec fn keeps_promise(before: Commuter, after: Commuter, guide: Guide) -> Bool {
  opaque

  promised = due_home(before, guide) else return true
  if is_sent_on(before.stage, after.stage, guide) { return true }
  is_joining = before.stage is :afloat(_) and after.stage is :queueing(_, _)
  due_home(after, guide) == promised + (if is_joining { after.until - after.since } else { 0 })
}

pub const longest_stage = 3 * 3600

// No move is put off for good, and none is overdue once someone has left the office.
pub spec fn is_on_time(person: Commuter, now: Int) -> Bool {
  person.until <= now + longest_stage and match person.stage {
    :leaving_work => true
    :home => person.since == person.until <= now
    :climbing(exit, _) =>
      person.since <= now < person.until and person.until == person.since + climb_ticks(exit)
    else => person.since <= now < person.until
  }
}
