// One person's way home.
import ../city/districts { AddressId, SlipwayId }
import ../city/streets { CornerId }
import ../city/walking { Leg }
import ./course { Exit }
import ./guide { Guide, climb_ticks }
import ./moves { has_met_wait, is_fair_move, is_on_time, keeps_promise, steps_reached }
import ./queues { Queues }
import ./river { Lane, Spot }
import ./turns { is_fair_turn }

// A swimmer is on the way to `spot`, and means to get out at one of the guide's landings.
pub data Swim { spot: Spot, landing: Size }

pub type Stage =
  | leaving_work
  | to_river(Leg)
  | afloat(Swim)
  | queueing(exit: Exit, corner: CornerId)
  | climbing(exit: Exit, corner: CornerId)
  | to_home(Leg)
  | home

pub type Status = walking | swimming | home

pub table status_of(stage: Stage) -> Status {
  :leaving_work or :to_river(_)  => :walking
  :afloat(_) or :queueing(_, _)  => :swimming
  :climbing(_, _) or :to_home(_) => :walking
  :home                          => :home
}

// The things about a person that stay the same all evening.
pub data Habits {
  office: CornerId,
  leaves_at: Int,
  slipway: SlipwayId,
  favorite_lane: Lane,
  home: AddressId,
}

// The stage began at the tick `since`, and lasts till `until`. `trail` has each spot that was swum.
pub data Commuter {
  habits: Habits,
  stage: Stage = :leaving_work,
  since: Int = 0,
  until: Int,
  trail: List<Spot> = [],
  sent_on_at: List<Size> = [],  // These count strokes along the trail.
}

pub fn Commuter.district(self) -> districts.District { districts.addresses[@habits.home].district }

pub fn Commuter.times_sent_on(self) -> Size { @sent_on_at.size }

pub spec fn has_way_out(stage: Stage, guide: Guide) -> Bool {
  if stage is :afloat(swim) {
    swim.spot.is_water() and guide.can_reach(swim.spot, swim.landing)
  }
}

// Goes on from a stage that has run its time.
pub fn Commuter.move_on(edit self, now: Size, guide: Guide, edit lines: Queues) {
  proved require has_way_out(@stage, guide)
  claim has_way_out(@stage, guide)
  claim is_fair_move(old self, self, now, guide)
  claim if old @until <= now and is_on_time(old self, now - 1) {
    every steps: Spot {
      is_fair_turn(old self, self, old lines, lines, steps, now, guide.day)
    }
  }

  claim every steps: Spot {
    lines.ticks_till_free(steps, now) >= (old lines).ticks_till_free(steps, now)
  }

  claim if now == old @until { keeps_promise(old self, self, guide) }
  claim if steps_reached(old @stage, guide) is some(steps) {
    has_met_wait(self, (old lines).ticks_till_free(steps, now))
  }

  match copy @stage {
    :leaving_work => @walk_to_river(now, @habits.office, guide)
    :to_river(leg) => @walk_to_river(now, leg.to, guide)
    :afloat(swim) => @swim_on(now, swim, guide, edit lines)
    :queueing(exit, corner) => @begin(:climbing(exit, corner), now, climb_ticks(exit))
    :climbing(_, corner) => @walk_home(now, corner, guide)
    :to_home(leg) => @walk_home(now, leg.to, guide)
    :home => {}
  }
}

// Chooses an exit afresh, after the player has changed something.
pub fn Commuter.think_again(edit self, guide: Guide) {
  proved require if @stage is :afloat(swim) { swim.spot.is_water() }
  claim has_thought_again(old self, self, guide)

  :afloat(Swim { spot, .. }) = copy @stage else return
  @stage = :afloat(Swim { spot, landing: guide.choose(spot, @habits.home) })
}

pub spec fn has_thought_again(before: Commuter, after: Commuter, guide: Guide) -> Bool {
  :afloat(was) = before.stage else return after == before
  after == Commuter { ..before, stage: after.stage }
    and after.stage is :afloat(swim)
    and swim.spot == was.spot
    and guide.is_soonest(swim.landing, swim.spot, before.habits.home, false)
}

fn Commuter.walk_to_river(edit self, now: Size, from: CornerId, guide: Guide) {
  if guide.leg_to_river(from, @habits.slipway) is some(leg) {
    return @begin(:to_river(leg), now, leg.ticks)
  }

  spot = districts.slipways[@habits.slipway].spot
  @stroke(
    Swim { spot, landing: guide.choose(spot, @habits.home) },
    now,
    spot.stroke_ticks(guide.day),
  )
}

// Nobody loses a tick at an exit. They climb, queue or are carried on as soon as they arrive.
inline fn Commuter.swim_on(edit self, now: Size, swim: Swim, guide: Guide, edit lines: Queues) {
  way = guide.landings[swim.landing]
  exit = way.course.exit
  if not exit.is_at(swim.spot) { return @make_for(swim.landing, swim.spot, now, guide) }
  match lines.join(exit, now, guide.day) {
    some(0) => @begin(:climbing(exit, way.corner), now, climb_ticks(exit))
    some(wait) => @begin(:queueing(exit, way.corner), now, wait)
    none => {
      @sent_on_at.push(@trail.size)
      @make_for(guide.choose(swim.spot, @habits.home, must_pass: true), swim.spot, now, guide)
    }
  }
}

inline fn Commuter.make_for(edit self, landing: Size, from: Spot, now: Size, guide: Guide) {
  spot = guide.landings[landing].course.stroke_from(from, @habits.favorite_lane)
  @stroke(Swim { spot, landing }, now, from.stroke_ticks(guide.day))
}

fn Commuter.walk_home(edit self, now: Size, from: CornerId, guide: Guide) {
  leg = guide.leg_home(from, @habits.home) else return @begin(:home, now, 0)
  @begin(:to_home(leg), now, leg.ticks)
}

fn Commuter.stroke(edit self, swim: Swim, now: Size, ticks: Size) {
  @trail.push(swim.spot)
  @begin(:afloat(swim), now, ticks)
}

fn Commuter.begin(edit self, stage: Stage, now: Size, ticks: Size) {
  (@stage, @since, @until) = (stage, now, now + ticks)
}
