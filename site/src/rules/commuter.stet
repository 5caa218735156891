// One person's way home.
import ../city/districts { AddressId }
import ../city/streets { CornerId }
import ../city/walking { Leg, Signposts }
import ./course { Exit }
import ./guide { Guide, climb_ticks }
import ./queues { Queues }
import ./river { Lane, Spot }

// A swimmer is on the way to `spot`, and means to get out at one of the guide's landings.
pub data Swim { spot: Spot, landing: Size }

pub type Stage =
  | leaving_work
  | to_river(Leg)
  | afloat(Swim)
  | queueing(exit: Exit, corner: CornerId)
  | climbing(exit: Exit, corner: CornerId)
  | to_home(Leg)
  | home

pub type Status = walking | swimming | home

pub table status_of(stage: Stage) -> Status {
  :leaving_work or :to_river(_)  => :walking
  :afloat(_) or :queueing(_, _)  => :swimming
  :climbing(_, _) or :to_home(_) => :walking
  :home                          => :home
}

// The things about a person that are the same every evening.
pub data Habits {
  office: CornerId,
  leaves_at: Int,
  slipway: Size,
  favorite_lane: Lane,
  home: AddressId,
}

// The stage began at the tick `since`, and lasts till `until`. `trail` has each spot that was swum.
pub data Commuter {
  habits: Habits,
  stage: Stage = :leaving_work,
  since: Int = 0,
  until: Int,
  trail: List<Spot> = [],
  sent_on_at: List<Size> = [],  // These count strokes along the trail.
}

pub fn Commuter.district(self) -> districts.District { districts.addresses[@habits.home].district }

pub fn Commuter.times_sent_on(self) -> Size { @sent_on_at.size }

pub spec fn has_way_out(stage: Stage, guide: Guide) -> Bool {
  if stage is :afloat(swim) {
    swim.spot.is_water() and guide.can_reach(swim.spot, swim.landing)
  }
}

// All that may happen to one person in one move, as far as the river is concerned.
pub spec fn is_fair_move(before: Commuter, after: Commuter, guide: Guide) -> Bool {
  home = before.habits.home
  after.habits == before.habits and match (before.stage, after.stage) {
    (:afloat(was), _) => is_fair_swim(was, after.stage, home, guide)
    (:home, _) => after.stage == :home
    (:leaving_work | :to_river(_), :afloat(swim)) =>
      guide.is_soonest(swim.landing, swim.spot, home, false)
    (:leaving_work | :to_river(_), _) => after.stage is :to_river(_)
    else => after.stage is :climbing(_, _) | :to_home(_) | :home
  }
}

// A swimmer keeps on course, one column downstream, until they reach their exit. There they queue,
// unless it's steps that send them on to the best of the exits below.
pub spec fn is_fair_swim(was: Swim, after: Stage, home: AddressId, guide: Guide) -> Bool {
  way = guide.landings[was.landing]
  if not way.course.exit.is_at(was.spot) {
    return after is :afloat(swim)
      and swim.landing == was.landing
      and swim.spot.column == was.spot.column + 1
      and way.course.is_on_course(was.spot, swim.spot.lane)
  }

  if after is :afloat(swim) {
    return way.course.exit != :beach
      and swim.spot == was.spot
      and guide.is_soonest(swim.landing, swim.spot, home, true)
  }

  after == :queueing(way.course.exit, way.corner)
}

// Goes on from a stage that has run its time. `to_slipway` is the walk to this person's slipway.
pub fn Commuter.move_on(
  edit self,
  now: Int,
  guide: Guide,
  to_slipway: Signposts,
  edit lines: Queues,
) {
  proved require has_way_out(@stage, guide)
  claim has_way_out(@stage, guide)
  claim is_fair_move(old self, self, guide)

  match copy @stage {
    :leaving_work => @walk_to_river(now, @habits.office, guide, to_slipway)
    :to_river(leg) => @walk_to_river(now, leg.to, guide, to_slipway)
    :afloat(swim) => @swim_on(now, swim, guide, edit lines)
    :queueing(exit, corner) => @begin(:climbing(exit, corner), now, climb_ticks(exit))
    :climbing(_, corner) => @walk_home(now, corner, guide)
    :to_home(leg) => @walk_home(now, leg.to, guide)
    :home => {}
  }
}

// Chooses an exit afresh, after the player has changed something.
pub fn Commuter.think_again(edit self, guide: Guide) {
  proved require if @stage is :afloat(swim) { swim.spot.is_water() }
  claim has_thought_again(old self, self, guide)

  :afloat(Swim { spot, .. }) = copy @stage else return
  @stage = :afloat(Swim { spot, landing: guide.choose(spot, @habits.home) })
}

pub spec fn has_thought_again(before: Commuter, after: Commuter, guide: Guide) -> Bool {
  :afloat(was) = before.stage else return after == before
  after == Commuter { ..before, stage: after.stage }
    and after.stage is :afloat(swim)
    and swim.spot == was.spot
    and guide.is_soonest(swim.landing, swim.spot, before.habits.home, false)
}

fn Commuter.walk_to_river(edit self, now: Int, from: CornerId, guide: Guide, signs: Signposts) {
  if signs.leg_from(from) is some(leg) { return @begin(:to_river(leg), now, leg.ticks) }
  spot = districts.slipways[@habits.slipway].spot
  @stroke(Swim { spot, landing: guide.choose(spot, @habits.home) }, now, spot.pace())
}

fn Commuter.swim_on(edit self, now: Int, swim: Swim, guide: Guide, edit lines: Queues) {
  way = guide.landings[swim.landing]
  if not way.course.exit.is_at(swim.spot) {
    spot = way.course.stroke_from(swim.spot, @habits.favorite_lane)
    @stroke(Swim { ..swim, spot }, now, swim.spot.pace())
  } else if lines.join(way.course.exit, now) is some(wait) {
    @begin(:queueing(way.course.exit, way.corner), now, wait)
  } else {
    // Someone who thinks again just after being sent on may try the same steps twice.
    if not @sent_on_at.has(@trail.size) { @sent_on_at.push(@trail.size) }
    @stage =
      :afloat(Swim { ..swim, landing: guide.choose(swim.spot, @habits.home, must_pass: true) })
  }
}

fn Commuter.walk_home(edit self, now: Int, from: CornerId, guide: Guide) {
  leg = guide.leg_home(from, @habits.home) else return @begin(:home, now, 0)
  @begin(:to_home(leg), now, leg.ticks)
}

fn Commuter.stroke(edit self, swim: Swim, now: Int, pace: river.Pace) {
  @trail.push(swim.spot)
  @begin(:afloat(swim), now, pace.ticks)
}

fn Commuter.begin(edit self, stage: Stage, now: Int, ticks: Int) {
  (@stage, @since, @until) = (stage, now, now + ticks)
}
