// The game as it's watched: the rules, run against real time, and a camera on them.
import shading { Vec2, saturate }
import ../rules/progress { Progress }
import ../rules/river { Channel }
import ../rules/scores { stars_on }
import ../rules/summer { Summer }
import ../rules/week { Day }
import ./camera { Camera }
import ./hand { Aim, Hand, Tool }
import ./playback { Playback, Speed }
import ./poses
import ./strokes

// The first evening is joined at ten to seven, when the river is already busy.
const head_start = 50 * 60

const nightfall: F32 = 175 * 60
const reach_in_pixels: F32 = 14

// `pointer` is in the page's pixels. `levels` says how full each channel is, from 0 to 1.
pub type World {
  pub readonly summer: Summer,
  pub readonly playback: Playback,
  pub camera: Camera,
  pub readonly hand: Hand = Hand {},
  pub pointer: Vec2? = none,
  pub readonly levels: List<F32>,
  pub readonly dusk: F32,
  pub readonly followed: Size? = none,
  pub is_chasing: Bool = false,
}
  claim if @playback.phase is :waiting { @summer.evening.now == 0 }

pub fn World.new() -> World { World.resume(Progress()) }

pub fn World.resume(kept: Progress) -> World {
  claim result.is_waiting() == not kept.scores.is_empty() and result.summer.scores == kept.scores

  var summer = Summer.resume(kept)
  if kept.scores.is_empty() {
    for _ in 0..head_start { summer.tick() }
  }

  World {
    summer,
    playback: Playback(if kept.scores.is_empty() { :playing } else { :waiting }),
    camera: Camera(),
    levels: Channel.all.map(channel => if kept.works.channels().has(channel) { 1 } else { 0 }),
    dusk: F32(summer.evening.now) / nightfall,
  }
}

pub fn World.advance(edit self, seconds: F64) {
  // No speed starts an evening, and each new one waits.
  claim if old @is_waiting() or @summer.scores != old @summer.scores { @is_waiting() }
  claim if @summer.is_another_go != old @summer.is_another_go { @is_waiting() }

  // However another go ends, the summer has no more evenings and no more coins for it.
  claim if old @summer.is_another_go {
    @summer.scores.size == (old @summer).scores.size and @summer.works == old @summer.works
  }

  claim every day: Day {
    stars_on(day, @summer.scores) >= stars_on(day, (old @summer).scores)
  }

  @playback.advance(seconds, edit @summer)
  if @is_chasing and @followed is some(id) and @place_of(id) is some(at) {
    @camera.chase(at, F32(seconds))
  }

  @move_water(F32(seconds))

  // Between two evenings, the night lifts over a few seconds.
  @dusk = max(saturate(@now() / nightfall), @dusk - F32(seconds) / 4)
}

pub fn World.is_waiting(self) -> Bool { @playback.phase is :waiting }

pub fn World.start_evening(edit self) { @playback.start() }

pub fn World.set_speed(edit self, speed: Speed) { @playback.speed = speed }

// An evening that has started is played to its end.
pub fn World.switch_evening(edit self) {
  claim if not old @is_waiting() { identical(@summer, old @summer) }
  claim @is_waiting() == old @is_waiting()
  claim @summer.scores == old @summer.scores and @summer.works == old @summer.works

  if @is_waiting() { @summer.switch_evening() }
}

// A channel that's been shut keeps its water until the last swimmer is out.
fn World.move_water(edit self, seconds: F32) {
  for channel in Channel.all {
    level = @levels[Int(channel)]
    is_wet = @summer.works.channels().has(channel)
      or (level > 0 and strokes.is_anyone_in(channel, @summer.evening.people, channel.last))
    @levels[Int(channel)] = saturate(level + seconds * (if is_wet { 0.7 } else { -0.7 }))
  }
}

pub fn World.now(self) -> F32 { @playback.now(@summer.evening) }

pub fn World.aim(self) -> Aim {
  pixel = @pointer else return :nothing
  @hand.aim(@camera.to_map(pixel), @reach(), @summer.works)
}

pub fn World.pick_up(edit self, tool: Tool) { (@hand, @followed) = (Hand { tool }, none) }

// This is none for someone who's indoors.
pub fn World.place_of(self, id: Size) -> Vec2? {
  poses.pose_of(@summer.evening.people[id], id, @now())?.at
}

fn World.person_nearest_pointer(self) -> Size? {
  at = @camera.to_map(try @pointer)
  ids: List<Size> = List.filled_by(@summer.evening.people.size, id => id)
  hand.nearest(ids, @reach(), id => @place_of(id).map(place => (place - at).length()) else @reach())
}

fn World.reach(self) -> F32 { 20 + reach_in_pixels / @camera.scale() }

pub fn World.click(edit self) {
  claim @is_waiting() == old @is_waiting() and @summer.scores == old @summer.scores

  if @hand.tool == :follow { (@followed, @is_chasing) = (@person_nearest_pointer(), true) }

  aim = @aim()
  @hand.anchor = none
  match aim {
    :nothing => {}
    :anchor(corner) => @hand.anchor = corner
    :bad_footpath(_, why) => fail why
    :toggle(work) => @summer.toggle(work)
  }
}
