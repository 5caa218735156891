// The game as it's watched. A World holds the summer and the parts that play it, show it and change
// it, and passes time and input on to them.
import shading { Vec2, saturate }
import ../rules/progress { Progress }
import ../rules/scores { stars_on }
import ../rules/summer { Summer }
import ../rules/week { Day }
import ./camera { Camera }
import ./following { Following }
import ./hand { Aim, Hand, Tool }
import ./levels
import ./playback { Playback, Speed }
import ./poses

// The first evening is joined at ten to seven, when the river is already busy.
const head_start = 50 * 60

const nightfall: F32 = 175 * 60

// `pointer` is in the page's pixels. `levels` says how full each channel is, from 0 to 1.
pub type World {
  pub readonly summer: Summer,
  pub readonly playback: Playback,
  pub camera: Camera,
  pub readonly hand: Hand = Hand {},
  pub pointer: Vec2? = none,
  pub readonly following: Following = Following(),
  pub readonly levels: List<F32>,
  pub readonly dusk: F32,
}
  claim if @playback.phase is :waiting { @summer.evening.now == 0 }

pub fn World.new() -> World { World.resume(Progress()) }

pub fn World.resume(kept: Progress) -> World {
  claim result.is_waiting() == not kept.scores.is_empty() and result.summer.scores == kept.scores

  var summer = Summer.resume(kept)
  if kept.scores.is_empty() {
    for _ in 0..head_start { summer.tick() }
  }

  World {
    summer,
    playback: Playback(if kept.scores.is_empty() { :playing } else { :waiting }),
    camera: Camera(),
    levels: levels.at_start(kept.works),
    dusk: F32(summer.evening.now) / nightfall,
  }
}

pub fn World.advance(edit self, seconds: F64) {
  // No speed starts an evening, and each new one waits.
  claim if old @is_waiting() or @summer.scores != old @summer.scores { @is_waiting() }
  claim if @summer.is_another_go != old @summer.is_another_go { @is_waiting() }

  // However another go ends, the summer has no more evenings and no more coins for it.
  claim if old @summer.is_another_go {
    @summer.scores.size == (old @summer).scores.size and @summer.works == old @summer.works
  }

  claim every day: Day {
    stars_on(day, @summer.scores) >= stars_on(day, (old @summer).scores)
  }

  @playback.advance(seconds, edit @summer)
  @following.chase(edit @camera, F32(seconds), @summer.evening.people, @now())
  levels.fill_or_drain(edit @levels, F32(seconds), @summer)

  // Between two evenings, the night lifts over a few seconds.
  @dusk = max(saturate(@now() / nightfall), @dusk - F32(seconds) / 4)
}

pub fn World.is_waiting(self) -> Bool { @playback.phase is :waiting }

pub fn World.start_evening(edit self) { @playback.start() }

pub fn World.set_speed(edit self, speed: Speed) { @playback.speed = speed }

// An evening that has started is played to its end.
pub fn World.switch_evening(edit self) {
  claim if not old @is_waiting() { identical(@summer, old @summer) }
  claim @is_waiting() == old @is_waiting()
  claim @summer.scores == old @summer.scores and @summer.works == old @summer.works

  if @is_waiting() { @summer.switch_evening() }
}

pub fn World.now(self) -> F32 { @playback.now(@summer.evening) }

// This is none for someone who's indoors.
pub fn World.place_of(self, id: Size) -> Vec2? {
  poses.place_of(@summer.evening.people, id, @now())
}

pub fn World.move_camera(edit self, shift: Vec2, around: Vec2, growth: F32) {
  @following.stop_chasing()
  @camera.move(shift, around, growth)
}

pub fn World.pick_up(edit self, tool: Tool) { (@hand, @following) = (Hand { tool }, Following()) }

pub fn World.aim(self) -> Aim {
  pixel = @pointer else return :nothing
  @hand.aim(@camera.to_map(pixel), hand.reach_under(@camera), @summer.works)
}

pub fn World.click(edit self) {
  claim @is_waiting() == old @is_waiting() and @summer.scores == old @summer.scores

  if @hand.tool == :follow { @following = @nearest_to_pointer() }
  aim = @aim()
  if @hand.click(aim) is some(work) { @summer.toggle(work) }
}

fn World.nearest_to_pointer(self) -> Following {
  at = @camera.to_map(@pointer else return Following())
  Following.nearest(at, hand.reach_under(@camera), @summer.evening.people, @now())
}
