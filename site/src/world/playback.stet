// Plays a summer against real time: each evening waits at six, runs, and ends with fireworks.
import ../rules/evening { Evening }
import ../rules/summer { Summer }

// At the normal speed, a minute of the evening passes in each second.
pub table Speed | ticks_per_second: F64 {
  paused        | 0.0
  normal        | 60.0
  hurried       | 240.0
}

// Every go but the summer's first waits until the player starts it. It's over once everyone is
// home, though the clock runs on through the fireworks.
pub type Phase = waiting | playing | over(fireworks_seconds: F32)

const fireworks_length: F32 = 12

// `speed` is the one that the player chose. `spare` is the fraction of a tick that has passed since
// the last whole one.
pub type Playback { pub readonly phase: Phase, pub speed: Speed = :normal, spare: F64 = 0.0 }

pub fn Playback.new(phase: Phase) -> Playback { Playback { phase } }

pub fn Playback.start(edit self) {
  if @phase is :waiting { (@phase, @speed) = (:playing, :normal) }
}

pub fn Playback.advance(edit self, seconds: F64, edit played: Summer) {
  if @phase is :waiting { return }
  @run_clock(seconds, edit played)
  if @speed != :paused and played.evening.is_over() { @run_fireworks(F32(seconds), edit played) }
}

fn Playback.run_fireworks(edit self, seconds: F32, edit played: Summer) {
  proved require played.evening.is_over()

  shown = @fireworks_seconds() + seconds
  if shown < fireworks_length {
    @phase = :over(shown)
  } else {
    played.start_next_evening()
    (@phase, @spare) = (:waiting, 0.0)
  }
}

fn Playback.run_clock(edit self, seconds: F64, edit played: Summer) {
  proved require @phase is not :waiting

  @spare += seconds * @actual_speed(played.evening).ticks_per_second
  while @spare >= 1.0 {
    played.tick()
    @spare -= 1.0
  }
}

// Once the last swimmer is out, there's nothing left to decide, so the walk home is hurried.
fn Playback.actual_speed(self, tonight: Evening) -> Speed {
  if @speed == :normal and tonight.has_only_stragglers() { :hurried } else { @speed }
}

// How long the fireworks have been going.
pub fn Playback.fireworks_seconds(self) -> F32 {
  if @phase is :over(seconds) { seconds } else { 0 }
}

// The evening's time in ticks, which moves smoothly.
pub fn Playback.now(self, tonight: Evening) -> F32 { F32(tonight.now) + F32(@spare) }
