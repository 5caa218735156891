// The water in the side channels, which takes a moment to run in or to drain away.
import shading { saturate }
import ../rules/river { Channel }
import ../rules/summer { Summer }
import ../rules/works { Works }
import ./strokes

const change_per_second: F32 = 0.7

// How full each channel is, from 0 to 1. A channel that's already open starts full.
pub fn at_start(built: Works) -> List<F32> {
  Channel.all.map(channel => if built.channels().has(channel) { 1 } else { 0 })
}

// A channel that's been shut keeps its water until the last swimmer is out.
pub fn fill_or_drain(edit levels: List<F32>, seconds: F32, tonight: Summer) {
  for channel in Channel.all {
    level = levels[Int(channel)]
    is_wet = tonight.works.channels().has(channel)
      or (level > 0 and strokes.is_anyone_in(channel, tonight.evening.people, channel.last))
    change = if is_wet { change_per_second } else { -change_per_second }
    levels[Int(channel)] = saturate(level + seconds * change)
  }
}
