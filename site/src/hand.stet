// The player's tool, and what a click with it would do.
import shading { Vec2 }
import ./city/streets { Site }
import ./city/terrain
import ./rules/river { Channel }
import ./rules/works { Work, Works }

pub type Tool = steps | channel

pub data Hand { tool: Tool = :steps }

pub type Aim = nothing | toggle(Work)

// `reach` is how far from the pointer a click can take hold of something.
pub fn Hand.aim(self, at: Vec2, reach: F32, built: Works) -> Aim {
  match @tool {
    :steps => aim_steps(at, reach, built)
    :channel => aim_channel(at, reach)
  }
}

// Steps on a shut channel would be no use, so they can only be taken away.
pub fn open_sites(built: Works) -> List<Site> {
  (open, standing) = (built.channels(), built.steps())
  streets.sites.filter(site => {
    channel = site.spot.channel() else return true
    open.has(channel) or standing.has(site)
  })
}

fn aim_steps(at: Vec2, reach: F32, built: Works) -> Aim {
  site =
    nearest(open_sites(built), reach, it => (it.waterline() - at).length()) else return :nothing
  :toggle(:steps(site))
}

fn aim_channel(at: Vec2, reach: F32) -> Aim {
  points = Channel.all.flat_map(it => terrain.channel_line(it).map(point => (it, point)))
  (channel, _) = nearest(points, reach, ((_, point)) => (point - at).length()) else return :nothing
  :toggle(:channel(channel))
}

fn nearest<T: Copy>(choices: [T], reach: F32, distance: fn(T) -> F32) -> T? {
  var best: T? = none, least = reach
  for choice in choices {
    apart = distance(choice)
    if apart < least { (best, least) = (choice, apart) }
  }

  best
}
