// The player's tool, and what a click with it would do.
import shading { Vec2, clamp }
import ../city/streets { CornerId, Site, corners }
import ../city/terrain
import ../city/walking { BadFootpath, Footpath }
import ../rules/river { Channel }
import ../rules/works { Work, Works }
import ./camera { Camera }

pub type Tool = steps | channel | footpath | follow

// `anchor` is the first end of a footpath, while the other is being chosen.
pub data Hand { tool: Tool = :steps, anchor: CornerId? = none }

pub type Aim =
  | nothing
  | toggle(Work)
  | anchor(CornerId)
  | bad_footpath(end: CornerId, why: BadFootpath)

const reach_in_pixels: F32 = 14

// How far from the pointer a click can take hold of something, in the map's units.
pub fn reach_under(camera: Camera) -> F32 { 20 + reach_in_pixels / camera.scale() }

// Returns the work that's to be built or taken away, if any. Every click lets go of the anchor
// that was held.
pub fn Hand.click(edit self, aim: Aim) -> Work? {
  @anchor = none
  match aim {
    :nothing => {}
    :anchor(corner) => @anchor = corner
    :bad_footpath(_, why) => fail why
    :toggle(work) => return work
  }

  none
}

pub fn Hand.aim(self, at: Vec2, reach: F32, built: Works) -> Aim {
  match @tool {
    :steps => aim_steps(at, reach, built)
    :channel => aim_channel(at, reach)
    :follow => :nothing
    :footpath => if @anchor is some(start) {
      aim_far_end(at, start)
    } else {
      aim_footpath(at, reach, built)
    }
  }
}

// Steps on a shut channel would be no use, so they can only be taken away.
pub fn open_sites(built: Works) -> List<Site> {
  (open, standing) = (built.channels(), built.steps())
  streets.sites.filter(site => {
    channel = site.spot.channel() else return true
    open.has(channel) or standing.has(site)
  })
}

// Steps that stand can be taken by their lamp as well as their foot.
fn aim_steps(at: Vec2, reach: F32, built: Works) -> Aim {
  points =
    open_sites(built).map(it => (it, it.waterline())) + built.steps().map(it => (it, it.lamp()))
  (site, _) = nearest(points, reach, ((_, point)) => (point - at).length()) else return :nothing
  :toggle(:steps(site))
}

fn aim_channel(at: Vec2, reach: F32) -> Aim {
  points = Channel.all.flat_map(it => terrain.channel_line(it).map(point => (it, point)))
  (channel, _) = nearest(points, reach, ((_, point)) => (point - at).length()) else return :nothing
  :toggle(:channel(channel))
}

// The middle of a footpath takes it away. Its ends are left free, for joining another on.
fn aim_footpath(at: Vec2, reach: F32, built: Works) -> Aim {
  paths = built.footpaths().filter(it => to_middle_half(it, at) < to_an_end(it, at))
  if nearest(paths, reach / 2, it => to_middle_half(it, at)) is some(path) {
    return :toggle(:footpath(path))
  }

  :anchor(corner_near(at) else return :nothing)
}

fn to_an_end(path: Footpath, at: Vec2) -> F32 {
  min((corners[path.from].at - at).length(), (corners[path.to].at - at).length())
}

fn to_middle_half(path: Footpath, at: Vec2) -> F32 {
  (from, span) = (corners[path.from].at, corners[path.to].at - corners[path.from].at)
  (from + span * clamp((at - from).dot(span) / span.length_squared(), 0.25, 0.75) - at).length()
}

fn aim_far_end(at: Vec2, start: CornerId) -> Aim {
  end = corner_near(at) else return :nothing
  if end == start { return :nothing }
  Aim.toggle(:footpath(Footpath.between(start, end))) catch why { :bad_footpath(end, why) }
}

// This reaches far enough to find the beach's one corner from anywhere on its sand.
fn corner_near(at: Vec2) -> CornerId? {
  nearest(streets.corner_ids, 120, id => (corners[id].at - at).length())
}

pub fn nearest<T: Copy>(choices: [T], reach: F32, distance: fn(T) -> F32) -> T? {
  var best: T? = none, least = reach
  for choice in choices {
    apart = distance(choice)
    if apart < least { (best, least) = (choice, apart) }
  }

  best
}
