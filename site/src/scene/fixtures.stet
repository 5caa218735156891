// What the player has built, as shapes.
import shading { Vec2, sin, srgb, vec2, white }
import ../city/streets { CornerId, Site, corners }
import ../city/walking { Footpath }
import ../rules/queues { longest_wait, ticks_per_climber }
import ../rules/summer { Summer }
import ../rules/week { Day }
import ../rules/works { Works }
import ../world/world { World }
import ./channels
import ./light { Light }
import ./paving
import ./shapes { Shape, box, disc }

const stone = srgb(0xfffaf0)
pub const ink = srgb(0x12283c)
const clear = srgb(0x3fe08a)
const busy = srgb(0xffc23a)
pub const full = srgb(0xff3b30)

pub fn underfoot(world: World) -> List<Shape> {
  world.summer.works.steps().flat_map(site => flight(site, 1)) + channels.shut_gates(world)
}

pub fn signals(summer: Summer, light: Light) -> List<Shape> {
  summer.works.steps().flat_map(site => {
    signal(
      site,
      summer.evening.queues.wait_at(site.spot, summer.evening.now),
      summer.evening.day(),
      light,
    )
  })
}

// One that's been taken away lingers, faintly, under those who were already on it.
pub fn footpaths(built: Works, in_use: Set<(CornerId, CornerId)>) -> List<Shape> {
  standing = built.footpaths().map(path => (path.from, path.to))
  var found = standing.flat_map(((from, to)) => footpath(from, to, 1))
  for (from, to) in in_use {
    if not standing.has((from, to)) { found.append(footpath(from, to, 0.3)) }
  }

  found
}

// A raised boardwalk, with arrows that point the way upstream.
pub fn footpath(start: CornerId, end: CornerId, alpha: F32) -> List<Shape> {
  (from, to) = (corners[start].at, corners[end].at)
  back = (from - to).normalize_or_zero() * 3
  arrows = shapes.beads(from, to, 26).flat_map(tip => {
    [back + back.perpendicular(), back - back.perpendicular()].map(
      wing => shapes.line(tip, tip + wing, 0.8, stone.with_alpha(alpha))
    )
  })

  landings = [from, to].flat_map(at => [
    disc(at, 8, paving.railing.with_alpha(alpha)),
    disc(at, 6.6, paving.decking.with_alpha(alpha)),
  ])
  paving.boardwalk(from, to, alpha) + arrows + landings
}

// The treads fan out as they go down to the water.
pub fn flight(site: Site, alpha: F32) -> List<Shape> {
  down = (site.waterline() - corners[site.corner].at).normalize_or_zero()
  var treads = List<Shape>()
  for k in reverse 0..4 {
    (center, half) = (site.waterline() + down * (F32(k) * 3.2 - 4), vec2(1.7, 9 + F32(k) * 2))
    treads.push(box(center, down, half + 0.7, ink.with_alpha(0.7 * alpha)))
    treads.push(box(center, down, half, (stone * (1 - F32(k) * 0.08)).with_alpha(alpha)))
  }

  treads
}

// A round lamp at the top shows how long the queue is.
fn signal(site: Site, wait: Int, day: Day, light: Light) -> List<Shape> {
  (at, radius) = (site.lamp(), 11 / light.zoom.sqrt())
  if wait > longest_wait - ticks_per_climber(site.spot, day) { return full_sign(at, radius, light) }
  [
    disc(at, radius, ink.opaque()),
    disc(at, radius * 0.82, white.opaque()),
    disc(at, radius * 0.66, clear.mix(busy, F32(wait) / F32(longest_wait)).opaque()),
  ]
}

// When the queue has one place left, or none, the lamp gives way to a throbbing square with a
// cross.
fn full_sign(at: Vec2, radius: F32, light: Light) -> List<Shape> {
  half = vec2(radius, radius) * 1.2
  arms = [half * 0.6, half.perpendicular() * 0.6]
  [
    disc(at, radius * (2.1 + sin(light.ticks * 0.1) * 0.3), full.with_alpha(0.4)),
    box(at, vec2(1, 0), half, ink.opaque()),
    box(at, vec2(1, 0), half * 0.86, full.opaque()),
  ][..] + arms.map(arm => shapes.line(at - arm, at + arm, radius * 0.16, white.opaque()))
}
