// Marks over the city that show what the tool can do, and what a click would do.
import math { tau }
import shading { Rgba, Vec2, direction, srgb, white }
import ../city/districts
import ../city/streets { Site, corners }
import ../city/terrain
import ../rules/course { Course }
import ../rules/itinerary { Itinerary }
import ../rules/river { Channel, Spot }
import ../rules/week { Day }
import ../rules/works { Work, Works }
import ../world/hand
import ../world/world { World }
import ./fixtures
import ./shapes { Shape, disc, line }

const funnel_columns = 12
const red = fixtures.full.with_alpha(0.55)
const aqua = srgb(0x5fe6ea)

pub fn all(world: World) -> List<Shape> {
  (built, day) = (world.summer.works, world.summer.evening.day())
  way_ahead(world) + offers(world.hand, built) + match world.aim() {
    :nothing => []
    :anchor(corner) => [disc(corners[corner].at, 8, aqua.with_alpha(0.8))]
    :bad_footpath(end, _) => [line(corners[world.hand.anchor else end].at, corners[end].at, 2, red)]
    :toggle(work) => if built.built.has(work) { removal(work) } else { preview(work, built, day) }
  }
}

fn offers(held: hand.Hand, built: Works) -> List<Shape> {
  match held.tool {
    :follow => []
    :footpath => if held.anchor is some(start) {
      [disc(corners[start].at, 8, aqua.opaque())]
    } else {
      []
    }
    :steps => hand.open_sites(built).map(site => disc(site.waterline(), 1.9, white.with_alpha(0.7)))
    :channel => Channel.all
      .filter(it => not built.channels().has(it))
      .flat_map(it => dotted(it, 1.8, white.with_alpha(0.9)))
  }
}

fn preview(work: Work, built: Works, day: Day) -> List<Shape> {
  match work {
    :steps(site) => funnel(site, built, day) + fixtures.flight(site, 0.75)
    :channel(channel) => dotted(channel, 11, aqua.with_alpha(0.3))
    :footpath(path) => fixtures.footpath(path.from, path.to, 0.7)
  }
}

fn removal(work: Work) -> List<Shape> {
  match work {
    :steps(site) => [disc(site.waterline(), 17, red)]
    :channel(channel) => dotted(channel, 4, red)
    :footpath(path) => [line(corners[path.from].at, corners[path.to].at, 7, red)]
  }
}

fn dotted(channel: Channel, radius: F32, color: Rgba) -> List<Shape> {
  terrain.channel_line(channel).map(at => disc(at, radius, color))
}

// A ring round the person who's being followed, and a dotted line from them to their door.
fn way_ahead(world: World) -> List<Shape> {
  id = world.following.person else return []
  here = world.place_of(id) else return []
  person = world.summer.evening.people[id]
  Itinerary { swim, walk } = Itinerary(person, world.summer.evening.guide)
  way = [here] + swim.map(spot => terrain.place_of(spot)) + walk.map(corner => corners[corner].at)

  var dots = ring(here) + ring(corners[districts.addresses[person.habits.home].corner].at)
  for k in 1..way.size { dots.append(shapes.beads(way[k - 1], way[k], 7)) }
  dots.flat_map(at => [disc(at, 1.7, fixtures.ink.with_alpha(0.8)), disc(at, 1.1, white.opaque())])
}

fn ring(center: Vec2) -> List<Vec2> {
  List.filled_by(16, k => center + direction(F32(k) * tau / 16) * 11)
}

// Dots on the water from which a swimmer could still cross to these steps in time. At high water
// the crossing takes most of the river, so they go all the way back past the slipways, without
// fading.
fn funnel(site: Site, built: Works, day: Day) -> List<Shape> {
  course = Course(:steps(site.spot), built.channels(), day)
  length = if day.has_high_water() { river.beach_column } else { funnel_columns }
  var dots = List<Shape>()
  for column in max(site.spot.column - length, 0)..site.spot.column {
    fading = if day.has_high_water() { 0 } else { site.spot.column - column }
    nearness = 1 - F32(fading) / F32(length + 1)
    for lane in 0..river.lane_count {
      spot = Spot { column, lane }
      is_dry = spot.channel() is some(channel) and not course.open.has(channel)
      if is_dry or course.ticks_from(spot) is none { continue }
      dots.push(disc(terrain.place_of(spot), 2.6, white.with_alpha(nearness * 0.8)))
    }
  }

  dots
}
