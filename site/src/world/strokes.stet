// The smooth curve through the spots that someone has swum, and their place on a pavement.
import shading { Vec2, random, vec2 }
import ../city/districts
import ../city/streets { CornerId, corners }
import ../city/terrain
import ../rules/commuter { Commuter }
import ../rules/river { Channel }

// A quadratic Bézier curve.
pub data Bend { from: Vec2, via: Vec2, to: Vec2 }

pub fn Bend.at(self, t: F32) -> Vec2 { @from.mix(@via, t).mix(@via.mix(@to, t), t) }

pub fn Bend.heading(self, t: F32) -> Vec2 { (@via - @from).mix(@to - @via, t).normalize_or_zero() }

// Each person keeps a little to one side, so that a lane or a street holds several abreast.
fn elbow_room(id: Int) -> Vec2 { vec2(random(2 * id) * 2 - 1, random(2 * id + 1) * 2 - 1) }

// Where one stroke is drawn. It's half a column behind the rules, since rounding off a turn takes
// knowing the spot after it.
pub fn bend_of(person: Commuter, id: Int, stroke: Int) -> Bend {
  // Neighbors swim together, so a lane's ribbons lie in stripes and don't blur into one color.
  stripe = F32(Int(person.district()) % 3 - 1)
  offset = elbow_room(id) * vec2(4, 3) + vec2(0, stripe * 5)
  before = waypoint(person, id, stroke - 2, offset)
  via = waypoint(person, id, stroke - 1, offset)
  after = waypoint(person, id, stroke, offset)
  Bend { from: via.mix(before, 0.5), via, to: via.mix(after, 0.5) }
}

// Whether anyone is still drawn in a channel, at this column or above it. Each is drawn among their
// last three spots, and so is there for a little longer than the rules have them.
pub fn is_anyone_in(channel: Channel, people: [Commuter], down_to: Int) -> Bool {
  people.any(person => {
    person.stage is :afloat(_) | :queueing(_, _) | :climbing(_, _)
      and person.trail[max(person.trail.size - 3, 0)..].any(
        spot => spot.lane == channel.lane() and spot.column <= down_to
      )
  })
}

fn waypoint(person: Commuter, id: Int, stroke: Int, offset: Vec2) -> Vec2 {
  if stroke < 0 {
    return pavement(districts.slipways[person.habits.slipway].corner, id)
  }

  terrain.place_of(person.trail[stroke]) + offset
}

pub fn pavement(corner: CornerId, id: Int) -> Vec2 { corners[corner].at + elbow_room(id) * 3.2 }
