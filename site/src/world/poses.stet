// Where each person is on the map, between one move of the rules and the next.
import math { pi }
import shading { Vec2, saturate, sign, sin, smoothstep, vec2 }
import ../city/streets { CornerId, corners }
import ../city/terrain
import ../city/walking { Leg }
import ../rules/commuter { Commuter }
import ../rules/queues
import ./strokes { pavement }

// `wetness` is 0 on foot and 1 afloat.
pub data Pose { at: Vec2, heading: Vec2, wetness: F32 = 0, footpath: Leg? = none }

// How much of their present stage someone has done, from 0 to 1.
pub fn progress(person: Commuter, now: F32) -> F32 {
  saturate((now - F32(person.since)) / F32(max(person.until - person.since, 1)))
}

// This is none for anyone who's indoors.
pub fn pose_of(person: Commuter, id: Int, now: F32) -> Pose? {
  t = progress(person, now)
  match person.stage {
    :leaving_work | :home => none
    :to_river(leg) | :to_home(leg) => Pose {
      ..walk(pavement(leg.from, id), pavement(leg.to, id), t),
      footpath: if leg.is_footpath { leg } else { none },
    }
    :afloat(_) => swim(person, id, t)
    :queueing(_, corner) => queue(person, id, corner, t)
    :climbing(_, corner) => Pose {
      ..walk(swim(person, id, 1).at, pavement(corner, id), t),
      wetness: smoothstep(50, 25, now - F32(person.since)),
    }
  }
}

pub fn place_of(people: [Commuter], id: Size, now: F32) -> Vec2? {
  pose_of(people[id], id, now)?.at
}

fn walk(from: Vec2, to: Vec2, t: F32) -> Pose {
  Pose { at: from.mix(to, t), heading: (to - from).normalize_or_zero() }
}

fn swim(person: Commuter, id: Int, t: F32) -> Pose {
  bend = strokes.bend_of(person, id, person.trail.size - 1)
  wetness = if person.trail.size == 1 { smoothstep(0.6, 1, t) } else { 1 }
  Pose { at: bend.at(t), heading: bend.heading(max(t, 0.01)), wetness }
}

// Those who have longest to wait swing furthest out, and back as their turn comes. They go straight
// across the current, since they couldn't come back against it. A channel has no room to swing in.
fn queue(person: Commuter, id: Int, corner: CornerId, t: F32) -> Pose {
  arrival = swim(person, id, 1)
  to_steps = (corners[corner].at - arrival.at).normalize_or_zero()
  room: F32 = if person.trail.last()?.channel() is none { 12 } else { 0 }
  swing = sin(t * pi) * room * F32(person.until - person.since) / F32(queues.longest_wait)
  chart = terrain.to_chart(arrival.at)
  outward = vec2(0, sign(chart.y - terrain.to_chart(corners[corner].at).y))
  heading = arrival.heading.mix(to_steps, t).normalize_or_zero()
  Pose { ..arrival, at: terrain.to_map(chart + outward * swing), heading }
}
