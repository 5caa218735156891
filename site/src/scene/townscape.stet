// Where the buildings and trees stand. They line the streets wherever there's room.
import random { Rng }
import shading { Vec2, noise, srgb, vec2 }
import ../city/districts
import ../city/streets { CornerId, corners }
import ../city/terrain
import ../rules/river { Channel, columns_per_block }
import ./ground
import ./paving { road_radius }
import ./props { Prop }
import ./shapes { Outline }

const tile = srgb(0xbf9078)
const slate = srgb(0x8b97a8)
const concrete = srgb(0xe3e0da)
const copper = srgb(0x6fb9a0)
const dark_leaves = srgb(0x3f7d4e)
const light_leaves = srgb(0x7dab55)

// `clearings` are points along the streets and channels, each with the room that it needs.
type Planner { placed: List<Prop>, clearings: List<(Vec2, F32)>, rng: Rng }

pub fn all() -> List<Prop> {
  var planner = Planner { placed: minster(), clearings: clearings(), rng: random.new(3) }
  for id in streets.corner_ids {
    if not starts_block(id) { continue }
    planner.line_block(id, -1)
    planner.line_block(id, 1)
  }

  for _ in 0..11_000 { planner.plant_tree() }
  planner.placed
}

fn clearings() -> List<(Vec2, F32)> {
  var found = List<(Vec2, F32)>()
  for street in streets.all {
    for at in shapes.beads(street.start(), street.end(), 9) { found.push((at, road_radius)) }
  }

  for channel in Channel.all {
    for at in terrain.channel_line(channel) { found.push((at, 13)) }
  }

  found
}

fn starts_block(id: CornerId) -> Bool {
  end = corners.get(id + columns_per_block) else return false
  corners[id].column % columns_per_block == 0
    and end.land == corners[id].land
    and end.column == corners[id].column + columns_per_block
}

// Builds a row along one side of the block that starts at a corner.
fn Planner.line_block(edit self, id: CornerId, side: F32) {
  (from, to) = (corners[id].at, corners[id + columns_per_block].at)
  axis = (to - from).normalize_or_zero()
  district = districts.district_of(corners[id + 1])
  plots = shapes.beads(from + axis * 10, to - axis * 10, if district is none { 28 } else { 16 })
  frontage = ((to - from).length() - 20) / F32(plots.size)
  for plot in plots {
    half = vec2(frontage / 2 - 0.5, (if district is none { 10.5 } else { 7 }) + @roll() * 2.5)
    outline = Outline { center: plot + axis.perpendicular() * side * (half.y + 8.5), axis, half }
    if is_wooded(outline.center) { continue }
    @place(
      if district is some(it) { house(outline, it, @roll()) } else { office(outline, @roll()) }
    )
  }
}

fn house(outline: Outline, district: districts.District, quirk: F32) -> Prop {
  color = tile.mix(srgb(district.color) * 0.8, 0.3 + shading.fract(quirk * 13) * 0.45)
  Prop { kind: :house, outline, height: 5 + quirk * 3, color, quirk }
}

fn office(outline: Outline, quirk: F32) -> Prop {
  Prop { kind: :office, outline, height: 8 + quirk * 14, color: slate.mix(concrete, quirk), quirk }
}

// A nave, a transept and a tower, in the middle of the island that's named after them.
fn minster() -> List<Prop> {
  center = terrain.to_map(vec2(terrain.along_of(25) + 15, 0))
  nave = Outline { center, half: vec2(33, 11) }
  transept = Outline { center: center + vec2(12, 0), axis: vec2(0, 1), half: vec2(26, 9) }
  tower = Outline { center: transept.center, half: vec2(8, 10) }
  [(nave, 12), (transept, 12), (tower, 30)].map(((outline, height)) => {
    Prop { kind: :house, outline, height: F32(height), color: copper, quirk: 1 }
  })
}

fn is_wooded(at: Vec2) -> Bool { noise(at * 0.009 + 4) > 0.78 }

fn Planner.plant_tree(edit self) {
  chart = vec2(@roll() * (terrain.beach_along + 460) - 500, @roll() * 1600 - 800)
  center = terrain.to_map(chart)
  is_in_town = chart.x > -50 and chart.y.abs() < terrain.town_edge(chart.x) + 50
  if not is_wooded(center) and @roll() > (if is_in_town { 0.6 } else { 0.04 }) { return }

  quirk = @roll()
  radius = 5 + @roll() * 4.5
  outline = Outline { center, half: vec2(radius, radius), rounding: radius }
  @place(Prop {
    kind: :tree,
    outline,
    height: radius,
    color: dark_leaves.mix(light_leaves, quirk),
    quirk,
  })
}

fn Planner.place(edit self, prop: Prop) {
  if is_on_land(prop.outline) and @has_room(prop.outline) { @placed.push(prop) }
}

fn is_on_land(outline: Outline) -> Bool {
  ground.sound(terrain.to_chart(outline.center)).depth < -outline.half.y - 2
}

fn Planner.has_room(self, outline: Outline) -> Bool {
  @clearings.all(((at, room)) => is_far(at, outline) or outline.distance(at) > room)
    and @placed.all(other => {
      is_far(other.outline.center, outline)
        or other.outline.distance(outline.center) > outline.half.y * 0.7
    })
}

// A quick test that spares most pairs the exact one.
fn is_far(at: Vec2, outline: Outline) -> Bool { (at.x - outline.center.x).abs() > 45 }

fn Planner.roll(edit self) -> F32 { F32(@rng.float()) }
