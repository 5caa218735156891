// What every commuter knows: the way to the river, where the exits are, and how long each takes to
// get them home. Nobody can see a queue until they reach it.
import ../city/districts { AddressId, SlipwayId }
import ../city/streets { CornerId, Site }
import ../city/walking { Footpath, Leg, Signposts }
import ./course { Course, Exit }
import ./river { Channel, Lane, Spot }
import ./week { Day }

// An exit, with the swim that leads to it and the corner that it leads up to.
pub data Landing { course: Course, corner: CornerId }

pub fn climb_ticks(exit: Exit) -> Size {
  if exit == :beach { 240 } else { 70 }
}

// The first landing is always the beach, and then there's one for each flight of steps.
pub type Guide {
  pub readonly day: Day,
  pub readonly steps: List<Site>,
  pub readonly open: List<Channel>,
  pub readonly footpaths: List<Footpath>,
  pub readonly landings: List<Landing>,
  walks: List<Signposts>,
  to_slipways: List<Signposts>,
} where walks.size == districts.address_count and to_slipways.size == districts.slipway_count
  claim @landings.size == 1 + @steps.size
  claim @landings[0].course.exit == :beach and @landings[0].corner == streets.beach_corner
  claim every k, site in @steps {
    @landings[k + 1].course.exit == :steps(site.spot) and @landings[k + 1].corner == site.corner
  }
  claim every landing in @landings { landing.course.open == @open and landing.course.day == @day }
  claim lead_home(@walks, @footpaths)
  claim lead_to_river(@to_slipways, @footpaths)

// Each address has signposts to its own door, by way of just these footpaths.
spec fn lead_home(walks: [Signposts], footpaths: [Footpath]) -> Bool {
  walks.size == districts.address_count and every home: AddressId {
    walks[home].goal == districts.addresses[home].corner and walks[home].footpaths == footpaths
  }
}

spec fn lead_to_river(walks: [Signposts], footpaths: [Footpath]) -> Bool {
  walks.size == districts.slipway_count and every slipway: SlipwayId {
    walks[slipway].goal == districts.slipways[slipway].corner
      and walks[slipway].footpaths == footpaths
  }
}

pub fn Guide.new(steps: [Site], open: [Channel], footpaths: [Footpath], day: Day) -> Guide {
  claim result.steps == steps and result.open == open and result.footpaths == footpaths
  claim result.day == day

  assemble(steps, open, footpaths, day, walks_home(footpaths), walks_to_river(footpaths))
}

// The walks take much the longest to work out, so a change in the river keeps them.
pub fn Guide.with_river(self, steps: [Site], open: [Channel], day: Day) -> Guide {
  claim result.steps == steps and result.open == open and result.footpaths == @footpaths
  claim result.day == day

  assemble(steps, open, @footpaths, day, @walks, @to_slipways)
}

fn assemble(
  steps: [Site],
  open: [Channel],
  footpaths: [Footpath],
  day: Day,
  take walks: List<Signposts>,
  take to_slipways: List<Signposts>,
) -> Guide {
  proved require lead_home(walks, footpaths) and lead_to_river(to_slipways, footpaths)
  claim result.steps == steps and result.open == open and result.footpaths == footpaths
  claim result.day == day

  beach = Landing { course: Course(:beach, open, day), corner: streets.beach_corner }
  others =
    steps.map(site => Landing { course: Course(:steps(site.spot), open, day), corner: site.corner })
  Guide { day, steps, open, footpaths, landings: [beach] + others, walks, to_slipways }
}

fn walks_home(footpaths: [Footpath]) -> List<Signposts> {
  claim lead_home(result, footpaths)

  network = walking.Network(footpaths)
  districts.addresses.map(address => network.signposts_to(address.corner))
}

fn walks_to_river(footpaths: [Footpath]) -> List<Signposts> {
  claim lead_to_river(result, footpaths)

  network = walking.Network(footpaths)
  districts.slipways.map(site => network.signposts_to(site.corner))
}

pub fn Guide.leg_to_river(self, from: CornerId, slipway: SlipwayId) -> Leg? {
  claim (result is none) == (from == districts.slipways[slipway].corner)
  claim if result is some(leg) {
    leg.from == from
      and walking.can_walk(leg, @footpaths)
      and leg.ticks + @ticks_to_river(leg.to, slipway) == @ticks_to_river(from, slipway)
  }

  @to_slipways[slipway].leg_from(from)
}

pub spec fn Guide.ticks_to_river(self, from: CornerId, slipway: SlipwayId) -> Int {
  @to_slipways[slipway].ticks_from(from)
}

pub fn Guide.leg_home(self, from: CornerId, home: AddressId) -> Leg? {
  claim (result is none) == (from == districts.addresses[home].corner)
  claim if result is some(leg) {
    leg.from == from
      and walking.can_walk(leg, @footpaths)
      and leg.ticks + @walk_ticks(leg.to, home) == @walk_ticks(from, home)
  }

  @walks[home].leg_from(from)
}

pub spec fn Guide.walk_ticks(self, from: CornerId, home: AddressId) -> Int {
  @walks[home].ticks_from(from)
}

// The swim, the climb and the walk together, or none if the landing is out of reach.
pub fn Guide.ticks_home(self, from: Spot, landing: Size, home: AddressId) -> Int? {
  claim (result is not none) == @can_reach(from, landing)
  claim if result is some(ticks) { ticks == @journey(from, landing, home) }

  way = @landings[landing]
  swim = try way.course.ticks_from(from)
  swim + climb_ticks(way.course.exit) + @walks[home].ticks_from(way.corner)
}

pub spec fn Guide.can_reach(self, from: Spot, landing: Size) -> Bool {
  landing < @landings.size and @landings[landing].course.ticks_from(from) is not none
}

// The landing that gets a swimmer home soonest. One who `must_pass` can't get out at this spot.
pub fn Guide.choose(self, from: Spot, home: AddressId, must_pass: Bool = false) -> Size {
  require from.is_water() and not (must_pass and from.column == river.beach_column)
  claim @is_soonest(result, from, home, must_pass)

  // There's always something to choose, so the panic below can't happen.
  proof course.beach_is_in_reach(@landings[0].course, from)
  var best = 0
  var least = @ticks_home(from, 0, home) else panic("the beach is always in reach")
  for landing in 1..@landings.size {
    invariant best >= 0
      and @is_option(best, from, must_pass)
      and least == @journey(from, best, home)

    // No landing so far beats the best.
    invariant every other in 0..landing {
      if @is_option(other, from, must_pass) { least <= @journey(from, other, home) }
    }

    if must_pass and @landings[landing].course.exit.is_at(from) { continue }
    if @ticks_home(from, landing, home) is some(ticks) and ticks < least {
      (best, least) = (landing, ticks)
    }
  }

  best
}

pub spec fn Guide.is_soonest(
  self,
  chosen: Size,
  from: Spot,
  home: AddressId,
  must_pass: Bool,
) -> Bool {
  @is_option(chosen, from, must_pass) and every other in 0..@landings.size {
    if @is_option(other, from, must_pass) {
      @journey(from, chosen, home) <= @journey(from, other, home)
    }
  }
}

spec fn Guide.is_option(self, landing: Size, from: Spot, must_pass: Bool) -> Bool {
  @can_reach(from, landing) and not (must_pass and @landings[landing].course.exit.is_at(from))
}

pub spec fn Guide.journey(self, from: Spot, landing: Size, home: AddressId) -> Int {
  require landing < @landings.size

  Landing { course: swim, corner } = @landings[landing]
  (swim.ticks_from(from) else 0) + climb_ticks(swim.exit) + @walks[home].ticks_from(corner)
}

// No way home is quicker than the one that a swimmer chooses, whichever exit it uses, whichever
// lanes it swims through, and whichever streets and footpaths it follows.
pub proof fn no_way_home_is_quicker(
  guide: Guide,
  from: Spot,
  home: AddressId,
  must_pass: Bool,
  chosen: Size,
  other: Landing,
  lanes: [Lane],
  legs: [Leg],
) {
  require guide.is_soonest(chosen, from, home, must_pass)
  require guide.landings.has(other) and not (must_pass and other.course.exit.is_at(from))
  claim if course.swim_time(from, lanes, other.course.exit, guide.open, guide.day) is some(swim)
      and walking.walk_time(other.corner, legs, districts.addresses[home].corner, guide.footpaths)
        is some(walk) {
    guide.journey(from, chosen, home) <= swim + climb_ticks(other.course.exit) + walk
  }

  course.no_swim_is_quicker(other.course, from, lanes)
  walking.no_walk_is_quicker(guide.walks[home], other.corner, legs)
}

// No walk to a slipway is quicker than the guide's, whichever streets and footpaths it follows.
pub proof fn no_way_to_river_is_quicker(
  guide: Guide,
  from: CornerId,
  slipway: SlipwayId,
  legs: [Leg],
) {
  claim guide.ticks_to_river(districts.slipways[slipway].corner, slipway) == 0
  claim if walking.walk_time(from, legs, districts.slipways[slipway].corner, guide.footpaths)
      is some(walk) {
    guide.ticks_to_river(from, slipway) <= walk
  }

  walking.no_walk_is_quicker(guide.to_slipways[slipway], from, legs)
}
