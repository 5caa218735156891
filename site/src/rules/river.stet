// The river as a network, in whole numbers. Columns count downstream, from the offices to the
// beach. Lanes count across from the north bank, and each side channel is one more lane after
// those. A stroke takes a swimmer from one column to the next.
import ./week { Day }

// A stroke crosses at most one lane, so this is also the most lanes that can be crossed in a block.
pub const columns_per_block = 3
pub const beach_column = 20 * columns_per_block
pub const river_lanes = 14
pub const lane_count = river_lanes + Channel.all.size

pub type Column = Int where 0 <= it <= beach_column
pub type Lane = Int where 0 <= it < lane_count
pub data Spot { column: Column, lane: Lane }

// An island parts `north_lane` from the next lane, between the columns of its two tips.
pub table Island | north_lane: Int | first: Int | last: Int {
  heron          | 2               | 27         | 45
  minster        | 6               | 15         | 36
  lantern        | 9               | 39         | 55
}

// A side channel leaves the river's `bank_lane` at column `first`, and rejoins it at `last`.
pub table Channel | title: Str       | bank_lane: Int | first: Int | last: Int {
  mill_race       | "Mill Race"      | 0              | 11         | 31
  dyers_leat      | "Dyers' Leat"    | 13             | 14         | 37
  orchard_brook   | "Orchard Brook"  | 0              | 38         | 56
  ropewalk_canal  | "Ropewalk Canal" | 13             | 39         | 57
}

// How many ticks a stroke usually takes. A tick is a second of the city's time.
pub table Pace | ticks: Int {
  slow         | 72
  steady       | 50
  fast         | 36
}

pub fn Channel.lane(self) -> Lane { river_lanes + Int(self) }

pub fn Spot.channel(self) -> Channel? {
  if @lane < river_lanes { none } else { Channel.all[@lane - river_lanes] }
}

pub fn Spot.is_water(self) -> Bool {
  channel = @channel() else return true
  channel.first < @column < channel.last
}

// Whether there's land just south of a lane, on the way from this column to the next.
fn has_shore_south(column: Int, lane: Int) -> Bool {
  lane < 0
    or lane >= river_lanes - 1
    or Island.all.any(island => island.north_lane == lane and island.first <= column < island.last)
}

// The water drags along every shore, and runs fastest far from them, or in a smooth-walled channel.
pub fn Spot.pace(self) -> Pace {
  if @channel() is not none { return :fast }
  if has_shore_south(@column, @lane - 1) or has_shore_south(@column, @lane) { return :slow }
  if has_shore_south(@column, @lane - 2) or has_shore_south(@column, @lane + 1) { return :steady }
  :fast
}

pub fn Spot.stroke_ticks(self, day: Day) -> Size { @pace().ticks / day.current() }

// Whether one stroke leads from here to `lane` of the next column. A channel's gate is at its
// inlet, so shutting it traps nobody.
pub fn Spot.leads_to(self, lane: Lane, open: [Channel], day: Day) -> Bool {
  if @column == beach_column or not @is_water() { return false }
  if @channel() is some(channel) {
    return lane == (if @column + 1 == channel.last { channel.bank_lane } else { @lane })
  }

  if @next(lane).channel() is some(channel) {
    return @column == channel.first and @lane == channel.bank_lane and open.has(channel)
  }

  if lane == @lane { return true }
  if day.has_high_water() and @column % columns_per_block != 0 { return false }
  (lane - @lane).abs() == 1 and not has_shore_south(@column, min(lane, @lane))
}

pub fn Spot.next(self, lane: Lane) -> Spot {
  require @column < beach_column

  Spot { column: @column + 1, lane }
}

// The lane that the current takes a swimmer to. There's always one, so the river has no dead end.
pub spec fn drift(spot: Spot) -> Lane {
  if spot.channel() is some(channel) and spot.column + 1 == channel.last {
    return channel.bank_lane
  }

  spot.lane
}

pub proof fn has_no_dead_end(spot: Spot, open: [Channel], day: Day) {
  claim if spot.is_water() and spot.column < beach_column { spot.leads_to(drift(spot), open, day) }
}

pub proof fn strokes_are_safe(from: Spot, lane: Lane, open: [Channel], day: Day) {
  require from.leads_to(lane, open, day)

  // No stroke ends on dry land, skips a lane, passes through an island or gets by a shut gate.
  claim from.next(lane).is_water()
  claim if from.lane < river_lanes and lane < river_lanes { -1 <= lane - from.lane <= 1 }
  claim every island: Island {
    if island.first <= from.column < island.last and max(from.lane, lane) < river_lanes {
      (from.lane <= island.north_lane) == (lane <= island.north_lane)
    }
  }

  claim every channel: Channel {
    if lane == channel.lane() and from.lane != lane { open.has(channel) }
  }

  // On Thursday, only the first stroke of a block crosses a lane.
  claim if day == :thursday and max(from.lane, lane) < river_lanes and from.column % 3 != 0 {
    lane == from.lane
  }

  // A channel is entered only at its inlet and left only at its outlet, both beside its own bank.
  claim every channel: Channel {
    if lane == channel.lane() and from.lane != lane {
      from == Spot { column: channel.first, lane: channel.bank_lane }
    }
  }

  claim every channel: Channel {
    if from.lane == channel.lane() and from.lane != lane {
      from.column + 1 == channel.last and lane == channel.bank_lane
    }
  }
}

// A river that allowed too little would be safe, and the quickest way would be of the ways left.
pub proof fn no_stroke_is_withheld(from: Spot, lane: Lane, open: [Channel], day: Day) {
  // Only an island or Thursday's high water keeps a swimmer from the next lane.
  claim if from.column < beach_column
      and max(from.lane, lane) < river_lanes
      and -1 <= lane - from.lane <= 1
      and (day != :thursday or from.column % 3 == 0 or lane == from.lane) {
    from.leads_to(lane, open, day) or any island: Island {
      island.first <= from.column < island.last
        and min(from.lane, lane) <= island.north_lane < max(from.lane, lane)
    }
  }

  // An open channel lets in whoever is at its inlet.
  claim every channel in open {
    Spot { column: channel.first, lane: channel.bank_lane }.leads_to(channel.lane(), open, day)
  }
}
