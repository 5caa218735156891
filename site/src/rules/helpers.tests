import ../city/districts { AddressId }
import ../city/streets { CornerId, Land, Site, corners }
import ../city/walking { Footpath }
import ./progress { Progress }
import ./river { Channel, Column, Lane, Spot }
import ./summer { Summer }
import ./works { Works }

pub fn site(column: Column, lane: Lane) -> Site {
  streets.sites.first_where(it => it.spot == Spot { column, lane })
    else panic("there's no such site")
}

// A new player can afford these six, which earn Monday two stars with 3,725 ticks.
pub fn two_star_flights() -> List<Site> {
  [site(18, 0), site(33, 0), site(49, 0), site(20, 13), site(38, 13), site(44, 13)]
}

// A second evening's coins add these, for a Monday of 3,564.
pub fn three_more_flights() -> List<Site> { [site(15, 0), site(38, 0), site(25, 13)] }

// These are on the towpath of the Dyers' Leat.
pub fn leat_flights() -> List<Site> {
  [22, 25, 28].map(column => site(column, Channel.dyers_leat.lane()))
}

// A corner of one of a bank's long streets. Row 0 is the quay, and the others count inland from it.
pub fn street_corner(bank: Land, row: Size, column: Column) -> CornerId {
  streets.corner_ids.filter(id => corners[id].land == bank and corners[id].column == column)[row]
}

pub fn north_quay(column: Column) -> CornerId { street_corner(:north, 0, column) }

pub fn north_quay_path(one: Column, other: Column) -> Footpath {
  Footpath.between(north_quay(one), north_quay(other))
}

// This leads from some offices on the south bank to the slipway that their people use.
pub fn office_footpath() -> Footpath {
  Footpath.between(street_corner(:south, 3, 9), street_corner(:south, 0, 7))
}

pub fn north_quay_home(column: Column) -> AddressId {
  districts.addresses.find_where(it => it.corner == north_quay(column))
    else panic("nobody lives there")
}

// A summer in which nothing has been built, and each evening took 99 minutes.
pub fn after_evenings(count: Int) -> Progress { with_scores(List.filled(count, 5936)) }

// A summer with the first five flights, and these scores from its first Monday on.
pub fn with_scores(scores: [Size]) -> Progress {
  var kept = Progress()
  for ticks in scores { kept.add_evening(ticks) }
  kept
}

// Every day has three stars but Friday, which has none. That's next, and these steps get the city
// home in 55 minutes.
pub fn almost_won() -> Progress {
  kept = with_scores([2700, 2700, 2700, 2700, 7187, 2700, 2700, 2700, 2700])
  flights: List<(Lane, List<Column>)> = [
    (0, [16, 18, 22, 24, 26, 32, 34, 38, 44, 48, 49, 50, 52, 56]),
    (3, [30, 41]),
    (6, [20, 28]),
    (9, [47]),
    (10, [43]),
    (13, [18, 20, 22, 26, 28, 32, 38, 42, 44, 50, 52, 53]),
  ]

  var built = Works(64)
  for (lane, columns) in flights {
    for column in columns { built.toggle(:steps(site(column, lane))) }
  }

  Progress.of(built, kept.scores)
}

// This stops on the tick that the last person is home. An Evening by itself has `run_to_end`.
pub fn play_to_end(edit played: Summer) {
  while not played.evening.is_over() {
    expect played.evening.now < 30_000
    played.tick()
  }
}
