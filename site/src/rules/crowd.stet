// The city's people. They keep the same habits every week, so a day's evenings can be compared.
import random { Rng }
import ../city/districts { SlipwayId, address_ids }
import ../city/streets { CornerId, corners }
import ./commuter { Habits }
import ./river
import ./week { Day }

// The offices empty in waves, and the last swim home in the dark. These are in minutes after six.
const closing_times = [0, 0, 25, 30, 55, 60, 85, 100, 120, 125]

const party_addresses = address_ids.filter(id => districts.addresses[id].district == :dyers_quarter)

// Whether someone is staying with friends tonight.
pub fn is_guest(person: Size, day: Day) -> Bool { day.has_party() and person % 2 == 0 }

pub fn habits_on(day: Day, person: Size) -> Habits {
  spec usual = habits_of(person)
  claim result == Habits { ..usual, home: result.home, leaves_at: result.leaves_at }
  claim result.leaves_at == (if day == :friday { usual.leaves_at / 3 } else { usual.leaves_at })
  claim if day == :tuesday and person % 2 == 0 {
    districts.addresses[result.home].district == :dyers_quarter
  } else {
    result.home == usual.home
  }

  var habits = habits_of(person)
  if is_guest(person, day) {
    habits.home = party_addresses[person / 2 % party_addresses.size]
  }

  if day.closes_early() { habits.leaves_at /= 3 }
  habits
}

// What someone does on an ordinary evening.
pub fn habits_of(person: Int) -> Habits {
  claim 0 <= result.leaves_at < 3 * 3600

  var rng = random.stream(7, person)
  office = districts.offices[rng.below(districts.offices.size)]
  Habits {
    office,
    leaves_at: leaving_time(edit rng),
    slipway: nearest_slipway(office),
    favorite_lane: rng.below(river.river_lanes),
    home: rng.below(districts.addresses.size),
  }
}

fn leaving_time(edit rng: Rng) -> Int {
  closing_times[rng.below(closing_times.size)] * 60 + rng.below(1800)
}

fn nearest_slipway(office: CornerId) -> SlipwayId {
  distances =
    districts.slipways.map(site => (corners[site.corner].at - corners[office].at).length())
  distances.find_where(one => distances.all(other => one <= other)) else panic("there are slipways")
}
