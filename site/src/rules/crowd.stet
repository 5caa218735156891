// The city's people. They keep the same habits every evening, so evenings can be compared.
import random { Rng }
import ../city/districts { SlipwayId }
import ../city/streets { CornerId, corners }
import ./commuter { Habits }
import ./river

// The offices empty in waves, and the last swim home in the dark. These are in minutes after six.
const closing_times = [0, 0, 25, 30, 55, 60, 85, 100, 120, 125]

pub fn habits_of(person: Int) -> Habits {
  claim 0 <= result.leaves_at < 3 * 3600

  var rng = random.stream(7, person)
  office = districts.offices[rng.below(districts.offices.size)]
  Habits {
    office,
    leaves_at: leaving_time(edit rng),
    slipway: nearest_slipway(office),
    favorite_lane: rng.below(river.river_lanes),
    home: rng.below(districts.addresses.size),
  }
}

fn leaving_time(edit rng: Rng) -> Int {
  closing_times[rng.below(closing_times.size)] * 60 + rng.below(1800)
}

fn nearest_slipway(office: CornerId) -> SlipwayId {
  distances =
    districts.slipways.map(site => (corners[site.corner].at - corners[office].at).length())
  distances.find_where(one => distances.all(other => one <= other)) else panic("there are slipways")
}
