import ../city/districts { AddressId }
import ../city/streets { Site }
import ./progress { Progress }
import ./river { Column, Lane, Spot }
import ./works { Works }

pub fn site(column: Column, lane: Lane) -> Site {
  streets.sites.first_where(it => it.spot == Spot { column, lane })
    else panic("there's no such site")
}

pub fn north_quay_home(column: Column) -> AddressId {
  // The first corners are those of the north quay, one for each column.
  districts.addresses.find_where(it => it.corner == column) else panic("nobody lives there")
}

// A summer in which nothing has been built, and each evening took 99 minutes.
pub fn after_evenings(count: Int) -> Progress {
  var kept = Progress()
  for _ in 0..count { kept.add_evening(5936) }
  kept
}

// A summer with the first five flights, and these scores from its first Monday on.
pub fn with_scores(scores: [Size]) -> Progress {
  var kept = Progress()
  for ticks in scores { kept.add_evening(ticks) }
  kept
}

// Every day has three stars but Friday, which has none. That's next, and these steps get the city
// home in 55 minutes.
pub fn almost_won() -> Progress {
  kept = with_scores([2700, 2700, 2700, 2700, 7187, 2700, 2700, 2700, 2700])
  flights: List<(Lane, List<Column>)> = [
    (0, [16, 18, 22, 24, 26, 32, 34, 38, 44, 48, 49, 50, 52, 56]),
    (3, [30, 41]),
    (6, [20, 28]),
    (9, [47]),
    (10, [43]),
    (13, [18, 20, 22, 26, 28, 32, 38, 42, 44, 50, 52, 53]),
  ]

  var built = Works(64)
  for (lane, columns) in flights {
    for column in columns { built.toggle(:steps(site(column, lane))) }
  }

  Progress.of(built, kept.scores)
}
