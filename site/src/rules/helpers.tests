import ../city/districts { AddressId }
import ../city/streets { Site }
import ./progress { Progress }
import ./river { Column, Lane, Spot }

pub fn site(column: Column, lane: Lane) -> Site {
  streets.sites.first_where(it => it.spot == Spot { column, lane })
    else panic("there's no such site")
}

pub fn north_quay_home(column: Column) -> AddressId {
  // The first corners are those of the north quay, one for each column.
  districts.addresses.find_where(it => it.corner == column) else panic("nobody lives there")
}

// A summer in which nothing has been built, and each evening took 99 minutes.
pub fn after_evenings(count: Int) -> Progress {
  var kept = Progress()
  for _ in 0..count { kept.add_evening(5936) }
  kept
}

// Every day has three stars but Friday, which has none, and is next.
pub fn almost_won() -> Progress {
  var kept = Progress()
  for _ in 0..4 { kept.add_evening(2400) }
  kept
}
