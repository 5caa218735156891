test "every site's corner is at the edge of its water" {
  expect sites.size > 100
  for site in sites {
    expect site.spot.is_water()
    expect 15 < (terrain.place_of(site.spot) - corners[site.corner].at).length() < 22
  }
}

test "no two sites share a spot" {
  expect Set.of(sites.map(site => site.spot)).size == sites.size
}

test "only bridges and boardwalks join one land to another" {
  for street in all {
    expect (corners[street.from].land == corners[street.to].land) == (street.surface == :road)
  }

  expect all.count(street => street.surface == :bridge) == 5
  expect all.count(street => street.surface == :boardwalk) == 2
}
