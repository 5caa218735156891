import ./helpers { north_quay, north_quay_path }

test "building costs coins, and taking away gives them back" {
  var works = Works(7)
  (site, path) = (streets.sites[3], north_quay_path(50, 56))
  works.toggle(:steps(site))
  works.toggle(:channel(:mill_race))
  works.toggle(:footpath(path))
  expect works.coins == 0
  expect works.steps() == [site]
    and works.channels() == [:mill_race]
    and works.footpaths() == [path]

  works.toggle(:channel(:mill_race))
  expect works.coins == 3
  expect works.steps() == [site] and works.channels() == [] and works.footpaths() == [path]
}

test "nothing is built on credit" {
  var works = Works(2)
  expect works.toggle(:channel(:dyers_leat)) fails TooDear { price: 3 }
  works.grant(1)
  works.toggle(:channel(:dyers_leat))
  expect works.channels() == [:dyers_leat]
}

// The first two corners are 399.9 apart, and the other two 400.2.
test "the longest footpath costs three coins, and a longer one is refused" {
  var works = Works(12)
  works.toggle(:footpath(north_quay_path(50, 35)))
  expect works.coins == 9
  expect Footpath.between(north_quay(21), north_quay(8)) fails :too_long
}

test "a footpath is sold between any two columns within 400 units, for one to three coins" {
  var prices = Set<Int>()
  for one, start in streets.corners {
    for other, end in streets.corners {
      price = some(Work.footpath(Footpath.between(one, other)).price()) catch _ { none }
      expect (price is not none)
        == (start.column != end.column and (end.at - start.at).length() <= 400)
      if price is some(coins) { _ = prices.add(coins) }
    }
  }

  expect prices.size == 3 and [1, 2, 3].all(coins => prices.has(coins))
}
