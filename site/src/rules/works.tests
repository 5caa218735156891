test "building costs coins, and taking away gives them back" {
  var works = Works(7)
  (site, path) = (streets.sites[3], Footpath.between(50, 56))
  works.toggle(:steps(site))
  works.toggle(:channel(:mill_race))
  works.toggle(:footpath(path))
  expect works.coins == 0
  expect works.steps() == [site]
    and works.channels() == [:mill_race]
    and works.footpaths() == [path]

  works.toggle(:channel(:mill_race))
  expect works.coins == 3
  expect works.steps() == [site] and works.channels() == [] and works.footpaths() == [path]
}

test "nothing is built on credit" {
  var works = Works(2)
  expect works.toggle(:channel(:dyers_leat)) fails TooDear { price: 3 }
  works.grant(1)
  works.toggle(:channel(:dyers_leat))
  expect works.channels() == [:dyers_leat]
}
