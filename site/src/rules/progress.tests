import ../city/walking { Footpath }
import ./helpers { after_evenings, site }
import ./summer { Summer }

// Players' browsers hold text like this, so it has to go on being read.
const second_evening = `{"works":{"built":[{"steps":{"spot":{"column":24,"lane":0},"corner":24}},`
  + `{"channel":"mill_race"},{"footpath":{"from":497,"to":312,"length":224}}],`
  + `"coins":21,"granted":28},"scores":[5936]}`

test "a saved summer is read with its works, its purse and its scores" {
  kept = Progress.from_text(second_evening) else panic("it was refused")
  expect kept.works.built
    == [:steps(site(24, 0)), :channel(:mill_race), :footpath(Footpath.between(497, 312))]
  expect kept.works.coins == 21 and kept.scores == [5936]
}

test "text that isn't a whole summer is refused" {
  expect Progress.from_text(each(`{"oops`, "null", "[]", `{}`, `{"scores":[]}`)) is none
  for size in 0..second_evening.size {
    expect Progress.from_text(second_evening.first_bytes(size)) is none
  }
}

// Each of these breaks one rule, and keeps the others.
test "a summer that couldn't have come from play is refused" {
  (truth, lie) = each(
    // The purse doesn't go with the works, or the grant with the evenings.
    (`"coins":21`, `"coins":22`),
    (`"coins":21`, `"coins":20`),
    (`"built":[`, `"built":[{"channel":"dyers_leat"},`),
    (`"coins":21,"granted":28`, `"coins":27,"granted":34`),
    ("[5936]", "[]"),
    ("[5936]", "[5936,5936]"),

    // Nobody could score these.
    ("5936", "0"),
    ("5936", "-5936"),
    ("5936", "600"),
    ("5936", "9007199254740991"),

    // These works aren't for sale.
    (`}],"coins":21`, `},{"channel":"mill_race"}],"coins":18`),
    ("mill_race", "styx"),
    (`"lane":0`, `"lane":5`),
    (`"corner":24`, `"corner":25`),
    (`"from":497`, `"from":9999`),
    (`"from":497,"to":312`, `"from":312,"to":497`),
    (`"length":224}}],"coins":21`, `"length":1}}],"coins":22`),
    (`497,"to":312,"length":224}}],"coins":21`, `21,"to":8,"length":400}}],"coins":20`),
  )

  expect second_evening.contains(truth)
  expect Progress.from_text(second_evening.replace(truth, lie)) is none
}

test "a summer that has bought more than its coins could is refused, even if it owns up" {
  var kept = after_evenings(1)
  for channel in river.Channel.all { kept.works.toggle(:channel(channel)) }
  kept.works.toggle(:steps(site(20, 13)))
  kept.works.toggle(:steps(site(18, 13)))
  text = kept.to_text().replace(`"granted":28},"scores":[5936]`, `"granted":22},"scores":[]`)
  expect Progress.from_text(text.replace(`"coins":2,`, each(`"coins":0,`, `"coins":-4,`))) is none
}

// So no score that's really made is below the least. A footpath only leads upstream.
test "no street and no water takes anyone down a column more quickly than the fast water" {
  expect Pace.all.all(pace => pace.ticks >= Pace.fast.ticks)
  for street in streets.all {
    columns = (corners[street.to].column - corners[street.from].column).abs()
    expect (street.end() - street.start()).length() * 4.4 > F32(columns * Pace.fast.ticks)
  }

  var summer = Summer()
  while not summer.evening.is_over() { summer.tick() }
  expect summer.evening.people.all(it => it.since - it.habits.leaves_at > least_trip(it.habits))
}
