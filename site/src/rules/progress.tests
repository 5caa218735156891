import ./helpers { after_evenings, office_footpath, site, with_scores }

// Players' browsers hold text like this from before there were days, so it has to go on being read.
const second_evening = `{"works":{"built":[{"steps":{"spot":{"column":24,"lane":0},"corner":24}},`
  + `{"channel":"mill_race"},{"footpath":{"from":497,"to":312,"length":224}}],`
  + `"coins":21,"granted":28},"scores":[5936]}`

test "a saved summer is read with its works, its purse and its scores" {
  kept = Progress.from_text(second_evening) else panic("it was refused")
  expect kept.works.built
    == [:steps(site(24, 0)), :channel(:mill_race), :footpath(office_footpath())]
  expect kept.works.coins == 21 and kept.scores == [Score { day: :monday, ticks: 5936 }]
}

test "text that isn't a whole summer is refused" {
  expect Progress.from_text(each(`{"oops`, "null", "[]", `{}`, `{"scores":[]}`)) is none
  for size in 0..second_evening.size {
    expect Progress.from_text(second_evening.first_bytes(size)) is none
  }
}

// Each of these breaks one rule, and keeps the others.
test "a summer that couldn't have come from play is refused" {
  (truth, lie) = each(
    // The purse doesn't go with the works, or the grant with the evenings.
    (`"coins":21`, `"coins":22`),
    (`"coins":21`, `"coins":20`),
    (`"built":[`, `"built":[{"channel":"dyers_leat"},`),
    (`"coins":21,"granted":28`, `"coins":27,"granted":34`),
    ("[5936]", "[]"),
    ("[5936]", "[5936,5936]"),

    // Nobody could score these.
    ("5936", "0"),
    ("5936", "-5936"),
    ("5936", "600"),
    ("5936", "9007199254740991"),

    // These works aren't for sale.
    (`}],"coins":21`, `},{"channel":"mill_race"}],"coins":18`),
    ("mill_race", "styx"),
    (`"lane":0`, `"lane":5`),
    (`"corner":24`, `"corner":25`),
    (`"from":497`, `"from":9999`),
    (`"from":497,"to":312`, `"from":312,"to":497`),
    (`"length":224}}],"coins":21`, `"length":1}}],"coins":22`),
    (`497,"to":312,"length":224}}],"coins":21`, `21,"to":8,"length":400}}],"coins":20`),
  )

  expect second_evening.contains(truth)
  expect Progress.from_text(second_evening.replace(truth, lie)) is none
}

test "a summer that has bought more than its coins could is refused, even if it owns up" {
  var kept = after_evenings(1)
  for channel in river.Channel.all { kept.works.toggle(:channel(channel)) }
  kept.works.toggle(:steps(site(20, 13)))
  kept.works.toggle(:steps(site(18, 13)))
  text = kept.to_text().replace(`28},"scores":[{"day":"monday","ticks":5936}]`, `22},"scores":[]`)
  expect text.contains(`"coins":2,"granted":22},"scores":[]`)
  expect Progress.from_text(text.replace(`"coins":2,`, each(`"coins":0,`, `"coins":-4,`))) is none
}

test "an older summer's evenings are all Mondays, and its week goes on from Tuesday" {
  older = `{"works":{"built":[{"steps":{"spot":{"column":24,"lane":0},"corner":24}}],`
    + `"coins":32,"granted":34},"scores":[5936,3400]}`
  var kept = Progress.from_text(older) else panic("it was refused")
  for _ in 0..5 {
    kept.add_evening(6000)
    expect Progress.from_text(kept.to_text()) == kept
  }

  expect kept.scores.map(score => score.day)
    == [:monday, :monday, :tuesday, :wednesday, :thursday, :friday, :monday]
}

test "an older summer may have just the scores that it could before" {
  expect Progress.from_text(second_evening.replace("5936", each("1108", "{1 << 50}"))) is not none
  expect Progress.from_text(second_evening.replace("5936", "1107")) is none
}

test "an older summer with no finished evening is still on its first Monday" {
  kept = Progress.from_text(`{"works":{"built":[],"coins":22,"granted":22},"scores":[]}`)
  expect kept is some(it) and day_after(it.scores) == :monday
}

// Players' browsers hold text like this too.
const first_friday = `{"stet_version":2,"works":{"built":[],"coins":46,"granted":46},"scores":[`
  + `{"day":"monday","ticks":5936},{"day":"tuesday","ticks":7056},`
  + `{"day":"wednesday","ticks":7049},{"day":"thursday","ticks":600}]}`

test "a summer is refused if its days are out of order, or a score is too quick for its day" {
  expect Progress.from_text(first_friday)?.to_text() == first_friday
  (truth, lie) = each(
    ("monday", "friday"),
    ("wednesday", "monday"),
    ("wednesday", "tuesday"),
    ("wednesday", "sunday"),
    ("5936", "600"),
    ("7056", "600"),
    ("7049", "600"),
    ("600", "500"),
    ("600", "9007199254740991"),
    (`"coins":46,"granted":46`, `"coins":52,"granted":52`),
  )

  expect Progress.from_text(first_friday.replace(truth, lie)) is none
}

test "another go's score takes the last one's place, better or worse, and brings no coins" {
  (earlier, go) = each((5936, 3725), (3725, 3564), (3725, 3725), (3725, 3929), (5936, 8004))
  var kept = with_scores([earlier])
  kept.add_another_go(go)
  expect kept == with_scores([go]) and kept.works.coins == 18
}

// 3,929 ticks is the slowest Monday that has two stars.
test "a go that would cost its day a star leaves the earlier score standing" {
  (first_monday, go, standing) = each(
    (5936, 3930, 3725),
    (5936, 8004, 3725),
    (3930, 3930, 3725),

    // Here the first Monday holds those stars too.
    (3929, 3930, 3930),
    (3725, 8004, 8004),
    (2700, 8004, 8004),
  )

  var kept = with_scores([first_monday, 2700, 2700, 2700, 2700, 3725])
  kept.add_another_go(go)
  expect kept == with_scores([first_monday, 2700, 2700, 2700, 2700, standing])
}

test "another go at an older summer's last evening is a Monday, and is read back" {
  older = `{"works":{"built":[],"coins":34,"granted":34},"scores":[5936,3400]}`
  var kept = Progress.from_text(older) else panic("it was refused")
  kept.add_another_go(3300)
  expect kept.scores == [Score { day: :monday, ticks: 5936 }, Score { day: :monday, ticks: 3300 }]
  expect Progress.from_text(kept.to_text()) == kept
}

type Trip = Int where 2400 <= it <= 5400

test "whatever the goes score, a day holds the most stars that any of them earned" (
  goes: List<(Bool, Trip)>,
) {
  var kept = after_evenings(1), evenings = 1, most = [0; 5]
  for (is_another_go, ticks) in goes {
    if is_another_go {
      kept.add_another_go(ticks)
    } else {
      kept.add_evening(ticks)
      evenings += 1
    }

    day = Day.all[(evenings - 1) % 5]
    most[Int(day)] = max(most[Int(day)], day.stars_for(ticks))
    expect Day.all.all(it => stars_on(it, kept.scores) == most[Int(it)])
    expect kept.scores.size == evenings and kept.works == after_evenings(evenings).works
  }
}
