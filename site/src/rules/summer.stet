// The game: one evening after another, with a little more to spend on each.
import ../city/streets
import ./commuter { has_thought_again }
import ./evening { Evening, population }
import ./guide { Guide }
import ./river { Spot }
import ./works { Work, Works }

const first_grant = 22
const nightly_grant = 6
const greatest_grant = 64

// The city starts with a few steps, which aren't nearly enough.
const first_steps = [
  Spot { column: 24, lane: 0 },
  Spot { column: 30, lane: 13 },
  Spot { column: 35, lane: 3 },
  Spot { column: 44, lane: 0 },
  Spot { column: 50, lane: 13 },
]

// `scores` has the average trip of each evening that's gone by, in ticks.
pub type Summer {
  pub readonly works: Works,
  pub readonly evening: Evening,
  pub readonly scores: List<Int> = [],
}
  // People are told of everything that stands, and of nothing else.
  claim every work: Work { @works.built.has(work) == is_shown(work, @evening.guide) }

spec fn is_shown(work: Work, guide: Guide) -> Bool {
  match work {
    :steps(site) => guide.steps.has(site)
    :channel(channel) => guide.open.has(channel)
    :footpath(path) => guide.footpaths.has(path)
  }
}

pub fn Summer.new() -> Summer {
  var built = Works(first_grant)
  for site in streets.sites {
    if not first_steps.has(site.spot) { continue }
    built.toggle(:steps(site)) catch _ { panic("the first grant covers the first steps") }
  }

  Summer { works: built, evening: Evening(guide_to(built)) }
}

fn guide_to(built: Works) -> Guide { Guide(built.steps(), built.channels(), built.footpaths()) }

pub fn Summer.tick(edit self) {
  require @evening.now < 1 << 50  // Otherwise the clock could overflow.
  claim never panics
  claim @evening.now == old @evening.now + 1
  claim identical(self, Summer { ..old self, evening: @evening })

  @evening.tick()
}

pub fn Summer.toggle(edit self, work: Work) {
  spec was_built = (old @works).built.has(work)
  claim fails == (not was_built and work.price() > old @works.coins)
  claim if fails { identical(self, old self) } else { @works.built.has(work) == not was_built }
  claim every other: Work {
    other == work or @works.built.has(other) == (old @works).built.has(other)
  }

  claim @works.granted == old @works.granted

  // Building moves nobody, and every swimmer chooses again.
  claim @evening.now == old @evening.now and @scores == old @scores
  claim if succeeds {
    every k in 0..population {
      has_thought_again((old @evening).people[k], @evening.people[k], @evening.guide)
    }
  }

  @works.toggle(work)
  updated = match work {
    :footpath(_) => guide_to(@works)
    else => @evening.guide.with_river(@works.steps(), @works.channels())
  }

  @evening.follow(updated)
}

// The coins that tomorrow will bring.
pub fn Summer.next_grant(self) -> Size { (greatest_grant - @works.granted).clamp(0, nightly_grant) }

// Does nothing until everyone is home.
pub fn Summer.start_next_evening(edit self) {
  spec people = (old @evening).people
  spec is_over = every person in people { person.stage == :home }
  claim if not is_over { identical(self, old self) }
  claim if is_over {
    @scores
      == old @scores + [people.sum(person => person.since - person.habits.leaves_at) / population]
  }

  claim @works.built == old @works.built
  claim if is_over { @evening.is_fresh() }

  // Each evening brings six coins, until 64 have been granted.
  claim if is_over and old @works.granted <= 64 {
    @works.granted == min(old @works.granted + 6, 64)
  }

  if not @evening.is_over() { return }
  @scores.push(@evening.tally().average_trip() else panic("everyone is home"))
  @works.grant(@next_grant())
  @evening = Evening(@evening.guide)
}
