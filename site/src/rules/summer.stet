// The game: one evening after another, with a little more to spend on each.
import ./commuter { has_thought_again }
import ./evening { Evening, population }
import ./guide { Guide }
import ./progress { Progress, has_earned, has_taken_go }
import ./scores { Score, day_after, follow_the_week, stars_on }
import ./week { Day }
import ./works { Work, Works }

// `scores` has the day and the average trip of each evening that's gone by, and doesn't take in
// tonight's until the next one comes. If tonight `is_another_go`, it's the last of those over
// again.
pub type Summer {
  pub readonly works: Works,
  pub readonly evening: Evening,
  pub readonly scores: List<Score>,
  pub readonly is_another_go: Bool = false,
}
  claim has_earned(@works, @scores.size)
  claim follow_the_week(@scores)
  // Whatever is built meanwhile, an evening is played by its own day's rules.
  claim if @is_another_go {
    @scores.last() is some(earlier) and @evening.day() == earlier.day
  } else {
    @evening.day() == day_after(@scores)
  }
  // People are told of everything that stands, and of nothing else.
  claim every work: Work { @works.built.has(work) == is_shown(work, @evening.guide) }

spec fn is_shown(work: Work, guide: Guide) -> Bool {
  match work {
    :steps(site) => guide.steps.has(site)
    :channel(channel) => guide.open.has(channel)
    :footpath(path) => guide.footpaths.has(path)
  }
}

pub fn Summer.new() -> Summer { Summer.resume(Progress()) }

// It's six o'clock on the first evening that hasn't been scored.
pub fn Summer.resume(kept: Progress) -> Summer {
  claim result.works == kept.works and result.scores == kept.scores and result.evening.is_fresh()
  claim not result.is_another_go
  claim if result.progress() returns again { again == kept }

  tonight = Evening(guide_to(kept.works, day_after(kept.scores)))
  Summer { works: kept.works, evening: tonight, scores: kept.scores }
}

fn guide_to(built: Works, day: Day) -> Guide {
  Guide(built.steps(), built.channels(), built.footpaths(), day)
}

pub fn Summer.tick(edit self) {
  require @evening.now < 1 << 50  // Otherwise the clock could overflow.
  claim never panics
  claim @evening.now == old @evening.now + 1
  claim identical(self, Summer { ..old self, evening: @evening })

  @evening.tick()
}

pub fn Summer.toggle(edit self, work: Work) {
  require work.is_on_map()
  spec was_built = (old @works).built.has(work)
  claim fails == (not was_built and work.price() > old @works.coins)
  claim if fails { identical(self, old self) } else { @works.built.has(work) == not was_built }
  claim every other: Work {
    other == work or @works.built.has(other) == (old @works).built.has(other)
  }

  claim @works.granted == old @works.granted

  // Building moves nobody, and every swimmer chooses again.
  claim @evening.now == old @evening.now and @scores == old @scores
  claim if succeeds {
    every k in 0..population {
      has_thought_again((old @evening).people[k], @evening.people[k], @evening.guide)
    }
  }

  @works.toggle(work)
  updated = match work {
    :footpath(_) => guide_to(@works, @evening.day())
    else => @evening.guide.with_river(@works.steps(), @works.channels(), @evening.day())
  }

  @evening.change_guide(updated)
}

pub fn Summer.evening_number(self) -> Int {
  if @is_another_go { @scores.size } else { @scores.size + 1 }
}

// The day of the evening that `switch_evening` would bring. There's none until one has finished.
pub fn Summer.other_day(self) -> Day? {
  last = try @scores.last()
  if @is_another_go { day_after(@scores) } else { last.day }
}

// Brings back the last finished evening for another go, or goes on from that to the one that's due.
pub fn Summer.switch_evening(edit self) {
  proved require @evening.now == 0
  claim @works == old @works and @scores == old @scores
  claim if @scores.is_empty() {
    identical(self, old self)
  } else {
    @is_another_go != old @is_another_go and @evening.is_fresh()
  }

  day = @other_day() else return
  @evening = @evening_on(day)
  @is_another_go = not @is_another_go
}

// It's six o'clock on that day, with the works that stand now.
fn Summer.evening_on(self, day: Day) -> Evening {
  Evening(@evening.guide.with_river(@works.steps(), @works.channels(), day))
}

// The coins that tomorrow will bring.
pub fn Summer.next_grant(self) -> Size {
  if @is_another_go { 0 } else { progress.next_grant(@works) }
}

// This go's own score, once everyone is home.
pub fn Summer.score(self) -> Score? {
  spec trips = @evening.people.sum(person => person.since - person.habits.leaves_at)
  claim (result is none) == any person in @evening.people { person.stage != :home }
  claim if result is some(score) {
    score.day == @evening.day() and score.ticks == trips / population
  }

  if not @evening.is_over() { return none }
  ticks = @evening.tally().average_trip() else panic("everyone is home")
  Score { day: @evening.day(), ticks }
}

// An evening counts as soon as its last person is home, though the next has yet to start.
pub fn Summer.progress(self) -> Progress {
  spec is_over = every person in @evening.people { person.stage == :home }
  claim result.works.built == @works.built
  claim if not is_over { result.scores == @scores and result.works == @works }
  claim if is_over and not @is_another_go {
    is_scored(@evening, @scores, result.scores)
      and result.works.coins == @works.coins + min(6, 64 - @works.granted)
  }

  claim if @is_another_go and @score() is some(go) {
    has_taken_go(@scores, go.ticks, result.scores)
  }

  claim every day: Day { stars_on(day, result.scores) >= stars_on(day, @scores) }

  // However often an evening is tried, it's counted once, and brings its coins once.
  claim if @is_another_go {
    result.scores.size == @scores.size and result.works == @works
  }

  var kept = Progress.of(@works, @scores)
  tonight = @score() else return kept
  if @is_another_go { kept.add_another_go(tonight.ticks) } else { kept.add_evening(tonight.ticks) }
  kept
}

// The scores have gained just this evening's, with its day and its average trip.
spec fn is_scored(finished: Evening, before: [Score], after: [Score]) -> Bool {
  trips = finished.people.sum(person => person.since - person.habits.leaves_at)
  after.last() is some(score)
    and after == before + [score]
    and score.day == finished.day()
    and score.ticks == trips / population
}

// Does nothing until everyone is home.
pub fn Summer.start_next_evening(edit self) {
  spec people = (old @evening).people
  spec is_over = every person in people { person.stage == :home }
  spec is_first_go = not old @is_another_go
  claim if not is_over { identical(self, old self) }
  claim if is_over and is_first_go { is_scored(old @evening, old @scores, @scores) }

  claim @works.built == old @works.built
  claim if is_over {
    @evening.is_fresh() and @evening.day() == (old @evening).day().next() and not @is_another_go
  }

  // Each evening brings six coins, until 64 have been granted.
  claim if is_over and is_first_go { @works.granted == min(old @works.granted + 6, 64) }

  claim if not is_first_go { @scores.size == (old @scores).size and @works == old @works }
  claim every day: Day { stars_on(day, @scores) >= stars_on(day, old @scores) }

  // So it makes no difference whether a reload comes before this or after it.
  claim @progress() == (old self).progress()

  if not @evening.is_over() { return }
  kept = @progress()
  tomorrow = @evening_on(day_after(kept.scores))
  self = Summer { works: kept.works, evening: tomorrow, scores: kept.scores }
}
