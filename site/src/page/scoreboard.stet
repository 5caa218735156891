// The numbers over the map: where everyone is, and how long they're taking.
import icons { Icon }
import ../city/districts { District }
import ../rules/evening { Tally }
import ../rules/outcome { Outcome }
import ../rules/scores
import ./stars { StarRow }
import ./state
import ./words

pub view Headcount() {
  live census = state.game.summer.evening.census()

  <section class="panel headcount">
    <header>
      <h1>"Swim Home from Work"</h1>
      <time>{words.time_of_day(state.game.summer.evening.now)}</time>
    </header>
    <div class="shares">
      <div class="walking" style.flex-grow={@census.walking}></div>
      <div class="swimming" style.flex-grow={@census.swimming}></div>
      <div class="home" style.flex-grow={@census.home}></div>
    </div>
    <dl>
      <div class="walking">
        <dt>"walking or at work"</dt><dd>{@census.walking.with_commas()}</dd>
      </div>
      <div class="swimming"><dt>"swimming"</dt><dd>{@census.swimming.with_commas()}</dd></div>
      <div class="home"><dt>"home"</dt><dd>{@census.home.with_commas()}</dd></div>
    </dl>
  </section>
}

pub view Score() {
  live tally = state.game.summer.evening.tally()
  live day = state.game.summer.evening.day()
  live best = scores.best_on(@day, state.progress.scores)
  live target = scores.next_target(@day, state.progress.scores)
  live total = scores.total_stars(state.progress.scores)

  <section class="panel score">
    <dl>
      <div><dt>"average so far"</dt><dd>{average_of(@tally)}</dd></div>
      <div class="sent-on"><dt>"sent on"</dt><dd>{@tally.sent_on.with_commas()}</dd></div>
    </dl>
    <p><b>{@day.title}</b>" · evening {state.game.summer.evening_number()}"</p>
    <p>{words.standing(@best, @target)}</p>
    <footer>
      <p class="total"><Icon name={icons.star}/>"{@total} of {scores.most_stars} stars"</p>
      <button class="small" on.click={state.start_over()}>"Start over"</button>
    </footer>
  </section>
}

pub view DistrictLabel(district: District) {
  live at = state.game.camera.to_window(district.label_place())
  live tally = state.game.summer.evening.tally(district: district)

  <p class="district" style.--x="{@at.x}px" style.top="{@at.y}px">
    {district.title}
    if @tally.home > 0 { " " <b>{average_of(@tally)}</b> }
  </p>
}

fn average_of(tally: Tally) -> Text {
  tally.average_trip().map(ticks => words.minutes(ticks)) else "–"
}

pub view Verdict() {
  // Nothing that's built during the fireworks changes this, so it's worked out once.
  var finished = Outcome.of(state.game.summer)

  outcome = @finished else return
  (day, ticks) = (outcome.score.day, outcome.score.ticks)
  earned = day.stars_for(ticks)

  <section class="panel verdict" role="status">
    <h2>"Everyone's home"</h2>
    <StarRow earned={earned}/>
    <p>{words.verdict(ticks, day, outcome.earlier_best)}</p>
    <p>"That earns {words.stars(earned)}."</p>
    if outcome.left_standing is some(earlier) {
      <p>"Your earlier {words.minutes(earlier.ticks)} stands, so no star is lost."</p>
    }
    if outcome.wins_summer {
      <p class="won">"You have all {scores.most_stars} stars. The summer is won!"</p>
    }
    <p>
      "Tomorrow is {day.next().title}"
      if outcome.next_grant > 0 { ", and you'll have {outcome.next_grant} more coins" }
      "."
    </p>
  </section>
}
