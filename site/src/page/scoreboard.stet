// The numbers over the map: where everyone is, and how long they're taking.
import ../city/districts { District }
import ../rules/evening { Tally }
import ./state
import ./words

pub view Headcount() {
  live census = state.game.summer.evening.census()

  <section class="panel headcount">
    <header>
      <h1>"Swim Home from Work"</h1>
      <time>{words.time_of_day(state.game.summer.evening.now)}</time>
    </header>
    <div class="shares">
      <div class="walking" style.flex-grow={@census.walking}></div>
      <div class="swimming" style.flex-grow={@census.swimming}></div>
      <div class="home" style.flex-grow={@census.home}></div>
    </div>
    <dl>
      <div class="walking">
        <dt>"walking or at work"</dt><dd>{@census.walking.with_commas()}</dd>
      </div>
      <div class="swimming"><dt>"swimming"</dt><dd>{@census.swimming.with_commas()}</dd></div>
      <div class="home"><dt>"home"</dt><dd>{@census.home.with_commas()}</dd></div>
    </dl>
  </section>
}

pub view Score() {
  live tally = state.game.summer.evening.tally()

  <section class="panel score">
    <dl>
      <div><dt>"average so far"</dt><dd>{average_of(@tally)}</dd></div>
      <div class="sent-on"><dt>"sent on"</dt><dd>{@tally.sent_on.with_commas()}</dd></div>
    </dl>
    <p>
      "Evening {state.game.summer.scores.size + 1}"
      if state.game.summer.scores.map(it => it.ticks).min() is some(best) {
        " · best {words.minutes(best)}"
      }
    </p>
    <button class="small" on.click={state.start_over()}>"Start over"</button>
  </section>
}

pub view DistrictLabel(district: District) {
  live at = state.game.camera.to_window(district.label_place())
  live tally = state.game.summer.evening.tally(district: district)

  <p class="district" style.left="{@at.x}px" style.top="{@at.y}px">
    {district.title}
    if @tally.home > 0 { " " <b>{average_of(@tally)}</b> }
  </p>
}

fn average_of(tally: Tally) -> Text {
  tally.average_trip().map(ticks => words.minutes(ticks)) else "–"
}

pub view Verdict() {
  summer = state.game.summer

  <section class="panel verdict" role="status">
    <h2>"Everyone's home"</h2>
    if summer.evening.tally().average_trip() is some(trip) {
      <p>{words.verdict(trip, summer.scores.last()?.ticks)}</p>
    }
    if summer.next_grant() > 0 {
      <p>"Tomorrow you'll have {summer.next_grant()} more coins."</p>
    }
  </section>
}
