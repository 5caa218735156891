// The panel that's up while an evening waits. It folds away, to uncover the map beneath it.
import ../rules/scores
import ../rules/week { Day }
import ./stars { StarRow }
import ./state

table occasion(day: Day) -> Str {
  :monday    => "An ordinary evening"
  :tuesday   => "Street party"
  :wednesday => "Low water"
  :thursday  => "High water"
  :friday    => "Early closing"
}

table difference(day: Day) -> Str {
  :monday    => "Nothing is different tonight. Everyone leaves at their usual time, for their own home."
  :tuesday   => "Every second person is staying with friends in Dyers' Quarter."
  :wednesday => "Steps on the river take only one climber a minute. Those on a towpath still take two."
  :thursday  => "The water is twice as fast, but swimmers can cross only one lane to a block."
  :friday    => "The offices empty three times as fast, so everyone comes in one rush."
}

pub view Plan() {
  live day = state.game.summer.evening.day()

  <section class="panel plan" aria-label="Tonight">
    <details open>
      <summary><span><b>{@day.title}</b>" "<small>{occasion(@day)}</small></span></summary>
      <p>{difference(@day)}</p>
      <ul class="targets" aria-label="Tonight's targets">
        for k, minutes in @day.targets() key k {
          <li><StarRow earned={k + 1}/>"{minutes} min"</li>
        }
      </ul>
      <ul class="week" aria-label="Each day's stars">
        for each_day in Day.all {
          <li aria-current={each_day == @day}>
            <abbr title={each_day.title}>{each_day.title.first_bytes(3)}</abbr>
            <StarRow earned={scores.stars_on(each_day, state.progress.scores)}/>
          </li>
        }
      </ul>
    </details>
    <button class="primary small" on.click={state.start_evening()}>"Start the evening"</button>
    if state.game.summer.other_day() is some(other) {
      <button class="small switch" on.click={state.switch_evening()}>
        if state.game.summer.is_another_go {
          "Go on to {other.title}"
        } else {
          "Try {other.title} again"
        }
      </button>
    }
  </section>
}
