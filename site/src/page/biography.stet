// The card about the person who's being followed.
import ../rules/commuter { Commuter }
import ../rules/crowd
import ../rules/guide { Guide }
import ./state
import ./words

const given_names: List<Text> = [
  "Ada", "Bo", "Cleo", "Dev", "Edda", "Femi", "Gus", "Hana", "Ivo", "June", "Kit", "Lena", "Milo",
  "Noor", "Otto", "Pia", "Rafi", "Suki", "Teo", "Una", "Vik", "Wren", "Zora",
]

const family_names: List<Text> = [
  "Alder", "Brook", "Castell", "Dunn", "Eddy", "Ferro", "Grebe", "Haddad", "Ito", "Joshi", "Keel",
  "Lund", "Marsh", "Nakamura", "Okoye", "Pike", "Reed", "Silva", "Weir",
]

pub view Biography(id: Size) {
  evening = state.game.summer.evening
  person = evening.people[id]

  <section class="panel biography">
    <h2>"{name_of(id)}, {person.district().title}"</h2>
    if crowd.is_guest(id, evening.day()) { <p>"Staying with friends tonight."</p> }
    <p>{story(person, evening.guide)}</p>
    if person.times_sent_on() > 0 {
      <p class="sent-on">
        "Sent on from {person.times_sent_on().with_noun("flight", "flights")} of steps."
      </p>
    }
  </section>
}

fn name_of(id: Size) -> Text {
  "{given_names[id % given_names.size]} {family_names[id % family_names.size]}"
}

fn story(person: Commuter, guide: Guide) -> Text {
  match person.stage {
    :leaving_work => "Leaves work at {words.time_of_day(person.habits.leaves_at)}."
    :to_river(leg) => if leg.is_footpath {
      "Taking the footpath to the river."
    } else {
      "Walking down to the river."
    }
    :afloat(swim) => {
      exit = if guide.landings[swim.landing].course.exit == :beach { "beach" } else { "steps" }
      left =
        guide.ticks_home(swim.spot, swim.landing, person.habits.home) else panic("it's in reach")
      "Making for the {exit}, and hoping to be home at {words.time_of_day(person.until + left)}."
    }
    :queueing(_, _) => "Waiting for a turn on the steps."
    :climbing(_, _) => "Climbing out."
    :to_home(leg) => if leg.is_footpath {
      "Taking the footpath upstream."
    } else {
      "Dripping along the street."
    }
    :home => "Home, in {words.minutes(person.since - person.habits.leaves_at)}."
  }
}
