// Times and stars as the page says them.
import ../rules/week { Day, whole_minutes }

pub fn time_of_day(ticks: Int) -> Text {
  since_midnight = (18 * 60 + ticks / 60) % (24 * 60)
  (hour, minute) = (since_midnight / 60, since_midnight % 60)
  "{(hour + 11) % 12 + 1}:{minute.zero_pad(2)} {if hour < 12 { "am" } else { "pm" }}"
}

pub fn minutes(ticks: Int) -> Text { "{whole_minutes(ticks)} min" }

expect time_of_day(59) == "6:00 pm"
expect time_of_day(125 * 60) == "8:05 pm"
expect time_of_day(6 * 3600) == "12:00 am"
expect minutes(89) == "1 min" and minutes(90) == "2 min"

pub fn stars(count: Int) -> Text { count.with_noun("star", "stars") }

// `best` is the day's, as it stood when this go began.
pub fn verdict(trip: Int, day: Day, best: Int?) -> Text {
  opening = "The average trip took {minutes(trip)}"
  change = whole_minutes(trip) - whole_minutes(best else return "{opening}.")
  if change == 0 { return "{opening}, the same as {day.title}'s best." }
  if change > 0 {
    return "{opening}, {change} min more than {day.title}'s best."
  }

  "{opening}, {-change} min less than {day.title}'s earlier best."
}

expect verdict(3000, :monday, none) == "The average trip took 50 min."
expect verdict(3000, :monday, 3010) == "The average trip took 50 min, the same as Monday's best."

expect verdict(3000, :friday, 3300)
  == "The average trip took 50 min, 5 min less than Friday's earlier best."

expect verdict(3000, :monday, 2960)
  == "The average trip took 50 min, 1 min more than Monday's best."

// A day has no best until it's been played, and no target once it has three stars.
pub fn standing(best: Int?, target: Int?) -> Text {
  parts = [best.map(ticks => "best {minutes(ticks)}"), target.map(it => "next target {it} min")]
  parts.filter_map(part => part).join(" · ")
}
