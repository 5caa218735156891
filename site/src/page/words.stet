// Times as the page says them.
import ../rules/week { whole_minutes }

pub fn time_of_day(ticks: Int) -> Text {
  since_midnight = (18 * 60 + ticks / 60) % (24 * 60)
  (hour, minute) = (since_midnight / 60, since_midnight % 60)
  "{(hour + 11) % 12 + 1}:{minute.zero_pad(2)} {if hour < 12 { "am" } else { "pm" }}"
}

pub fn minutes(ticks: Int) -> Text { "{whole_minutes(ticks)} min" }

expect time_of_day(59) == "6:00 pm"
expect time_of_day(125 * 60) == "8:05 pm"
expect time_of_day(6 * 3600) == "12:00 am"
expect minutes(89) == "1 min" and minutes(90) == "2 min"

pub fn verdict(trip: Int, yesterday: Int?) -> Text {
  opening = "The average trip took {minutes(trip)}"
  before = yesterday else return "{opening}."
  change = whole_minutes(trip) - whole_minutes(before)
  if change == 0 { return "{opening}, the same as yesterday." }
  "{opening}, {change.abs()} min {if change < 0 { "less" } else { "more" }} than yesterday."
}

expect verdict(3000, none) == "The average trip took 50 min."
expect verdict(3000, 3010) == "The average trip took 50 min, the same as yesterday."
expect verdict(3000, 3300) == "The average trip took 50 min, 5 min less than yesterday."
expect verdict(3000, 2960) == "The average trip took 50 min, 1 min more than yesterday."
