// Times as the page says them.

pub fn time_of_day(ticks: Int) -> Text {
  since_midnight = (18 * 60 + ticks / 60) % (24 * 60)
  (hour, minute) = (since_midnight / 60, since_midnight % 60)
  "{(hour + 11) % 12 + 1}:{minute.zero_pad(2)} {if hour < 12 { "am" } else { "pm" }}"
}

pub fn minutes(ticks: Int) -> Text { "{(ticks + 30) / 60} min" }

expect time_of_day(59) == "6:00 pm"
expect time_of_day(125 * 60) == "8:05 pm"
expect time_of_day(6 * 3600) == "12:00 am"
expect minutes(89) == "1 min" and minutes(90) == "2 min"
