// Days, as the rules count them, and dates, as the page writes them.
import time

const months: List<Text> = [
  "Jan", "Feb", "Mar", "Apr", "May", "Jun", "Jul", "Aug", "Sep", "Oct", "Nov", "Dec",
]

pub fn date_of(day: Int) -> time.Date { time.Date.from_day_number(day) }

pub fn month_name(date: time.Date) -> Text { months[date.month - 1] }

// The month is in letters, since Brazil and the United States read 03/04 differently.
pub fn written(date: time.Date) -> Text { "{date.day} {month_name(date)} {date.year}" }

// As Brazil's books have it, such as 03/04/1950 for the third of April.
pub fn in_figures(date: time.Date) -> Text {
  "{date.day.zero_pad(2)}/{date.month.zero_pad(2)}/{date.year.zero_pad(4)}"
}
