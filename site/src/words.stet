// How the page writes money, dates and the like.
import locale
import time
import ./rules/term { Day }

pub fn money(cents: Int) -> Text { locale.money_minor(cents, "USD") }

pub fn date(day: Day) -> Text { locale.date(time.Date.from_day_number(day)) }

pub fn dates(first: Day, last: Day) -> Text {
  if first == last { date(first) } else { "{date(first)} – {date(last)}" }
}
