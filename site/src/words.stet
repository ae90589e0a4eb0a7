// How the page writes money, dates and changes.
import locale
import time
import ./rules/cover { Address, Edit }
import ./rules/term { Day }

pub fn money(cents: Int) -> Text { locale.money_minor(cents, "USD") }

pub fn dollars(count: Int) -> Text { locale.money(count, "USD", decimals: 0) }

// A charge has a plus sign, and a refund has a minus sign.
pub fn signed_money(cents: Int) -> Text {
  sign = if cents > 0 { "+" } else if cents < 0 { "−" } else { "" }
  sign + money(cents.abs())
}

pub fn date(day: Day) -> Text { locale.date(time.Date.from_day_number(day)) }

pub fn dates(first: Day, last: Day) -> Text {
  if first == last { date(first) } else { "{date(first)} – {date(last)}" }
}

pub fn days(count: Int) -> Text { count.with_noun("day", "days") }

pub fn address(place: Address) -> Text { "{place.street}, {place.zone.label}" }

pub fn describe(what: Edit) -> Text {
  match what {
    :move(place) => "Moved to {address(place)}"
    :add(name, item) => "{name} added at {dollars(item.value)}"
    :revalue(name, value) => "{name} revalued to {dollars(value)}"
    :remove(name) => "{name} removed"
    :set_deductible(deductible) => "Deductible set to {dollars(deductible.dollars)}"
    :rename(holder) => "Name changed to {holder}"
    :rerate(_) => "Switched to new rates"
    :cancel => "Policy canceled"
    :reinstate => "Policy reinstated"
  }
}
