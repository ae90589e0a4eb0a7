// How the page writes money, dates and changes.
import locale
import time
import ./rules/cover { Address, Edit, Objection }
import ./rules/document { Document }
import ./rules/history { Change }
import ./rules/replay { Decision }
import ./rules/term { Day }
import ./rules/warnings { Warning }

pub fn money(cents: Int) -> Text { locale.money_minor(cents, "USD") }

pub fn dollars(count: Int) -> Text { locale.money(count, "USD", decimals: 0) }

// A charge has a plus sign, and a refund has a minus sign.
pub fn signed_money(cents: Int) -> Text {
  sign = if cents > 0 { "+" } else if cents < 0 { "−" } else { "" }
  sign + money(cents.abs())
}

pub fn bill(cents: Int) -> Text {
  if cents == 0 { return "nothing to pay" }
  "a {if cents > 0 { "charge" } else { "refund" }} of {money(cents.abs())}"
}

pub fn date(day: Day) -> Text { locale.date(time.Date.from_day_number(day)) }

pub fn dates(first: Day, last: Day) -> Text {
  if first == last { date(first) } else { "{date(first)} – {date(last)}" }
}

pub fn days(count: Int) -> Text { count.with_noun("day", "days") }

pub fn address(place: Address) -> Text { "{place.street}, {place.zone.label}" }

pub fn describe(what: Edit) -> Text {
  match what {
    :move(place) => "Moved to {address(place)}"
    :add(name, item) => "{name} added at {dollars(item.value)}"
    :revalue(name, value) => "{name} revalued to {dollars(value)}"
    :remove(name) => "{name} removed"
    :set_deductible(deductible) => "Deductible set to {dollars(deductible.dollars)}"
    :rename(holder) => "Name changed to {holder}"
    :rerate(_) => "Switched to new rates"
    :cancel => "Policy canceled"
    :reinstate => "Policy reinstated"
  }
}

pub fn describe_change(change: Change) -> Text {
  "{describe(change.what)}, from {date(change.effective)}"
}

// Why a document was issued.
pub fn purpose(document: Document) -> Text {
  match (document.entered, document.withdrawn) {
    (none, none) => "Policy opened"
    (some(entered), none) => describe_change(entered)
    (none, some(withdrawn)) => "Withdrawn: {describe_change(withdrawn)}"
    (some(entered), some(_)) => "Corrected: {describe_change(entered)}"
  }
}

// What came of a change that was raised.
pub fn outcome(decision: Decision) -> Text {
  if decision.instead.is_empty() { return "Dropped" }
  if decision.instead.has(decision.change) { return "Kept, with the policy reinstated that day" }
  "Replaced by: {decision.instead.map(change => describe(change.what)).join("; ")}"
}

pub fn explain(objection: Objection, change: Change) -> Text {
  day = date(change.effective)
  match objection {
    :item_gone => "{change.what.needed_item() else "The item"} isn't on the policy on {day}."
    :item_already_covered => "That item is already on the policy by {day}."
    :policy_canceled => "The policy has been canceled by {day}."
    :no_effect => "That's what the policy already says on {day}."
  }
}

// A decision, worded as something that could be done.
pub fn offer(decision: Decision) -> Text {
  if decision.instead.has(decision.change) { return "Reinstate the policy that day, and keep it" }
  replacement = decision.instead.first() else return "Drop this change"
  match replacement.what {
    :add(name, item) => "Put {name} back on that day, at {dollars(item.value)}"
    :revalue(name, value) => "Revalue {name} to {dollars(value)} instead"
    :remove(name) => "Remove {name} instead"
    else => describe(replacement.what)
  }
}

pub fn warn(warning: Warning) -> Text {
  match warning {
    :decision_left(about, stays_out) => {
      result = if stays_out { ", and that change stays out" } else { "" }
      "The decision about “{describe_change(about)}” is left as it is{result}."
    }
    :cause_gone(change, cause) => {
      "“{describe_change(change)}” comes back, but it was put in because of “{describe_change(cause)}”, which is no longer there."
    }
  }
}
