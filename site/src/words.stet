// How the page writes money, dates and changes. Issued documents are drawn with these words, so
// what they use can be altered only for a new `Wording`.
import locale
import time
import ./rules/cover { Address, Edit, Objection }
import ./rules/document { Document, Wording, current_wording }
import ./rules/history { Change, History }
import ./rules/names/applying_a_fix { NameFix }
import ./rules/names/refusing_a_fix { FixObstacle }
import ./rules/rates { Figure, Kind, Rates }
import ./rules/renewing { Obstacle }
import ./rules/replay { Decision }
import ./rules/term { Day, Term }
import ./rules/terms { Terms }
import ./rules/warnings { Warning }

pub fn money(cents: Int) -> Text { locale.money_minor(cents, "USD") }

pub fn dollars(count: Int) -> Text { locale.money(count, "USD", decimals: 0) }

// A charge has a plus sign, and a refund has a minus sign.
pub fn signed_money(cents: Int) -> Text {
  sign = if cents > 0 { "+" } else if cents < 0 { "−" } else { "" }
  sign + money(cents.abs())
}

pub fn bill(cents: Int) -> Text {
  if cents == 0 { return "nothing to pay" }
  "a {if cents > 0 { "charge" } else { "refund" }} of {money(cents.abs())}"
}

pub fn date(day: Day) -> Text { locale.date(time.Date.from_day_number(day)) }

pub fn dates(first: Day, last: Day) -> Text {
  if first == last { date(first) } else { "{date(first)} – {date(last)}" }
}

pub fn term(year: Term) -> Text { dates(year.first, year.last) }

pub fn terms(all: Terms) -> Text { dates(all.opening.first, all.latest().last) }

pub fn year(index: Size) -> Text { "Year {index + 1}" }

pub fn dated_year(index: Size, its: Term) -> Text { "{year(index)}: {term(its)}" }

// There has to be at least one, and no gap between them.
pub fn years(indexes: [Size]) -> Text {
  (first, last) = (indexes[0] + 1, indexes[indexes.size - 1] + 1)
  match indexes.size {
    1 => "year {first}"
    2 => "years {first} and {last}"
    else => "years {first} to {last}"
  }
}

// There has to be at least one.
pub fn documents(numbers: [Size]) -> Text {
  (others, last) = (numbers[..numbers.size - 1], numbers[numbers.size - 1])
  if others.is_empty() { return "document {last}" }
  "documents {others.map(number => "{number}").join(", ")} and {last}"
}

pub fn days(count: Int) -> Text { count.with_noun("day", "days") }

pub fn address(place: Address) -> Text { "{place.street}, {place.zone.label}" }

// What the words for a policy's changes depend on.
pub data Voice { wording: Wording, opening_rates: Rates }

pub fn Voice.of(document: Document) -> Voice {
  Voice { wording: document.wording, opening_rates: document.history.opening().rates }
}

// The voice of the policy's next document, which the rest of the page speaks in too.
pub fn Voice.current(history: History) -> Voice {
  Voice { wording: current_wording, opening_rates: history.opening().rates }
}

pub fn item(name: Str, kind: Kind, wording: Wording) -> Text {
  match wording {
    :brief => name
    :detailed => "{name} ({kind.label})"
  }
}

fn switch_to(rates: Rates, voice: Voice) -> Text {
  if voice.wording is :brief { return "Switched to new rates" }
  "Switched to new rates ({name_rates(rates, voice)})"
}

pub fn renewal_at(rates: Rates, voice: Voice) -> Text {
  "Renewed{if rates == voice.opening_rates { "" } else { " at new rates" }} ({name_rates(rates, voice)})"
}

// Each figure has a line of its own, where the style sheet keeps line breaks.
fn name_rates(rates: Rates, voice: Voice) -> Text {
  figures = rates.differences_from(voice.opening_rates).map(figure => describe_figure(figure))
  if figures.is_empty() {
    "no rate differs from those the policy opened with"
  } else {
    "differing from those the policy opened with:\n{figures.join(";\n")}"
  }
}

fn describe_figure(figure: Figure) -> Text {
  match figure {
    :kind(kind, rate) => "{kind.label} at {money(rate)} per $1,000"
    :zone(zone, percent) => "{zone.label} at {percent}%"
    :deductible(deductible, percent) => "the {dollars(deductible.dollars)} deductible at {percent}%"
    :fee(fee) => "the fee at {money(fee)}"
  }
}

pub fn describe(what: Edit, voice: Voice) -> Text {
  match what {
    :move(place) => "Moved to {address(place)}"
    :add(name, added) => "{item(name, added.kind, voice.wording)} added at {dollars(added.value)}"
    :revalue(name, value) => "{name} revalued to {dollars(value)}"
    :remove(name) => "{name} removed"
    :set_deductible(deductible) => "Deductible set to {dollars(deductible.dollars)}"
    :rename(holder) => "Name changed to {holder}"
    :rerate(rates) => switch_to(rates, voice)
    :cancel => "Policy canceled"
    :reinstate => "Policy reinstated"
  }
}

pub fn describe_change(change: Change, voice: Voice) -> Text {
  "{describe(change.what, voice)}, from {date(change.effective)}"
}

pub fn describe_fix(fix: NameFix) -> Text { "Name fixed: “{fix.wrong}” to “{fix.right}”" }

// Why a document was issued.
pub fn purpose(document: Document) -> Text {
  if document.fix is some(fix) { return describe_fix(fix) }
  (voice, its_years) = (Voice.of(document), document.history.terms)
  match (document.entered, document.withdrawn) {
    (none, none) if its_years.is_renewed() => "Policy renewed for {term(its_years.latest())}"
    (none, none) => "Policy opened"
    (some(entered), none) => describe_change(entered, voice)
    (none, some(withdrawn)) => "Withdrawn: {describe_change(withdrawn, voice)}"
    (some(entered), some(_)) => "Corrected: {describe_change(entered, voice)}"
  }
}

// What came of a change that was raised.
pub fn outcome(decision: Decision, voice: Voice) -> Text {
  if decision.instead.is_empty() { return "Dropped" }
  if decision.instead.has(decision.change) { return "Kept, with the policy reinstated that day" }
  "Replaced by: {decision.instead.map(change => describe(change.what, voice)).join("; ")}"
}

pub fn explain(objection: Objection, change: Change) -> Text {
  day = date(change.effective)
  match objection {
    :item_gone => "{change.what.needed_item() else "The item"} isn't on the policy on {day}."
    :item_already_covered => "That item is already on the policy by {day}."
    :policy_canceled => "The policy has been canceled by {day}."
    :no_effect => "That's what the policy already says on {day}."
  }
}

pub fn why_not_renewed(obstacle: Obstacle, latest: Term) -> Text {
  match obstacle {
    :ends_canceled =>
      "This policy can't be renewed, since it's canceled on its last day, {date(latest.last)}."
    :not_begun => "This policy can't be renewed yet, since its latest year doesn't begin until {date(latest.first)}."
  }
}

pub fn why_not_fixed(obstacle: FixObstacle) -> Text {
  match obstacle {
    :no_such_item => "That item isn't on the policy."
    :unchanged => "That's the name that it already has."
    :taken(name) => "Another item on this policy is called {name}."
    :may_come_back(name) => "Another item is called {name}, in a change that a decision left out and that could come back."
  }
}

pub fn unsaved(what: Str, result: Str) -> Text {
  "{what} couldn't be saved, so {result}. The browser's storage may be full."
}

// A decision, worded as something that could be done.
pub fn offer(decision: Decision, voice: Voice) -> Text {
  if decision.instead.has(decision.change) { return "Reinstate the policy that day, and keep it" }
  replacement = decision.instead.first() else return "Drop this change"
  match replacement.what {
    :add(name, added) => {
      "Put {item(name, added.kind, voice.wording)} back on that day, at {dollars(added.value)}"
    }
    :revalue(name, value) => "Revalue {name} to {dollars(value)} instead"
    :remove(name) => "Remove {name} instead"
    else => describe(replacement.what, voice)
  }
}

fn warn(warning: Warning, voice: Voice) -> Text {
  match warning {
    :doubted(number) => {
      "Document {number}'s reasons don't account for its history, so no decision up to it will be undone."
    }
    :decision_left(about, stays_out) => {
      result = if stays_out { ", and that change stays out" } else { "" }
      "The decision about “{describe_change(about, voice)}” is left as it is{result}."
    }
    :cause_gone(change, cause) => {
      "“{describe_change(change, voice)}” comes back, but it was put in because of “{describe_change(cause, voice)}”, which is no longer there."
    }
    :fits_again(change) => {
      "“{describe_change(change, voice)}” was dropped earlier, and fits again after this. It stays out unless you enter it again."
    }
  }
}

// Dropped changes that read the same share one sentence.
pub fn warn_of(warnings: [Warning], voice: Voice) -> List<Text> {
  var sentences = List<Text>()
  for warning in warnings {
    sentence = warn(warning, voice)
    if warning is not :fits_again(_) or not sentences.has(sentence) { sentences.push(sentence) }
  }

  sentences
}
