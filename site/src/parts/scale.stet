// Where a day falls along the timeline, as a percentage of its width.
import time
import ../rules/term { Day, Term }

pub fn start_of(term: Term, day: Int) -> F64 { width_of(term, day - term.first) }

// A day outside the term is drawn at the nearer end.
pub fn middle_of(term: Term, day: Int) -> F64 {
  start_of(term, term.nearest(day)) + width_of(term, 1) / 2.0
}

pub fn width_of(term: Term, days: Int) -> F64 { F64(days) * 100.0 / F64(term.size()) }

pub fn day_at(term: Term, fraction: F64) -> Day {
  term.first + (fraction * F64(term.size())).floor().to_int_clamped(0, term.size() - 1)
}

// The first of each month, leaving out one that's too near the end to have room for its name.
pub fn month_starts(term: Term) -> List<Day> {
  var days = List<Day>()
  for day in term.first..=term.last - 14 {
    if time.Date.from_day_number(day).day == 1 { days.push(day) }
  }

  days
}
