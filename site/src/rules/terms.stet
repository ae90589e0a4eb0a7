// A policy's years: the one that it was opened for, and one more for each renewal. They're counted
// from 0 here, and from 1 on the page.
import time
import ./cover { Cover }
import ./rates { Rates }
import ./term { Day, Term }

// `rates` are those that the year starts at, whatever was switched to in the year before.
pub data Renewal { term: Term, rates: Rates }

pub type Terms { pub readonly opening: Term, pub readonly renewals: List<Renewal> }
  // Each year starts on the day after the one before it, so no day is left out or is in two.
  claim every i, renewal in @renewals {
    renewal.term.first == 1 + if i == 0 { @opening.last } else { @renewals[i - 1].term.last }
  }
  claim every j, later in @renewals {
    @opening.last < later.term.first
      and every i in 0..j { @renewals[i].term.last < later.term.first }
  }

pub fn Terms.new(opening: Term) -> Terms { Terms { opening, renewals: [] } }

pub fn Terms.count(self) -> Size { @renewals.size + 1 }

pub fn Terms.is_renewed(self) -> Bool { not @renewals.is_empty() }

pub fn Terms.at(self, year: Size) -> Term {
  if year == 0 { @opening } else { @renewals[year - 1].term }
}

pub fn Terms.latest(self) -> Term { @at(@renewals.size) }

pub fn Terms.has(self, day: Int) -> Bool { @opening.first <= day <= @latest().last }

pub fn Terms.nearest(self, day: Int) -> Day { day.clamp(@opening.first, @latest().last) }

// The year that has this day, or else the nearest.
pub fn Terms.year_on(self, day: Int) -> Size {
  claim result < @count() and @at(result).has(@nearest(day))
  claim every i, renewal in @renewals { (i < result) == (renewal.term.first <= day) }

  @renewals.find_where(renewal => renewal.term.first > day) else @renewals.size
}

// The year that a renewal would add.
pub fn Terms.next(self) -> Term {
  claim result.first == @latest().last + 1

  first = time.Date.from_day_number(@latest().last + 1)
  Term.beginning(first) else panic("the clock is far out")
}

// It's none unless the renewal's year starts on the day after these end.
pub fn Terms.renewed(self, renewal: Renewal) -> Terms? {
  if renewal.term.first != @latest().last + 1 { return none }
  Terms { opening: @opening, renewals: copy @renewals + [renewal] }
}

// Whether these are `earlier`, with any renewals since.
pub fn Terms.continues(self, earlier: Terms) -> Bool {
  count = earlier.renewals.size
  @opening == earlier.opening and count <= @renewals.size and @renewals[..count] == earlier.renewals
}

// What one day's cover has become by a later day, if no change is made to it.
pub fn Terms.carry(self, cover: Cover, from: Int, to: Int) -> Cover {
  // Only the rates can differ, and only if a year has begun in between.
  claim identical(result, Cover { ..cover, rates: result.rates })
  claim result.rates == cover.rates or any renewal in @renewals { from < renewal.term.first <= to }

  year = @year_on(to)
  if year > @year_on(from) { Cover { ..cover, rates: @renewals[year - 1].rates } } else { cover }
}
