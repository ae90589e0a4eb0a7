// A policy's year, and how a yearly rate is spread over its days.
import time

// A day is counted from January 1, 1970.
pub type Day = time.DayNumber

pub data Term { first: Day, last: Day } where 364 <= last - first <= 365

// The year that begins on `first`. One that begins on February 29 runs through February 28.
pub fn Term.beginning(first: time.Date) -> Term? {
  anniversary =
    time.Date.of(first.year + 1, first.month, first.day) else try time.Date.of(first.year + 1, 3, 1)
  Term { first: first.day_number(), last: anniversary.day_number() - 1 }
}

pub fn Term.size(self) -> Int { @last - @first + 1 }

pub fn Term.has(self, day: Int) -> Bool { @first <= day <= @last }

pub fn Term.nearest(self, day: Int) -> Day { day.clamp(@first, @last) }

// The whole cents that one day costs at a yearly rate. The odd cents fall on set days, so a day's
// cost depends on that day's cover alone, and a change never disturbs a day that it doesn't reach.
pub fn Term.cost_of_day(self, day: Int, yearly_rate: Int) -> Int {
  require yearly_rate >= 0 and @has(day)

  // It's less than a cent away from an exact share.
  claim (result * @size() - yearly_rate).abs() < @size()
  claim result >= 0

  elapsed = day - @first
  yearly_rate * (elapsed + 1) / @size() - yearly_rate * elapsed / @size()
}
