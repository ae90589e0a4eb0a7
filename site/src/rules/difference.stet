// How a year's premium differs between two histories, day by day and period by period.
import fields
import ./term { Day }
import ./year { Year }

// Some days in a row, with their yearly rate and their cost in the old history and in the new one.
pub data Span { first: Day, last: Day, old_rate: Int, new_rate: Int, old_cost: Int, new_cost: Int }
pub Span is fields.Fields

pub fn Span.difference(self) -> Int { @new_cost - @old_cost }

pub fn Span.size(self) -> Int { @last - @first + 1 }

// A span for each day of the term. A first document has no old history, so that costs nothing.
pub fn by_day(before: read Year?, after: Year) -> List<Span> {
  require before is not some(year) or year.term == after.term
  claim result.sum(span => span.new_cost) == after.premium()
  claim result.sum(span => span.old_cost) == (before?.premium() else 0)

  // Each span is its own day, at the rates of the cover that the two histories have on that day.
  claim result.size == after.term.size()
  claim every i, span in result {
    day = after.term.first + i
    span.first == day
      and span.last == day
      and span.new_rate == after.cover_on(day).yearly_rate()
      and span.old_rate == (before?.cover_on(day).yearly_rate() else 0)
      and span.new_cost == after.term.cost_of_day(day, span.new_rate)
      and span.old_cost == after.term.cost_of_day(day, span.old_rate)
  }

  // Nobody is charged or refunded for a day whose rate hasn't changed.
  claim every span in result {
    span.old_rate != span.new_rate or span.old_cost == span.new_cost
  }

  (new_rates, new_costs) = (after.daily_rates(), after.daily_costs())
  old_rates = before?.daily_rates() else List.filled(new_rates.size, 0)
  old_costs = before?.daily_costs() else List.filled(new_costs.size, 0)
  List.filled_by(new_costs.size, i => {
    day = after.term.first + i
    Span {
      first: day,
      last: day,
      old_rate: old_rates[i],
      new_rate: new_rates[i],
      old_cost: old_costs[i],
      new_cost: new_costs[i],
    }
  })
}

// Joins the neighboring spans that have the same two rates.
pub fn by_period(days: [Span]) -> List<Span> {
  claim result.sum(span => span.new_cost) == days.sum(span => span.new_cost)
  claim result.sum(span => span.old_cost) == days.sum(span => span.old_cost)

  var periods = List<Span>()
  for day in days {
    if edit periods.last() is some(period)
        and (period.old_rate, period.new_rate) == (day.old_rate, day.new_rate) {
      period.last = day.last
      period.old_cost += day.old_cost
      period.new_cost += day.new_cost
    } else {
      periods.push(day)
    }
  }

  periods
}
