import ./samples { city, on, year_of }

test "a late move costs more from its day until the policy was canceled" {
  before = year_of([(on(4, 1), :cancel)])
  after = year_of([(on(3, 1), :move(city)), (on(4, 1), :cancel)])
  days = by_day(before, after)
  expect days.size == 365
  expect [58, 59, 89, 90].map(i => days[i].difference()) == [0, 36, 36, 0]
  expect by_period(days).map(it => (it.first, it.last, it.old_rate, it.new_rate, it.difference()))
    == [
      (on(1, 1), on(2, 28), 365_00, 365_00, 0),
      (on(3, 1), on(3, 31), 365_00, 496_40, 31 * 36),
      (on(4, 1), on(12, 31), 0, 0, 0),
    ]
}

test "a first document charges for every day" {
  periods = by_period(by_day(none, year_of([])))
  expect periods.map(it => (it.size(), it.difference())) == [(365, 365_00)]
}
