import ./samples { year_2026 }

fn term_from(text: Str) -> Term? { Term.beginning(try time.Date.parse(text)) }

test "a term ends on the day before its anniversary" {
  expect term_from("2026-01-01") == year_2026
  expect term_from("2027-03-01")?.size() == 366
  expect term_from("2028-02-29")?.size() == 366
  expect term_from("2028-03-01")?.size() == 365
  expect term_from("9999-06-01") is none
}

test "odd cents are spread through the year" {
  // $1.46 a year is two fifths of a cent a day.
  costs = List.filled_by(5, i => year_2026.cost_of_day(year_2026.first + i, 146))
  expect costs == [0, 0, 1, 0, 1]
}
