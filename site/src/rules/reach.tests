fn reaches_of(years: [(Size, Size)]) -> List<Reach> {
  years.map(((first, last)) => Reach { first, last })
}

// A policy is opened, renewed twice, and then changed in its third year and in its first.
fn changed_after_renewals() -> List<Reach> { reaches_of([(0, 0), (1, 1), (2, 2), (2, 2), (0, 2)]) }

test "a document supersedes the last one for each year that it covers" {
  reaches = changed_after_renewals()
  expect List.filled_by(5, i => superseded_by(reaches[i], reaches[..i]))
    == [[], [], [], [3], [1, 2, 4]]
}

test "a document stays current for the years that no later one covers" {
  reaches = changed_after_renewals() + reaches_of([(2, 2), (3, 3), (1, 3)])
  expect [5, 6, 7, 8].map(count => years_current(reaches[..count], 5))
    == [[0, 1, 2], [0, 1], [0, 1], [0]]
  expect years_current(reaches, 6).is_empty() and successors(reaches, 5) == [6, 8]
}

test "a document's successors are just those that name it" (years: List<(u8, u8)>) {
  reaches = years.map(((first, more)) => Reach { first: first % 4, last: first % 4 + more % 3 })
  for number in 1..=reaches.size {
    naming = List
      .filled_by(reaches.size, i => Size(i + 1))
      .filter(later => superseded_by(reaches[later - 1], reaches[..later - 1]).has(number))
    expect successors(reaches, number) == naming
  }
}
