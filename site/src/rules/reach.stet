// Which documents supersede which. These take a Reach for each of a policy's documents, in order,
// and give documents by their numbers.

// The years that a document covers.
pub data Reach { first: Size, last: Size } where first <= last

pub fn Reach.has(self, year: Int) -> Bool { @first <= year <= @last }

pub fn Reach.years(self) -> List<Size> {
  claim result.size == @last - @first + 1 and every i, year in result { year == @first + i }
  claim every year in @first..=@last { result.has(year) }

  List.filled_by(@last - @first + 1, i => @first + i)
}

spec fn is_last_for(reaches: [Reach], number: Int, year: Int) -> Bool {
  1 <= number <= reaches.size
    and reaches[number - 1].has(year)
    and every later in number..reaches.size { not reaches[later].has(year) }
}

// It's none if the policy didn't have that year yet.
pub fn last_for(reaches: [Reach], year: Size) -> Size? {
  claim every number: Size { (result == number) == is_last_for(reaches, number, year) }
  claim (result is none) == every reach in reaches { not reach.has(year) }

  1 + try reaches.find_last_where(reach => reach.has(year))
}

// The documents that are superseded by one that comes after `earlier`.
pub fn superseded_by(reach: Reach, earlier: [Reach]) -> List<Size> {
  claim every number: Size {
    result.has(number)
      == any year in reach.first..=reach.last { is_last_for(earlier, number, year) }
  }

  Set.of(reach.years().filter_map(year => last_for(earlier, year))).keys()
}

// A document with no such year is superseded.
pub fn years_current(reaches: [Reach], number: Size) -> List<Size> {
  require 1 <= number <= reaches.size
  claim every year: Size { result.has(year) == is_last_for(reaches, number, year) }

  reaches[number - 1].years().filter(year => last_for(reaches, year) == number)
}

// The documents that have superseded this one, for any of its years.
pub fn successors(reaches: [Reach], number: Size) -> List<Size> {
  require 1 <= number <= reaches.size

  firsts = reaches[number - 1].years().filter_map(year => {
    Size(number + 1 + try reaches[number..].find_where(reach => reach.has(year)))
  })

  Set.of(firsts).keys().sorted()
}
