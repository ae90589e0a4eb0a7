// One year of a history, which is priced and shown by itself.
import ./cover { Cover, equal_covers_cost_the_same, item_names }
import ./history { Change, count_by, is_in_date_order }
import ./term { Term }

// `covers[i]` is the cover that `changes[i]` was made to, and the last is what they all leave.
pub type Year {
  pub readonly term: Term,
  pub readonly changes: List<Change>,
  pub readonly covers: List<Cover>,
}
  claim @covers.size == @changes.size + 1 and is_in_date_order(@changes)

pub fn Year.of(term: Term, take changes: List<Change>, take covers: List<Cover>) -> Year {
  proved require covers.size == changes.size + 1 and is_in_date_order(changes)

  Year { term, changes, covers }
}

pub fn Year.opening(self) -> read Cover { @covers[0] }

pub fn Year.closing(self) -> read Cover { @covers[@changes.size] }

pub fn Year.cover_on(self, day: Int) -> read Cover { @covers[count_by(@changes, day)] }

// The items that are on the policy at any time in the year, in the order that they came.
pub fn Year.item_names(self) -> List<Text> { item_names(@covers) }

// The yearly rate on each day of the term.
pub fn Year.daily_rates(self) -> List<Int> {
  claim result.size == @term.size()
  claim every i, rate in result { rate == @cover_on(@term.first + i).yearly_rate() }

  rates = @covers.map(cover => cover.yearly_rate())
  List.filled_by(@term.size(), i => rates[count_by(@changes, @term.first + i)])
}

// What each day of the term costs.
pub fn Year.daily_costs(self) -> List<Int> {
  claim result.size == @term.size()
  claim every i, cost in result {
    cost == @term.cost_of_day(@term.first + i, @cover_on(@term.first + i).yearly_rate())
  }

  rates = @daily_rates()
  List.filled_by(@term.size(), i => @term.cost_of_day(@term.first + i, rates[i]))
}

pub fn Year.premium(self) -> Int {
  // So a year's refunds can never come to more than its charges.
  claim result >= 0

  @daily_costs().sum()
}

// However the odd cents fall, a year with no changes costs exactly its yearly rate.
pub proof fn an_unchanged_year_costs_its_rate(year: Year) {
  require year.changes.is_empty()
  claim year.premium() == year.opening().yearly_rate()

  (costs, rate) = (year.daily_costs(), year.opening().yearly_rate())
  prove every days in 0..costs.size + 1 { costs[..days].sum() == rate * days / costs.size }
}

pub proof fn equal_years_cost_the_same(one: Year, other: Year) {
  require one == other
  claim one.premium() == other.premium()

  prove every i, cover in one.covers { cover.yearly_rate() == other.covers[i].yearly_rate() } by {
    equal_covers_cost_the_same(cover, other.covers[i])
  }
}
