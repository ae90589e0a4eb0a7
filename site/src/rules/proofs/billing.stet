part of billing

proof fn each_year_has_its_own_bill(bills: [Bill], first: Size) {
  require every i, bill in bills { bill.year == first + i }
  claim every year: Size {
    total_for(bills, year)
      == if first <= year < first + bills.size {
        bills[year - first].premium - bills[year - first].billed
      } else {
        0
      }
  }

  if bills.size > 0 { each_year_has_its_own_bill(bills[..bills.size - 1], first) }
}

// `was` and `now` have each year's premium, and this is about the first `count` years.
proof fn bills_total_the_difference(
  bills: [Bill],
  first: Size,
  was: [Int],
  now: [Int],
  count: Size,
) {
  require first <= was.size <= now.size and first + bills.size == now.size and count <= now.size
  require every year in 0..first { was[year] == now[year] }
  require every i, bill in bills {
    bill.premium == now[first + i] and bill.billed == (was.get(first + i) else 0)
  }

  claim bills[..max(count - first, 0)].sum(bill => bill.premium - bill.billed)
    == now[..count].sum() - was[..min(count, was.size)].sum()

  if count > 0 {
    bills_total_the_difference(bills, first, was, now, count - 1)
  }
}

proof fn a_renewal_leaves_a_year_alone(before: History, after: History, year: Size) {
  require after.terms.continues(before.terms) and year < before.terms.count()
  require after.changes == before.changes and identical(after.covers, before.covers)
  claim before.year(year) == after.year(year)

  prove identical(before.year(year).opening(), after.year(year).opening())
}
