// Which years a document covers, and what it charges or refunds for each. That comes of its history
// and the one before it, so no later document can alter it.
import ./cover { Cover }
import ./difference { Span, by_day }
import ./document { Document }
import ./history { History }
import ./policy { Policy }
import ./rates { Rates }
import ./reach { Reach }
import ./year { an_unchanged_year_costs_its_rate, equal_years_cost_the_same }

part proofs/billing

// `billed` is what the year had cost before.
pub data Bill { year: Size, billed: Int, premium: Int }

// It's a charge if it's positive, and a refund if it's negative.
pub fn Bill.difference(self) -> Int { @premium - @billed }

// A first document has no history before it.
fn premiums_of(history: read History?) -> List<Int> { history?.premiums() else [] }

// A year that the policy didn't have yet had cost nothing.
spec fn premium_of(history: History?, year: Int) -> Int { premiums_of(history).get(year) else 0 }

fn is_unaltered(before: read History?, after: History, year: Size) -> Bool {
  before?.find_year(year) == after.find_year(year)
}

// The earliest year that's new or altered, and all the later ones.
pub fn reach_of(before: read History?, after: History) -> Reach {
  claim result.last == after.terms.count() - 1
  claim every year in 0..result.first { is_unaltered(before, after, year) }
  claim result.first == result.last or not is_unaltered(before, after, result.first)

  last = after.terms.count() - 1
  for year in 0..last {
    if not is_unaltered(before, after, year) { return Reach { first: year, last } }
  }

  Reach { first: last, last }
}

pub fn bills_for(before: read History?, after: History) -> List<Bill> {
  spec reach = reach_of(before, after)
  claim result.size == reach.last - reach.first + 1
  claim every i, bill in result {
    bill.year == reach.first + i
      and bill.billed == premium_of(before, bill.year)
      and bill.premium == after.year(bill.year).premium()
  }

  // No year's premium moves without a bill, so a document leaves out no year that it reprices.
  claim every year: Size {
    total_for(result, year)
      == if year < after.terms.count() {
        premium_of(after, year) - premium_of(before, year)
      } else {
        0
      }
  }

  // So the bills come to the document's one charge or refund.
  claim if before is not some(known) or after.terms.continues(known.terms) {
    result.sum(bill => bill.premium - bill.billed) == after.premium() - (before?.premium() else 0)
  }

  (was, now) = (premiums_of(before), after.premiums())
  bills = reach_of(before, after).years().map(year => {
    Bill { year, billed: was.get(year) else 0, premium: now[year] }
  })

  // A year that's left out is just as it was, so it costs what it did.
  prove every year in 0..reach.first { year < was.size and was[year] == now[year] } by {
    prove is_unaltered(before, after, year)
    if before is some(known) {
      equal_years_cost_the_same(known.year(year), after.year(year))
    }
  }

  prove reach.first <= was.size by { prove reach.first == 0 or reach.first - 1 < was.size }
  proof each_year_has_its_own_bill(bills, reach.first)
  proof if was.size <= now.size {
    bills_total_the_difference(bills, reach.first, was, now, now.size)
  }

  bills
}

// A renewal covers only its new year, and charges one year of the last day's cover at its rates.
pub proof fn a_renewal_bills_its_own_year(before: History, rates: Rates, after: History) {
  require before.renewed(rates) returns _ and identical(after, before.renewed(rates))

  spec added = before.terms.count()
  claim reach_of(before, after) == Reach { first: added, last: added }
  claim identical(after.year(added).opening(), Cover { ..before.closing(), rates })
  claim after.year(added).premium() == after.year(added).opening().yearly_rate()

  prove every year in 0..added { is_unaltered(before, after, year) } by {
    a_renewal_leaves_a_year_alone(before, after, year)
  }

  an_unchanged_year_costs_its_rate(after.year(added))
}

spec fn total_for(bills: [Bill], year: Int) -> Int {
  bills.sum(bill => if bill.year == year { bill.premium - bill.billed } else { 0 })
}

// The working for one year's bill.
pub fn days_for(before: read History?, after: History, year: Size) -> List<Span> {
  claim result.sum(span => span.old_cost) == (before?.find_year(year)?.premium() else 0)
  claim result.sum(span => span.new_cost) == after.year(year).premium()

  by_day(before?.find_year(year), after.year(year))
}

// The years that each of a policy's documents covers.
pub fn reaches_of(documents: [Document]) -> List<Reach> {
  List.filled_by(documents.size, i => reach_of(documents.get(i - 1)?.history, documents[i].history))
}

// The bills of all the policy's documents, in the order that they were issued.
pub fn all_bills(policy: Policy) -> List<Bill> {
  // Each year's charges and refunds total that year's corrected premium, to the cent.
  spec history = policy.latest().history
  claim if history.terms.is_renewed() or history.premium() returns _ {
    every year, premium in history.premiums() { total_for(result, year) == premium }
  }

  // With only one year, each document has its bill's figures, so nothing needs pricing again.
  if not policy.terms().is_renewed() {
    return policy.documents.map(document => {
      Bill { year: 0, billed: document.premium - document.adjustment, premium: document.premium }
    })
  }

  var bills = List<Bill>()
  for i, document in policy.documents {
    invariant every year: Size {
      total_for(bills, year) == premium_of(policy.document(i)?.history, year)
    }

    bills.append(bills_for(policy.document(i)?.history, document.history))
  }

  bills
}
