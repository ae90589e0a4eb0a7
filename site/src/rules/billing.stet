// Which years a document covers, and what it charges or refunds for each. That comes of its history
// and the one before it, so no later document can alter it.
import ./difference { Span, by_day }
import ./document { Document }
import ./history { History }
import ./policy { Policy }
import ./reach { Reach }

// `billed` is what the year had cost before.
pub data Bill { year: Size, billed: Int, premium: Int }

// It's a charge if it's positive, and a refund if it's negative.
pub fn Bill.difference(self) -> Int { @premium - @billed }

// A year that the policy didn't have yet had cost nothing, and a first document has no `before`.
fn premium_of(history: read History?, year: Size) -> Int {
  history?.find_year(year)?.premium() else 0
}

fn is_unaltered(before: read History?, after: History, year: Size) -> Bool {
  before?.find_year(year) == after.year(year)
}

// The earliest year that's new or altered, and all the later ones.
pub fn reach_of(before: read History?, after: History) -> Reach {
  claim result.last == after.terms.count() - 1
  claim every year in 0..result.first { is_unaltered(before, after, year) }
  claim result.first == result.last or not is_unaltered(before, after, result.first)

  last = after.terms.count() - 1
  for year in 0..last {
    if not is_unaltered(before, after, year) { return Reach { first: year, last } }
  }

  Reach { first: last, last }
}

pub fn bills_for(before: read History?, after: History) -> List<Bill> {
  spec reach = reach_of(before, after)
  claim result.size == reach.last - reach.first + 1
  claim every i, bill in result {
    bill.year == reach.first + i
      and bill.billed == premium_of(before, bill.year)
      and bill.premium == after.year(bill.year).premium()
  }

  // No money moves for a year that the document leaves out.
  claim every year in 0..after.terms.count() {
    total_for(result, year) == premium_of(after, year) - premium_of(before, year)
  }

  // So the bills come to the document's one charge or refund.
  claim if before is not some(known) or after.terms.continues(known.terms) {
    result.sum(bill => bill.difference()) == after.premium() - (before?.premium() else 0)
  }

  reach_of(before, after).years().map(year => {
    Bill { year, billed: premium_of(before, year), premium: premium_of(after, year) }
  })
}

spec fn total_for(bills: [Bill], year: Int) -> Int {
  bills.sum(bill => if bill.year == year { bill.premium - bill.billed } else { 0 })
}

// The working for one year's bill.
pub fn days_for(before: read History?, after: History, year: Size) -> List<Span> {
  claim result.sum(span => span.old_cost) == premium_of(before, year)
  claim result.sum(span => span.new_cost) == premium_of(after, year)

  by_day(before?.find_year(year), after.year(year))
}

// The years that each of a policy's documents covers.
pub fn reaches_of(documents: [Document]) -> List<Reach> {
  List.filled_by(documents.size, i => reach_of(documents.get(i - 1)?.history, documents[i].history))
}

// The bills of all the policy's documents, in the order that they were issued.
pub fn all_bills(policy: Policy) -> List<Bill> {
  // Each year's charges and refunds total that year's corrected premium, to the cent.
  spec history = policy.latest().history
  claim every year in 0..history.terms.count() {
    total_for(result, year) == history.year(year).premium()
  }

  var bills = List<Bill>()
  for i, document in policy.documents {
    bills.append(bills_for(policy.document(i)?.history, document.history))
  }

  bills
}
