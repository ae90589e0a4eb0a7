// The sums that end in a charge or a refund.
import ../rules/billing { Bill }
import ../words
import ./amount { Amount, tone_of }

// This is the whole sum, for a policy that has only one year.
pub view Settlement(premium: Int, adjustment: Int) {
  <dl class="settlement">
    <Premiums premium={premium} billed={premium - adjustment}/>
    <Total cents={adjustment} charge="Charge" refund="Refund"/>
  </dl>
}

pub view YearSettlement(bill: Bill) {
  <dl class="settlement for-year">
    <Premiums premium={bill.premium} billed={bill.billed}/>
    <div class="subtotal"><dt>"Difference"</dt><dd><Amount cents={bill.difference()}/></dd></div>
  </dl>
}

pub view NetSettlement(bills: List<Bill>, adjustment: Int) {
  <dl class="settlement net">
    for bill in bills key bill.year {
      <div><dt>{words.year(bill.year)}</dt><dd><Amount cents={bill.difference()}/></dd></div>
    }
    <Total cents={adjustment} charge="Net charge" refund="Net refund"/>
  </dl>
}

view Premiums(premium: Int, billed: Int) {
  <div><dt>"Premium for the year"</dt><dd>{words.money(premium)}</dd></div>
  <div><dt>"Billed before this"</dt><dd>{words.money(billed)}</dd></div>
}

view Total(cents: Int, charge: Str, refund: Str) {
  <div class="total {tone_of(cents)}">
    <dt>
      if cents > 0 { {charge} } else if cents < 0 { {refund} } else { "Nothing to pay" }
    </dt>
    <dd>{words.money(cents.abs())}</dd>
  </div>
}
