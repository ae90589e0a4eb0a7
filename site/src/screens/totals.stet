// What's been charged and refunded, and the premium. That's priced afresh from the history, and
// isn't the sum of the other two figures.
import ../parts/year_picker { YearPicker }
import ../rules/billing { Bill, all_bills }
import ../rules/policy { Policy }
import ../words

// This is for a policy that has only one year.
pub view Totals(policy: Policy) {
  <Sum
    bills={all_bills(policy)}
    label="Premium for the year"
    premium={policy.latest().history.premium()}
  />
}

pub view TotalsByYear(policy: Policy, year: Size, on.pick: Size) {
  live history = policy.latest().history
  live bills = all_bills(policy)
  live premium = @history.premium()

  <section class="panel by-year">
    <div class="this-year">
      <YearPicker terms={@history.terms} year={year} on.pick={on.pick(value)}/>
      <Sum
        bills={@bills.filter(bill => bill.year == year)}
        label="Premium for the year"
        premium={@history.year(year).premium()}
      />
    </div>
    <div class="all-years">
      <h2>"All years together"</h2>
      <Sum bills={@bills} label="Premium" premium={@premium}/>
    </div>
  </section>
}

view Sum(bills: List<Bill>, label: Str, premium: Int) {
  charged = bills.sum(bill => max(bill.difference(), 0))
  refunded = bills.sum(bill => max(-bill.difference(), 0))

  <dl class="totals">
    <div><dt>"Charged"</dt><dd>{words.money(charged)}</dd></div>
    <div class="minus"><dt>"Refunded"</dt><dd>{words.money(refunded)}</dd></div>
    <div class="equals"><dt>{label}</dt><dd>{words.money(premium)}</dd></div>
  </dl>
}
