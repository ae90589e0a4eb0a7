// What's been charged and refunded, and the premium. That's priced afresh from the history, and
// isn't the sum of the other two figures.
import ../parts/year_picker { YearPicker }
import ../rules/billing { Bill, all_bills }
import ../rules/policy { Policy }
import ../words

// This is for a policy that has only one year.
pub view Totals(policy: Policy) {
  <Sum
    amounts={policy.documents.map(document => document.adjustment)}
    label="Premium for the year"
    premium={policy.latest().history.premium()}
  />
}

pub view TotalsByYear(policy: Policy, year: Size, on.pick: Size) {
  live history = policy.latest().history
  live bills = all_bills(policy)
  live premium = @history.premium()

  <section class="panel by-year">
    <div class="this-year">
      <YearPicker terms={@history.terms} year={year} on.pick={on.pick(value)}/>
      <Sum
        amounts={@bills.filter(bill => bill.year == year).map(bill => bill.difference())}
        label="Premium for the year"
        premium={@history.year(year).premium()}
      />
    </div>
    <div class="all-years">
      <h2>"All years together"</h2>
      <Sum amounts={@bills.map(bill => bill.difference())} label="Premium" premium={@premium}/>
    </div>
  </section>
}

view Sum(amounts: List<Int>, label: Str, premium: Int) {
  <dl class="totals">
    <div><dt>"Charged"</dt><dd>{words.money(amounts.sum(cents => max(cents, 0)))}</dd></div>
    <div class="minus">
      <dt>"Refunded"</dt><dd>{words.money(amounts.sum(cents => max(-cents, 0)))}</dd>
    </div>
    <div class="equals"><dt>{label}</dt><dd>{words.money(premium)}</dd></div>
  </dl>
}
