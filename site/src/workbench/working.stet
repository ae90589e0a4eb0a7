// How a charge or a refund is arrived at, by period or by day.
import widgets/tabs
import ../parts/settlement { YearSettlement }
import ../parts/span_table { DayTable, PeriodTable }
import ../rules/billing { Bill, days_for }
import ../rules/difference { by_period }
import ../rules/history { History }
import ../words

table Grain | label: Str {
  period    | "By period"
  day       | "Day by day"
}

pub view Working(before: History, after: History, bills: List<Bill>) {
  var grain = Grain.period

  <section class="panel">
    <h2>"The working"</h2>
    <tabs.Tabs
      id="working"
      aria-label="The working"
      items={Grain.all}
      selected={@grain}
      on.select={@grain = value}
    >
      view label(choice) { {choice.label} }
    </tabs.Tabs>
    <tabs.Panel id="working">
      for bill in bills key bill.year {
        if after.terms.is_renewed() {
          <div class="year-working">
            <h3>{words.dated_year(bill.year, after.terms.at(bill.year))}</h3>
            <Spans before={before} after={after} year={bill.year} grain={@grain}/>
            <YearSettlement bill={bill}/>
          </div>
        } else {
          <Spans before={before} after={after} year={bill.year} grain={@grain}/>
        }
      }
    </tabs.Panel>
  </section>
}

view Spans(before: History, after: History, year: Size, grain: Grain) {
  live days = days_for(before, after, year)

  match grain {
    :period => <PeriodTable periods={by_period(@days)}/>
    :day => <DayTable days={@days}/>
  }
}
