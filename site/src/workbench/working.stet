// How a charge or a refund is arrived at, by period or by day.
import widgets/tabs
import ../parts/span_table { DayTable, PeriodTable }
import ../rules/difference { by_day, by_period }
import ../rules/year { Year }

table Grain | label: Str {
  period    | "By period"
  day       | "Day by day"
}

pub view Working(before: Year, after: Year) {
  var grain = Grain.period

  live days = by_day(before, after)

  <section class="panel">
    <h2>"The working"</h2>
    <tabs.Tabs
      id="working"
      aria-label="The working"
      items={Grain.all}
      selected={@grain}
      on.select={@grain = value}
    >
      view label(choice) { {choice.label} }
    </tabs.Tabs>
    <tabs.Panel id="working">
      match @grain {
        :period => <PeriodTable periods={by_period(@days)}/>
        :day => <DayTable days={@days}/>
      }
    </tabs.Panel>
  </section>
}
