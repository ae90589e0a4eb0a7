// The screen on which a change is entered.
import ../app { Layout }
import ../calendar
import ../desk
import ../forms/entry { Entry }
import ../forms/entry_form { EntryForm }
import ../parts/missing { Missing }
import ../rules/policy { Policy }
import ../saved { Report }
import ../workbench/workbench { Workbench }

view EnterScreen(number: Int, from_report: Bool = false) at "/policies/{number}/enter" in Layout {
  if desk.register.policy(number) is some(policy) {
    report = desk.reports.first_where(it => from_report and it.policy == number)
    <Enter number={number} policy={policy} report={report}/>
  } else {
    <Missing what="policy"/>
  }
}

view Enter(number: Int, policy: Policy, report: Report?) {
  var entry = first_entry(policy, report)

  <Workbench
    title="Enter a change"
    number={number}
    policy={policy}
    proposal={@entry.propose(policy)}
    clears_report={report is not none}
  >
    <EntryForm history={policy.latest().history} entry={edit @entry}/>
  </Workbench>
}

fn first_entry(policy: Policy, report: Report?) -> Entry {
  blank = Entry.blank(policy.latest().history, calendar.today, desk.register.rates)
  if report is some(told) { blank.saying(told.effective, told.what) } else { blank }
}
