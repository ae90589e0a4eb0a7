// The screen on which a change is entered.
import ../app { Layout }
import ../calendar
import ../desk
import ../forms/entry { Entry }
import ../forms/entry_form { EntryForm }
import ../parts/missing { Missing }
import ../rules/policy { Policy }
import ../rules/request { Request }
import ../saved { Report }
import ../workbench/workbench { Proposal, Workbench }

view EnterScreen(number: Int, from_report: Bool = false) at "/policies/{number}/enter" in Layout {
  if desk.register.policy(number) is some(policy) {
    report = desk.reports.first_where(it => from_report and it.policy == number)
    <Enter number={number} policy={policy} report={report}/>
  } else {
    <Missing what="policy"/>
  }
}

view Enter(number: Int, policy: Policy, report: Report?) {
  var entry = first_entry(policy, report)

  <Workbench
    title="Enter a change"
    number={number}
    policy={policy}
    proposal={propose(@entry, policy)}
    clears_report={report is not none}
  >
    <EntryForm history={policy.latest().history} entry={edit @entry}/>
  </Workbench>
}

fn first_entry(policy: Policy, report: Report?) -> Entry {
  blank = Entry.blank(policy.latest().history, calendar.today, desk.register.rates)
  if report is some(told) { blank.saying(told.effective, told.what) } else { blank }
}

fn propose(entry: Entry, policy: Policy) -> Proposal {
  entered = entry.to_change(
    policy.latest().history,
    policy.documents.size + 1,
    other_names: policy.raised_item_names(),
  ) catch gap {
    return :unfinished(gap.message)
  }

  :ready(Request { entered })
}
