// The screen on which a change is entered.
import ../app { Layout }
import ../desk
import ../forms/entry { Entry }
import ../forms/entry_form { EntryForm }
import ../parts/missing { Missing }
import ../rules/policy { Policy }
import ../rules/request { Request }
import ../workbench/workbench { Proposal, Workbench }

view EnterScreen(number: Int) at "/policies/{number}/enter" in Layout {
  if desk.register.policy(number) is some(policy) {
    <Enter number={number} policy={policy}/>
  } else {
    <Missing what="policy"/>
  }
}

view Enter(number: Int, policy: Policy) {
  var entry = Entry.blank(policy.latest().history, desk.today, desk.register.rates)

  <Workbench
    title="Enter a change"
    number={number}
    policy={policy}
    proposal={propose(@entry, policy)}
  >
    <EntryForm history={policy.latest().history} entry={edit @entry}/>
  </Workbench>
}

fn propose(entry: Entry, policy: Policy) -> Proposal {
  entered = entry.to_change(policy.latest().history, policy.documents.size + 1) catch gap {
    return :unfinished(gap.message)
  }

  :ready(Request { entered })
}
