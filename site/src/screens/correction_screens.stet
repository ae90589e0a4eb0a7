// The screens on which a change that's already been entered is corrected or withdrawn. Their
// addresses name the change by a document's number and its position in that document's history.
import ../app { Layout }
import ../calendar
import ../desk
import ../forms/entry { Entry }
import ../forms/entry_form { EntryForm }
import ../parts/missing { Outdated }
import ../rules/history { Change }
import ../rules/policy { Policy }
import ../rules/request { Request }
import ../words { Voice }
import ../workbench/workbench { Workbench }

// Once that document is superseded, the position may hold some other change.
fn find_change(policy: Policy, document: Int, position: Size) -> Change? {
  if document != policy.documents.size { return none }
  policy.latest().history.changes.get(position)
}

view CorrectScreen(
  number: Int,
  document: Int,
  position: Size,
) at "/policies/{number}/correct/{document}/{position}" in Layout {
  if desk.register.policy(number) is some(policy)
      and find_change(policy, document, position) is some(change) {
    <Correct number={number} policy={policy} position={position} change={change}/>
  } else {
    <Outdated number={number}/>
  }
}

view Correct(number: Int, policy: Policy, position: Size, change: Change) {
  var entry = Entry.blank(policy.latest().history, calendar.today, desk.register.rates)
    .saying(change.effective, change.what)

  live proposal = @entry.propose(policy, in_place_of: position)

  <Workbench title="Correct a change" number={number} policy={policy} proposal={@proposal}>
    <EntryForm history={policy.latest().history} entry={edit @entry}/>
  </Workbench>
}

view WithdrawScreen(
  number: Int,
  document: Int,
  position: Size,
) at "/policies/{number}/withdraw/{document}/{position}" in Layout {
  if desk.register.policy(number) is some(policy)
      and find_change(policy, document, position) is some(change) {
    <Workbench
      title="Withdraw a change"
      number={number}
      policy={policy}
      proposal={:ready(Request { withdrawn: position })}
    >
      <p>
        <strong>{words.describe_change(change, Voice.current(policy.latest().history))}</strong>
      </p>
    </Workbench>
  } else {
    <Outdated number={number}/>
  }
}
