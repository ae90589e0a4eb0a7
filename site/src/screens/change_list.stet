// A year's changes as they're known now, in the order that they took effect.
import icons { Icon }
import widgets/menus
import ../parts/edit_icon { EditIcon }
import ../rules/history { Change }
import ../rules/policy { Policy }
import ../rules/term { Day }
import ../words { Voice }

fn days_late(change: Change, policy: Policy) -> Int {
  document = policy.document(change.document) else return 0
  document.issued_on - change.effective
}

pub view ChangeList(number: Int, policy: Policy, year: Size, on.pick: Day) {
  live changes = policy.latest().history.changes
  live term = policy.terms().at(year)
  live voice = Voice.current(policy.latest().history)

  <section class="panel">
    <h2>"Changes"</h2>
    if policy.terms().renewals.get(year - 1) is some(renewal) {
      <p class="renewal muted">"{words.renewal_at(renewal.rates, @voice)}."</p>
    }
    if not @changes.any(change => @term.has(change.effective)) {
      <p class="empty">
        if policy.terms().is_renewed() {
          "There are no changes in this year."
        } else {
          "Nothing has changed since the policy was opened."
        }
      </p>
    }
    <ol class="changes">
      for position, change in @changes if @term.has(change.effective) key position {
        late = days_late(change, policy)
        <li class.late={late > 0}>
          <EditIcon what={change.what}/>
          <div>
            <strong>{words.describe(change.what, @voice)}</strong>
            <small>
              <button class="link" on.click={on.pick(change.effective)}>
                {words.date(change.effective)}
              </button>
              " · Document {change.document}"
              if late > 0 { ", " <em>"{words.days(late)} late"</em> }
            </small>
          </div>
          <menus.Menu
            class="ghost icon"
            aria-label="Alter “{words.describe_change(change, @voice)}”"
          >
            view label() { <Icon name={icons.ellipsis}/> }
            <menus.MenuLink href="/policies/{number}/correct/{policy.documents.size}/{position}">
              "Correct…"
            </menus.MenuLink>
            <menus.MenuLink href="/policies/{number}/withdraw/{policy.documents.size}/{position}">
              "Withdraw…"
            </menus.MenuLink>
          </menus.Menu>
        </li>
      }
    </ol>
  </section>
}
