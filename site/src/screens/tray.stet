// The late reports that are waiting to be entered.
import icons { Icon }
import widgets/toasts
import ../calendar
import ../desk
import ../parts/rails { Rails }
import ../rules/history { Change }
import ../rules/policy { Policy }
import ../saved { Report }
import ../words { Voice }

pub view Tray() {
  if not desk.reports.is_empty() {
    <ul class="tray" aria-label="Reports waiting to be entered">
      for report in desk.reports key report.policy {
        if desk.register.policy(report.policy) is some(policy) {
          <ReportCard report={report} policy={policy}/>
        }
      }
    </ul>
  }
}

fn dismiss(number: Int) {
  desk.clear_report(number) catch _ {
    toasts.show(words.unsaved("That", "the call is still waiting"), kind: :error)
  }
}

view ReportCard(report: Report, policy: Policy) {
  history = policy.latest().history
  year = history.year_on(report.effective)
  holder = history.cover_on(calendar.today).holder
  newer = history.changes.count(change => change.effective > report.effective)
  proposed = Change {
    effective: report.effective,
    what: report.what,
    document: policy.documents.size + 1,
  }

  <li class="panel">
    <header>
      <strong>"{holder} called"</strong>
      <button
        class="ghost icon small"
        aria-label="Dismiss {holder}'s report"
        on.click={dismiss(report.policy)}
      >
        <Icon name={icons.x}/>
      </button>
    </header>
    <blockquote>"“{report.said}”"</blockquote>
    <div class="sketch" aria-hidden="true">
      <Rails
        term={year.term}
        issued={policy.documents.map(document => document.issued_on) + [calendar.today]}
        changes={year.changes + [proposed]}
        voice={Voice.current(history)}
      />
    </div>
    <p class="muted">
      "That was {words.days(calendar.today - report.effective)} ago, beneath {newer.with_noun("newer change", "newer changes")}."
    </p>
    <a
      class="button primary"
      aria-label="Enter {holder}'s change"
      href="/policies/{report.policy}/enter?from_report=true"
    >
      "Enter the change"
      <Icon name={icons.arrow_right}/>
    </a>
  </li>
}
