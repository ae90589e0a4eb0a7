// One document, with a note of what has superseded it and the working for each day.
import icons { Icon }
import ../app { Layout }
import ../desk
import ../parts/missing { Missing }
import ../parts/span_table { DayTable }
import ../rules/difference { by_day, by_period }
import ../rules/document { Document }
import ../rules/policy { Policy }
import ../words
import ./paper { Paper }

view DocumentScreen(
  policy_number: Int,
  number: Int,
) at "/policies/{policy_number}/documents/{number}" in Layout {
  if desk.register.policy(policy_number) is some(policy)
      and policy.document(number) is some(document) {
    <Filed policy_number={policy_number} policy={policy} number={number} document={document}/>
  } else {
    <Missing what="document"/>
  }
}

view Filed(policy_number: Int, policy: Policy, number: Int, document: Document) {
  live days = by_day(policy.document(number - 1)?.history.year(0), document.history.year(0))
  live periods = by_period(@days)

  <title>"Policy {policy_number}, document {number} · Hindsight"</title>
  <div class="filed">
    <div class="row screen-only">
      <a class="back" href="/policies/{policy_number}">
        <Icon name={icons.arrow_left}/>"Back to the policy"
      </a>
      <button class="end" on.click={Window.print()}><Icon name={icons.printer}/>"Print"</button>
    </div>
    if policy.document(number + 1) is some(next) {
      <p class="superseded">
        <strong>"Superseded"</strong>
        <span>
          "by "
          <a href="/policies/{policy_number}/documents/{number + 1}">"document {number + 1}"</a>
          " on {words.date(next.issued_on)}. It's kept here just as it was issued."
        </span>
      </p>
    }
    <Paper policy_number={policy_number} number={number} document={document} periods={@periods}/>
    <section class="panel screen-only">
      <h2>"Day by day"</h2>
      <DayTable days={@days}/>
    </section>
  </div>
}
