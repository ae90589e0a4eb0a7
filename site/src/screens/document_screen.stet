// One document, with a note of what has superseded it and the working for each day.
import icons { Icon }
import ../app { Layout }
import ../desk
import ../parts/missing { Missing }
import ../parts/span_table { DayTable }
import ../rules/billing { days_for, reach_of, reaches_of }
import ../rules/document { Document }
import ../rules/policy { Policy }
import ../rules/reach { successors, years_current }
import ../words
import ./paper { Paper }

view DocumentScreen(
  policy_number: Int,
  number: Int,
) at "/policies/{policy_number}/documents/{number}" in Layout {
  if desk.register.policy(policy_number) is some(policy)
      and policy.document(number) is some(document) {
    <Filed policy_number={policy_number} policy={policy} number={number} document={document}/>
  } else {
    <Missing what="document"/>
  }
}

view Filed(policy_number: Int, policy: Policy, number: Int, document: Document) {
  live before = policy.document(number - 1)?.history
  live terms = document.history.terms

  <title>"Policy {policy_number}, document {number} · Hindsight"</title>
  <div class="filed">
    <div class="row screen-only">
      <a class="back" href="/policies/{policy_number}">
        <Icon name={icons.arrow_left}/>"Back to the policy"
      </a>
      <button class="end" on.click={Window.print()}><Icon name={icons.printer}/>"Print"</button>
    </div>
    <SupersededNote policy_number={policy_number} policy={policy} number={number}/>
    <Paper policy_number={policy_number} documents={policy.documents[..number]}/>
    <section class="panel screen-only">
      <h2>"Day by day"</h2>
      for year in reach_of(@before, document.history).years() {
        if @terms.is_renewed() { <h3>{words.dated_year(year, @terms.at(year))}</h3> }
        <DayTable days={days_for(@before, document.history, year)}/>
      }
    </section>
  </div>
}

// What has superseded a document, for all of its years or for some.
view SupersededNote(policy_number: Int, policy: Policy, number: Size) {
  reaches = reaches_of(policy.documents)
  (current, later) = (years_current(reaches, number), successors(reaches, number))

  if current.is_empty() {
    <p class="superseded">
      <strong>"Superseded"</strong>
      <span>
        <Successors policy_number={policy_number} policy={policy} numbers={later}/>
        ". It's kept here just as it was issued."
      </span>
    </p>
  } else if not later.is_empty() {
    <p class="partly-current">
      "This is still current for {words.years(current)}. The rest of it was superseded "
      <Successors policy_number={policy_number} policy={policy} numbers={later}/>
      "."
    </p>
  }
}

view Successors(policy_number: Int, policy: Policy, numbers: List<Size>) {
  for i, number in numbers key i {
    if i > 0 { ", and " }
    "by "
    <a href="/policies/{policy_number}/documents/{number}">"document {number}"</a>
    " on {words.date(policy.documents[number - 1].issued_on)}"
  }
}
