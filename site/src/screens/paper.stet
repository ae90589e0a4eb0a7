// A document as the customer gets it. It's drawn only from what was issued, and in the wording that
// it was issued in. paper.tests holds it to that.
import ../parts/schedule { Schedule }
import ../parts/settlement { Settlement }
import ../parts/span_table { PeriodTable }
import ../rules/difference { Span }
import ../rules/document { Document }
import ../words { Voice }

pub view Paper(policy_number: Int, number: Int, document: Document, periods: List<Span>) {
  history = document.history
  voice = Voice.of(document)
  addressee = history.cover_on(document.issued_on)

  <article class="paper">
    <header>
      <hgroup>
        <p>"Hindsight Mutual"</p>
        <h1>
          if number == 1 { "Policy schedule" } else { "Revised policy schedule" }
        </h1>
      </hgroup>
      <p>
        "Policy {policy_number}, document {number}" <br/> "Issued {words.date(document.issued_on)}"
      </p>
    </header>
    <p>
      <strong>{addressee.holder}</strong> <br/>
      {addressee.address.street} <br/>
      "Policy year: {words.dates(history.terms.opening.first, history.terms.opening.last)}"
    </p>
    if number > 1 { <Reasons number={number} document={document}/> }
    <h2>"Cover at the start of the year"</h2>
    <Schedule cover={history.opening()} wording={document.wording}/>
    if not history.changes.is_empty() {
      <h2>"Changes to that cover"</h2>
      <dl class="lines history">
        for i, change in history.changes key i {
          <div>
            <dt>{words.describe(change.what, voice)}</dt><dd>{words.date(change.effective)}</dd>
          </div>
        }
      </dl>
    }
    <h2>"The premium"</h2>
    <PeriodTable periods={periods}/>
    <Settlement premium={document.premium} adjustment={document.adjustment}/>
  </article>
}

view Reasons(number: Int, document: Document) {
  voice = Voice.of(document)

  <h2>"Why this supersedes document {number - 1}"</h2>
  <ul class="reasons">
    if document.withdrawn is some(change) {
      <li>"Withdrawn: {words.describe_change(change, voice)}."</li>
    }
    if document.entered is some(change) {
      <li>"Entered: {words.describe_change(change, voice)}."</li>
    }
    for i, change in document.brought_back key i {
      <li>"Brought back: {words.describe_change(change, voice)}."</li>
    }
    for i, change in document.taken_out key i {
      <li>"Taken out: {words.describe_change(change, voice)}."</li>
    }
    for i, decision in document.decisions key i {
      <li>
        "No longer made sense: {words.describe_change(decision.change, voice)}. {words.outcome(decision, voice)}."
      </li>
    }
  </ul>
}
