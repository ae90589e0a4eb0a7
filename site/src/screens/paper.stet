// A document as the customer gets it. It's drawn only from what was issued, and in the wording that
// it was issued in. paper.tests holds it to that.
import ../parts/schedule { Schedule }
import ../parts/settlement { NetSettlement, Settlement, YearSettlement }
import ../parts/span_table { PeriodTable }
import ../rules/billing { bills_for, days_for, reaches_of }
import ../rules/difference { by_period }
import ../rules/document { Document }
import ../rules/history { History }
import ../rules/reach { superseded_by }
import ../words { Voice }

// It draws the last of `documents`, and isn't given any that were issued after that.
pub view Paper(policy_number: Int, documents: List<Document>) {
  live before = documents.get(documents.size - 2)?.history

  number = documents.size
  document = documents[number - 1]
  history = document.history
  addressee = history.cover_on(document.issued_on)
  reaches = reaches_of(documents)
  reach = reaches[number - 1]
  superseded = superseded_by(reach, reaches[..number - 1])
  dates = words.dates(history.terms.at(reach.first).first, history.terms.at(reach.last).last)

  <article class="paper">
    <header>
      <hgroup>
        <p>"Hindsight Mutual"</p>
        <h1>
          if number == 1 {
            "Policy schedule"
          } else if superseded.is_empty() {
            "Renewal schedule"
          } else {
            "Revised policy schedule"
          }
        </h1>
      </hgroup>
      <p>
        "Policy {policy_number}, document {number}" <br/> "Issued {words.date(document.issued_on)}"
      </p>
    </header>
    <p>
      <strong>{addressee.holder}</strong> <br/>
      {addressee.address.street} <br/>
      "Policy {if reach.first == reach.last { "year" } else { "years" }}: {dates}"
    </p>
    if not superseded.is_empty() { <Reasons superseded={superseded} document={document}/> }
    if history.terms.is_renewed() {
      <Years document={document} before={@before}/>
    } else {
      <Particulars document={document} before={@before} index={0}/>
      <Settlement premium={document.premium} adjustment={document.adjustment}/>
    }
  </article>
}

view Years(document: Document, before: History?) {
  terms = document.history.terms
  bills = bills_for(before, document.history)

  for bill in bills key bill.year {
    <div class="year">
      <h2>{words.dated_year(bill.year, terms.at(bill.year))}</h2>
      if terms.renewals.get(bill.year - 1) is some(renewal) {
        <p class="renewal">"{words.renewal_at(renewal.rates, Voice.of(document))}."</p>
      }
      <Particulars document={document} before={before} index={bill.year}/>
      <YearSettlement bill={bill}/>
    </div>
  }
  <h2>"In all"</h2>
  <NetSettlement bills={bills} adjustment={document.adjustment}/>
}

// One year's opening cover, changes and periods.
view Particulars(document: Document, before: History?, index: Size) {
  year = document.history.year(index)
  is_minor = document.history.terms.is_renewed()

  <Heading text="Cover at the start of the year" is_minor={is_minor}/>
  if index > 0 and year.opening().is_canceled {
    <p>
      "The policy starts this year canceled. None of this is covered or charged for until it's reinstated."
    </p>
  }
  <Schedule cover={year.opening()} wording={document.wording}/>
  if not year.changes.is_empty() {
    <Heading text="Changes to that cover" is_minor={is_minor}/>
    <dl class="lines history">
      for i, change in year.changes key i {
        <div>
          <dt>{words.describe(change.what, Voice.of(document))}</dt>
          <dd>{words.date(change.effective)}</dd>
        </div>
      }
    </dl>
  }
  <Heading text="The premium" is_minor={is_minor}/>
  <PeriodTable periods={by_period(days_for(before, document.history, index))}/>
}

view Heading(text: Str, is_minor: Bool) {
  if is_minor { <h3>{text}</h3> } else { <h2>{text}</h2> }
}

view Reasons(superseded: List<Size>, document: Document) {
  voice = Voice.of(document)

  <h2>"Why this supersedes {words.documents(superseded)}"</h2>
  <ul class="reasons">
    if document.fix is some(fix) { <li class="fix">"{words.describe_fix(fix)}."</li> }
    if document.withdrawn is some(change) {
      <li>"Withdrawn: {words.describe_change(change, voice)}."</li>
    }
    if document.entered is some(change) {
      <li>"Entered: {words.describe_change(change, voice)}."</li>
    }
    for i, change in document.brought_back key i {
      <li>"Brought back: {words.describe_change(change, voice)}."</li>
    }
    for i, change in document.taken_out key i {
      <li>"Taken out: {words.describe_change(change, voice)}."</li>
    }
    for i, decision in document.decisions key i {
      <li>
        "No longer made sense: {words.describe_change(decision.change, voice)}. {words.outcome(decision, voice)}."
      </li>
    }
  </ul>
}
