// The cover on a chosen day, as it was known then and as it's known now.
import time
import ../parts/amount { Amount }
import ../parts/comparison { Comparison }
import ../rules/policy { Policy }
import ../rules/term { Day }
import ../words

// `against` is the document that's been chosen to stand for "then", if one has. `then` is the one
// that does stand for it.
pub view DayPanel(policy: Policy, day: Day, then: Int?, edit against: Int?, on.pick: Day) {
  live term = policy.terms().opening
  live earlier = policy.document(then else 0)

  // A date that's half typed is outside the term, and is left alone until it's finished.
  fn pick(date: time.Date?) {
    if date is some(typed) and @term.has(typed.day_number()) { on.pick(typed.day_number()) }
  }

  var typed: time.Date? = time.Date.from_day_number(day)

  task follow_the_day {
    restart on day

    @typed = time.Date.from_day_number(day)
  }

  <section class="panel wide day-panel">
    <h2>"Cover on {words.date(day)}"</h2>
    <div class="fields">
      <label>
        "Day"
        <input
          type="date"
          min="{time.Date.from_day_number(@term.first)}"
          max="{time.Date.from_day_number(@term.last)}"
          value={edit @typed}
          on.input={pick(@typed)}
          on.blur={@typed = time.Date.from_day_number(day)}
        />
      </label>
      <label>
        "“Then” means"
        <select value={edit @against}>
          <option value="">"What was known on that day"</option>
          for i, document in policy.documents key i {
            <option value="{i + 1}">"Document {i + 1}, of {words.date(document.issued_on)}"</option>
          }
        </select>
      </label>
    </div>
    <Comparison then={@earlier?.history.year(0)} now={policy.latest().history.year(0)} day={day}/>
    if then is some(number) and @earlier is some(document) {
      <Sources then={number} old_premium={document.premium} policy={policy}/>
    } else {
      <p class="muted">"No document had been issued by that day."</p>
    }
  </section>
}

view Sources(then: Int, old_premium: Int, policy: Policy) {
  (now, premium) = (policy.documents.size, policy.latest().premium)

  <p class="sources muted">
    if then == now {
      "Both are from document {now}, since nothing has been reported after it."
    } else {
      "Document {then} put the year's premium at {words.money(old_premium)}. "
      "Document {now} puts it at {words.money(premium)}, a difference of "
      <Amount cents={premium - old_premium}/>
      "."
    }
  </p>
}
