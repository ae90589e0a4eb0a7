// The cover on a chosen day, as it was known then and as it's known now.
import time
import ../parts/amount { Amount }
import ../parts/comparison { Comparison }
import ../rules/billing { reaches_of }
import ../rules/policy { Policy }
import ../rules/reach { last_for }
import ../rules/term { Day }
import ../rules/year { Year }
import ../words

// `against` is the document that's been chosen to stand for "then", if one has. `then` is the one
// that does stand for it. `year` has the day, and `earlier` is that year as it was known then.
pub view DayPanel(
  policy: Policy,
  day: Day,
  year: Year,
  then: Int?,
  earlier: Year?,
  edit against: Int?,
  on.pick: Day,
) {
  live terms = policy.terms()
  live source = if policy.document(then else 0) is none { none } else { then }

  // A date that's half typed is outside the policy's years, and is left alone until it's finished.
  fn pick(date: time.Date?) {
    if date is some(typed) and @terms.has(typed.day_number()) { on.pick(typed.day_number()) }
  }

  var typed: time.Date? = time.Date.from_day_number(day)

  task follow_the_day {
    restart on day

    @typed = time.Date.from_day_number(day)
  }

  <section class="panel wide day-panel">
    <h2>"Cover on {words.date(day)}"</h2>
    <div class="fields">
      <label>
        "Day"
        <input
          type="date"
          min="{time.Date.from_day_number(@terms.opening.first)}"
          max="{time.Date.from_day_number(@terms.latest().last)}"
          value={edit @typed}
          on.input={pick(@typed)}
          on.blur={@typed = time.Date.from_day_number(day)}
        />
      </label>
      <label>
        "“Then” means"
        <select value={edit @against}>
          <option value="">"What was known on that day"</option>
          for i, document in policy.documents key i {
            <option value="{i + 1}">"Document {i + 1}, of {words.date(document.issued_on)}"</option>
          }
        </select>
      </label>
    </div>
    <Comparison
      then={earlier}
      now={year}
      day={day}
      unknown={if @source is none { "–" } else { "Not yet renewed" }}
    />
    match (@source, earlier) {
      (none, _) => <p class="muted">"No document had been issued by that day."</p>
      (some(number), none) => <p class="sources muted">
        "Document {number} was issued before this year's renewal."
      </p>
      (some(number), some(was)) => <Sources
        policy={policy}
        known={number}
        year={@terms.year_on(day)}
        was={was}
        latest={year}
      />
    }
  </section>
}

// A year's figures come from the last document that covers it, which may not be the last one known.
view Sources(policy: Policy, known: Size, year: Size, was: Year, latest: Year) {
  live reaches = reaches_of(policy.documents)
  live old_premium = was.premium()
  live premium = latest.premium()

  (some(then), some(now)) =
    (last_for(@reaches[..known], year), last_for(@reaches, year)) else return

  <p class="sources muted">
    if then == now and now == @reaches.size {
      "Both are from document {now}, since nothing has been reported after it."
    } else if then == now {
      "Both are from document {now}, since no later one covers this year."
    } else {
      "Document {then} put the year's premium at {words.money(@old_premium)}. "
      "Document {now} puts it at {words.money(@premium)}, a difference of "
      <Amount cents={@premium - @old_premium}/>
      "."
    }
  </p>
}
