// The screen on which a policy is opened.
import icons { Icon }
import router
import time
import ../app { Layout }
import ../calendar
import ../desk
import ../forms/application { Application, ItemLine }
import ../forms/shared_fields { DeductibleField, KindField, ValueField, ZoneField }
import ../forms/typed { Proposal }
import ../parts/issuer { IssueProblem, issuer }
import ../parts/schedule { Schedule }
import ../rules/history { History }
import ../words

view NewPolicyScreen() at "/new" in Layout {
  var application = Application { starts: time.Date.from_day_number(calendar.today) }

  live quote = @application.propose(desk.register.rates)

  <title>"Open a policy · Hindsight"</title>
  <header>
    <h1>"Open a policy"</h1>
    <a class="back" href="/"><Icon name={icons.arrow_left}/>"Back without issuing"</a>
  </header>
  <div class="columns">
    <form class="panel wide" on.submit={Window.focus("quote")}>
      <h2>"Who and where"</h2>
      <div class="fields">
        <label>
          "Policyholder" <input autocomplete="off" autofocus value={edit @application.holder}/>
        </label>
        <label>"Address" <input autocomplete="off" value={edit @application.street}/></label>
        <ZoneField zone={edit @application.zone}/>
        <label>"First day of cover" <input type="date" value={edit @application.starts}/></label>
        <DeductibleField deductible={edit @application.deductible}/>
      </div>
      <h2>"What's insured"</h2>
      for i, line in @application.lines {
        <ItemFields
          number={i + 1}
          line={edit @application.lines[i]}
          on.remove={@application.lines.retain(other => other.id != line.id)}
        />
      }
      <div>
        <button type="button" on.click={@application.add_line()}>
          <Icon name={icons.plus}/>"Add an item"
        </button>
      </div>
    </form>
    <QuotePanel quote={@quote}/>
  </div>
}

view ItemFields(number: Int, edit line: ItemLine, on.remove) {
  <div class="item-line" role="group" aria-label="Item {number}">
    <label>
      "Item {number}" <input autocomplete="off" autofocus={number > 1} value={edit @line.name}/>
    </label>
    <KindField kind={edit @line.kind}/>
    <ValueField dollars={edit @line.value}/>
    <button
      type="button"
      class="ghost icon"
      aria-label="Remove item {number}"
      on.click={on.remove()}
    >
      <Icon name={icons.x}/>
    </button>
  </div>
}

view QuotePanel(quote: Proposal<History>) {
  live issuing = issuer()

  fn issue(history: History) {
    (term, cover) = (history.terms.opening, history.opening())
    if @issuing.attempt(() => desk.open_policy(term, cover)) is some(receipt) {
      router.replace("/policies/{receipt.policy}")
    }
  }

  <section class="panel" id="quote" tabindex="-1">
    <h2>"The quote"</h2>
    match quote {
      :unfinished(gap) => {
        <p class="empty" role="status">{gap}</p>
        <button class="primary issue" disabled>"Issue the policy"</button>
      }
      :ready(history) => {
        <p class="muted">{words.dates(history.terms.opening.first, history.terms.opening.last)}</p>
        // The form beside this has each item's kind.
        <Schedule cover={history.opening()} wording={:brief}/>
        <dl class="settlement">
          <div class="total"><dt>"Premium"</dt><dd>{words.money(history.premium())}</dd></div>
        </dl>
        <button class="primary issue" on.click={issue(history)}>"Issue the policy"</button>
      }
    }
    <IssueProblem problem={@issuing.problem}/>
  </section>
}
