// The screen on which a policy is renewed.
import router
import time
import ../app { Layout }
import ../calendar
import ../desk
import ../parts/draft_header { DraftHeader }
import ../parts/issuer { IssueProblem, issuer }
import ../parts/missing { Missing, Outdated }
import ../parts/schedule { Schedule }
import ../parts/settlement { Settlement }
import ../rules/document { Document }
import ../rules/policy { Policy }
import ../rules/rates { Rates }
import ../rules/renewing { obstacle_to_renewing }
import ../words { Voice }

view RenewalScreen(number: Int) at "/policies/{number}/renew" in Layout {
  if desk.register.policy(number) is some(policy) {
    <Renew number={number} policy={policy}/>
  } else {
    <Missing what="policy"/>
  }
}

view Renew(number: Int, policy: Policy) {
  var begun_on = policy

  live history = policy.latest().history
  live draft = draft_of(policy, desk.register.rates)

  // An expired policy can be renewed again at once, so a press that was meant for one year mustn't
  // charge for the next.
  if not policy.continues(@begun_on) or policy.terms() != @begun_on.terms() {
    <Outdated number={number}/>
    return
  }

  <DraftHeader title="Renew a policy" number={number} history={@history}/>
  if obstacle_to_renewing(@history, calendar.today) is some(obstacle) {
    <p class="alert warning" role="status">
      {words.why_not_renewed(obstacle, @history.terms.latest())}
    </p>
  } else if @draft is some(document) {
    <Offer number={number} policy={policy} document={document}/>
  }
}

// The very document that would be issued, if one can be.
fn draft_of(policy: Policy, rates: Rates) -> Document? {
  policy.latest().renewal(rates, calendar.today) catch _ { return none }
}

view Offer(number: Int, policy: Policy, document: Document) {
  live issuing = issuer(
    if_outdated: "The policy or the rates have just been changed in another tab. Check them again."
  )

  live index = document.history.terms.renewals.size
  live year = document.history.year(@index)

  fn issue() {
    (first, rates) = (time.Date.from_day_number(@year.term.first), @year.opening().rates)
    if @issuing.attempt(() => desk.renew(number, policy, rates)) is not none {
      router.replace("/policies/{number}?day={first}")
    }
  }

  <div class="columns">
    <section class="panel wide offer">
      <hgroup>
        <h2>{words.dated_year(@index, @year.term)}</h2>
        <p>
          "For {@year.opening().holder}, with the cover of {words.date(policy.terms().latest().last)}."
        </p>
      </hgroup>
      <Schedule cover={@year.opening()} wording={document.wording}/>
      <p class="renewal muted">"{words.renewal_at(@year.opening().rates, Voice.of(document))}."</p>
    </section>
    <section class="panel bill">
      <h2>"The premium"</h2>
      <dl class="lines yearly-rates">
        <div>
          <dt>"Old yearly rate"</dt>
          <dd>{words.money(policy.latest().history.closing().yearly_rate())}</dd>
        </div>
        <div><dt>"New yearly rate"</dt><dd>{words.money(@year.opening().yearly_rate())}</dd></div>
      </dl>
      <Settlement premium={@year.premium()} adjustment={document.adjustment}/>
      <button class="primary issue" on.click={issue()}>
        "Issue document {policy.documents.size + 1}"
      </button>
      <IssueProblem problem={@issuing.problem}/>
      <small class="muted">
        "It supersedes nothing, and can't be withdrawn. To refund it, cancel from its first day."
      </small>
    </section>
  </div>
}
