// One policy: what it covered on each day, its changes and its documents.
import icons { Icon }
import time
import ../app { Layout }
import ../calendar
import ../desk
import ../parts/missing { Missing }
import ../parts/standing { StandingBadge, standing_of }
import ../parts/timeline { DayCursor, Legend, Timeline }
import ../rules/policy { Policy }
import ../rules/term { Day }
import ../words { Voice }
import ./change_list { ChangeList }
import ./day_panel { DayPanel }
import ./ledger { Ledger }
import ./name_fixer { NameFixer }
import ./totals { Totals, TotalsByYear }

view PolicyScreen(number: Int, day: time.Date?) at "/policies/{number}" in Layout {
  if desk.register.policy(number) is some(policy) {
    // A backup that's restored in another tab can give this number to a policy with other years.
    <Overview
      key={(policy.terms().opening, policy.terms().latest())}
      number={number}
      policy={policy}
      first_shown={day?.day_number() else calendar.today}
    />
  } else {
    <Missing what="policy"/>
  }
}

view Overview(number: Int, policy: Policy, first_shown: Day) {
  var day = policy.terms().nearest(first_shown)
  var against: Int? = none

  live history = policy.latest().history
  live holder = @history.cover_on(calendar.today).holder
  live then = if @against is none { policy.known_on(@day) } else { @against }
  live index = @history.terms.year_on(@day)
  live year = @history.year(@index)
  live earlier = policy.year_as_known(@then else 0, @index)
  live issued = policy.documents.map(document => document.issued_on)

  // The chosen document may have gone, if another tab has restored a backup.
  task forget_a_missing_document {
    restart on policy.documents.size

    if policy.document(@against else 0) is none { @against = none }
  }

  <title>"{@holder} · Hindsight"</title>
  <header>
    <hgroup>
      <h1>{@holder}</h1>
      <p>
        "No. {number} · {words.terms(@history.terms)} "
        <StandingBadge standing={standing_of(@history, calendar.today)}/>
      </p>
    </hgroup>
    if not @history.terms.is_renewed() { <Totals policy={policy}/> }
    <div class="row">
      <a class="button" href="/policies/{number}/renew">
        <Icon name={icons.calendar_plus}/>"Renew"
      </a>
      <a class="button primary" href="/policies/{number}/enter">
        <Icon name={icons.pen_line}/>
        "Enter a change"
      </a>
    </div>
  </header>
  if @history.terms.is_renewed() {
    <TotalsByYear
      policy={policy}
      year={@index}
      on.pick={@day = @history.terms.at(value).nearest(calendar.today)}
    />
  }
  <section class="panel">
    <header>
      <hgroup>
        <h2>"The year"</h2>
        <p>"Drag across it to see what was known on any day, against what's known now."</p>
      </hgroup>
      <Legend before="As known then" after="As known now"/>
    </header>
    <Timeline
      before={@earlier else @year}
      after={@year}
      issued={@issued}
      voice={Voice.current(@history)}
    >
      <DayCursor key={@index} term={@year.term} day={edit @day}/>
    </Timeline>
    <NameFixer key={@index} number={number} policy={policy} names={@year.item_names()}/>
  </section>
  <div class="columns">
    <DayPanel
      policy={policy}
      day={@day}
      year={@year}
      then={@then}
      earlier={@earlier}
      against={edit @against}
      on.pick={@day = value}
    />
    <ChangeList number={number} policy={policy} year={@index} on.pick={@day = value}/>
  </div>
  <Ledger number={number} policy={policy}/>
}
