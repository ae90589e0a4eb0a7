// One policy: what it covered on each day, its changes and its documents.
import time
import ../app { Layout }
import ../desk
import ../parts/missing { Missing }
import ../parts/standing { StandingBadge, standing_of }
import ../rules/policy { Policy }
import ../rules/term { Day }
import ../words
import ./change_list { ChangeList }
import ./day_panel { DayPanel }

view PolicyScreen(number: Int, day: time.Date?) at "/policies/{number}" in Layout {
  if desk.register.policy(number) is some(policy) {
    <Overview number={number} policy={policy} first_shown={day?.day_number() else desk.today}/>
  } else {
    <Missing what="policy"/>
  }
}

view Overview(number: Int, policy: Policy, first_shown: Day) {
  var day = policy.term().nearest(first_shown)
  var against: Int? = none

  live history = policy.latest().history
  live holder = @history.cover_on(desk.today).holder
  live then = @against.map(it => some(it)) else policy.known_on(@day)

  <title>"{@holder} · Hindsight"</title>
  <header>
    <hgroup>
      <h1>{@holder}</h1>
      <p>
        "No. {number} · {words.dates(@history.term.first, @history.term.last)} "
        <StandingBadge standing={standing_of(@history, desk.today)}/>
      </p>
    </hgroup>
  </header>
  <div class="columns">
    <DayPanel
      policy={policy}
      day={@day}
      then={@then}
      against={edit @against}
      on.pick={@day = value}
    />
    <ChangeList policy={policy} on.pick={@day = value}/>
  </div>
}
