// Where a request is tried out on a policy, settled and issued. Nothing is saved until it's issued.
import router
import time
import ../calendar
import ../desk
import ../forms/typed { Proposal }
import ../parts/draft_header { DraftHeader }
import ../parts/issuer { IssueProblem, issuer }
import ../parts/missing { Outdated }
import ../parts/settlement { NetSettlement, Settlement }
import ../parts/timeline { Legend, Timeline }
import ../parts/warning_list { WarningList }
import ../parts/year_picker { YearPicker }
import ../rules/billing { Bill, bills_for, reach_of, reaches_of }
import ../rules/document { Document }
import ../rules/history { Change, History }
import ../rules/policy { Policy }
import ../rules/reach { superseded_by }
import ../rules/replay { Answers, Decision, Replay, replay }
import ../rules/request { Request }
import ../rules/term { Day }
import ../rules/trail { Trail, to_replay }
import ../rules/warnings { warnings_for }
import ../words { Voice }
import ./steps { Steps }
import ./working { Working }

// The children say what's being asked for, and are usually a form. `clears_report` is whether that
// was filled in from the policy's waiting report.
pub view Workbench(
  title: Str,
  number: Int,
  policy: Policy,
  proposal: Proposal<Request>,
  clears_report: Bool = false,
  children: view(),
) {
  // A backup that's restored in another tab can give this number to some other policy.
  var begun_on = policy

  if policy.continues(@begun_on) {
    <Bench
      title={title}
      number={number}
      policy={policy}
      proposal={proposal}
      clears_report={clears_report}
    >
      children()
    </Bench>
  } else {
    <Outdated number={number}/>
  }
}

view Bench(
  title: Str,
  number: Int,
  policy: Policy,
  proposal: Proposal<Request>,
  clears_report: Bool,
  children: view(),
) {
  var answers: Answers = Map()

  live issuing = issuer()
  live history = policy.latest().history
  live retraced = policy.retraced()
  live trail = @retraced.trail
  live request: Request? = if proposal is :ready(ready) { ready } else { none }
  live lines = @request.map(it => it.line_up(@history, @trail))
  live replayed = @lines.map(it => replay(@history, it, @answers))
  live draft = draft_of(policy, @trail, @request, @answers)
  live bills = @draft.map(it => bills_for(@history, it.history)) else []
  live warnings = @request.map(it => warnings_for(policy, @retraced, it, @draft)) else []

  // Another tab has changed the policy, so these answers were about a history that's now gone.
  task forget_answers {
    restart on policy

    @answers = Map()
  }

  fn issue() {
    (some(ready), some(_)) = (@request, @draft) else return
    day = time.Date.from_day_number(day_of(ready, @history))
    if @issuing.attempt(() => desk.amend(number, policy, ready, @answers, clears_report))
        is not none {
      router.replace("/policies/{number}?day={day}")
    }
  }

  <DraftHeader title={title} number={number} history={@history}/>
  <div class="workbench">
    <section class="panel">
      <h2>"The change"</h2>
      children()
      if @request is some(asked) and asked.entered is none {
        <p class="muted">
          if @warnings.is_empty() {
            if @history.terms.is_renewed() { "The years are" } else { "The year is" }
            " replayed as if this had never happened. "
          }
          "The documents that mention it stay on file."
        </p>
      }
    </section>
    <section class="panel" id="replay" tabindex="-1">
      <h2>"The replay"</h2>
      if proposal is :unfinished(gap) { <p class="empty" role="status">{gap}</p> }
      <WarningList warnings={@warnings} voice={Voice.current(@history)}/>
      if @lines is some(lines) and @replayed is some(result) {
        <Steps
          document={policy.documents.size + 1}
          kinds={@retraced.kinds}
          voice={Voice.current(@history)}
          terms={@history.terms}
          lines={lines}
          steps={result.steps}
          answers={edit @answers}
        />
      }
    </section>
    <Difference
      policy={policy}
      draft={@draft}
      bills={@bills}
      hold_up={hold_up(@request, @replayed)}
      problem={@issuing.problem}
      on.issue={issue()}
    />
  </div>
  <CorrectedYear policy={policy} request={@request} replayed={@replayed}/>
  if @draft is some(document) {
    <Working before={@history} after={document.history} bills={@bills}/>
  }
}

// It follows the request to its year, until another is picked.
view CorrectedYear(policy: Policy, request: Request?, replayed: Replay?) {
  var picked: Day? = none

  live history = policy.latest().history
  live index = @history.terms.year_on(@picked else day_of(request, @history))
  live before = @history.year(@index)

  <section class="panel">
    <header>
      <h2>"The corrected year"</h2>
      if @history.terms.is_renewed() {
        <YearPicker
          terms={@history.terms}
          year={@index}
          on.pick={@picked = @history.terms.at(value).first}
        />
      }
      <Legend before="As it stands" after="With this change"/>
    </header>
    <Timeline
      before={@before}
      after={replayed?.history.year(@index) else @before}
      issued={policy.documents.map(document => document.issued_on) + [calendar.today]}
      voice={Voice.current(@history)}
      raised={raised_changes(replayed).filter(change => @before.term.has(change.effective))}
    />
  </section>
}

fn day_of(request: Request?, history: History) -> Day {
  (request?.entered else request?.withdrawn_from(history))?.effective else calendar.today
}

view Difference(
  policy: Policy,
  draft: Document?,
  bills: List<Bill>,
  hold_up: Text,
  problem: Text?,
  on.issue,
) {
  live reaches = reaches_of(policy.documents)

  <section class="panel bill">
    <h2>"The difference"</h2>
    match draft {
      none => <p class="muted" role="status">{hold_up}</p>
      some(document) if policy.terms().is_renewed() => <NetSettlement
        bills={bills}
        adjustment={document.adjustment}
      />
      some(document) => <Settlement premium={document.premium} adjustment={document.adjustment}/>
    }
    <button class="primary issue" disabled={draft is none} on.click={on.issue()}>
      "Issue document {policy.documents.size + 1}"
    </button>
    <IssueProblem problem={problem}/>
    // With several years, that depends on which of them the decisions alter.
    if draft is not none or not policy.terms().is_renewed() {
      history = policy.latest().history
      numbers = superseded_by(reach_of(history, draft?.history else history), @reaches)
      <small class="muted">
        "It supersedes {words.documents(numbers)}, which "
        if numbers.size == 1 { "is kept as it is." } else { "are kept as they are." }
      </small>
    }
  </section>
}

// The very document that would be issued, if one can be.
fn draft_of(policy: Policy, trail: Trail, request: Request?, answers: Answers) -> Document? {
  proved require trail.is_for(policy.latest().history)

  policy.latest().next(trail, try request, answers, calendar.today) catch _ { return none }
}

fn raised_changes(replayed: read Replay?) -> List<Change> {
  result = replayed else return []
  result.steps.filter(step => step.verdict is :raised(_)).map(step => step.change)
}

// Why there's no figure yet.
fn hold_up(request: Request?, replayed: read Replay?) -> Text {
  result = replayed else return "The charge or refund will show here, once the change is filled in."
  if result.objection_to(request?.entered) is not none {
    return "This change doesn't fit the policy on that day."
  }

  "{raised_changes(result).size.with_noun("later change needs", "later changes need")} a decision first."
}
