// Short ways for a test to enter and withdraw changes, and to answer what's raised.
import ./choices { choices_for }
import ./cover { Edit, Name }
import ./names/applying_a_fix { NameFix }
import ./policy { Policy }
import ./replay { Answers, Decision, Step, replay }
import ./request { Request }
import ./retrace { Retraced }
import ./samples { change, dollar_a_day, on, year_2026 }
import ./term { Day }

// These are positions among a question's choices.
pub const drop = 0
pub const keep = 1
pub const revalue_other = 2

pub fn steps_for(
  policy: Policy,
  retraced: Retraced,
  request: Request,
  answers: Answers,
) -> List<Step> {
  history = policy.latest().history
  replay(history, request.line_up(history, retraced.trail), answers).steps
}

pub fn offered(policy: Policy, retraced: Retraced, step: Step) -> List<Decision> {
  choices_for(step, retraced.kinds, policy.documents.size + 1)
}

// Answers the raised changes in order, until there are none or `choose` gives none. That's told how
// many have been answered, and the choices that the page would offer.
fn decide(policy: Policy, request: Request, choose: fn(Size, [Decision]) -> Decision?) -> Answers {
  retraced = policy.retraced()
  var answers: Answers = Map()
  loop {
    steps = steps_for(policy, retraced, request, answers)
    step = steps.first_where(it => it.verdict is :raised(_)) else return answers
    if answers.has(step.id) { panic("a choice that was offered didn't settle its change") }
    answers[step.id] = choose(answers.size, offered(policy, retraced, step)) else return answers
  }
}

// Each of the picks has to be asked for, and has to be on offer.
fn amend(edit policy: Policy, request: Request, picks: [Int]) {
  answers = decide(policy, request, (done, choices) => choices[try picks.get(done)])
  if answers.size < picks.size { panic("nothing was raised") }
  policy.amend(request, answers, on(12, 31))
}

// Settles whatever is raised, going round the picks and the choices as often as it takes. Returns
// false if the entered change doesn't fit.
pub fn try_to_amend(edit policy: Policy, request: Request, picks: [Int]) -> Bool {
  answers =
    decide(policy, request, (done, choices) => { choices[picks[done % picks.size] % choices.size] })

  policy.amend(request, answers, on(12, 31)) catch refusal {
    expect refusal is :senseless
    return false
  }

  true
}

pub fn enter(
  edit policy: Policy,
  day: Day,
  what: Edit,
  answers: [Int] = [],
  in_place_of: Size? = none,
) {
  entered = change(day, what, document: policy.documents.size + 1)
  amend(edit policy, Request { entered, withdrawn: in_place_of }, answers)
}

pub fn withdraw(edit policy: Policy, position: Size, answers: [Int] = []) {
  amend(edit policy, Request { withdrawn: position }, answers)
}

pub fn with_changes_in_may(whats: [Edit]) -> Policy {
  var policy = Policy(year_2026, dollar_a_day(), on(1, 1))
  for what in whats { enter(edit policy, on(5, 1), what) }

  policy
}

pub fn edits(policy: Policy) -> List<Edit> { policy.latest().history.changes.map(it => it.what) }

pub fn fix(edit policy: Policy, wrong: Name, right: Name) {
  policy.fix_name(NameFix { wrong, right }, on(12, 31))
}
