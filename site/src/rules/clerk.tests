// Short ways for a test to enter and withdraw changes, and to answer what's raised.
import ./choices { choices_for }
import ./cover { Edit, Name }
import ./name_fix { NameFix }
import ./policy { Policy }
import ./replay { Answers, replay }
import ./request { Request }
import ./samples { change, dollar_a_day, on, year_2026 }
import ./term { Day }

// These are positions among a question's choices.
pub const drop = 0
pub const keep = 1
pub const revalue_other = 2

// Gives each question that the request raises the next of the answers.
fn issue(edit policy: Policy, request: Request, answers: [Int]) {
  history = copy policy.latest().history
  lines = request.line_up(history, policy.trail())
  var decisions: Answers = Map()
  for answer in answers {
    step = replay(history, lines, decisions).steps.first_where(it => it.verdict is :raised(_))
      else panic("nothing was raised")
    decisions[step.id] =
      choices_for(step, policy.retraced().kinds, policy.documents.size + 1)[answer]
  }

  policy.amend(request, decisions, on(12, 31))
}

pub fn enter(
  edit policy: Policy,
  day: Day,
  what: Edit,
  answers: [Int] = [],
  in_place_of: Size? = none,
) {
  entered = change(day, what, document: policy.documents.size + 1)
  issue(edit policy, Request { entered, withdrawn: in_place_of }, answers)
}

pub fn withdraw(edit policy: Policy, position: Size, answers: [Int] = []) {
  issue(edit policy, Request { withdrawn: position }, answers)
}

// Drops whatever is raised. Returns false if the entered change doesn't fit.
pub fn try_dropping(edit policy: Policy, request: Request) -> Bool {
  history = copy policy.latest().history
  lines = request.line_up(history, policy.trail())
  var decisions: Answers = Map()
  while replay(history, lines, decisions).steps.first_where(it => it.verdict is :raised(_))
      is some(step) {
    decisions[step.id] = choices_for(step, Map(), 0)[drop]
  }

  policy.amend(request, decisions, on(12, 31)) catch _ { return false }
  true
}

pub fn with_changes_in_may(whats: [Edit]) -> Policy {
  var policy = Policy(year_2026, dollar_a_day(), on(1, 1))
  for what in whats { enter(edit policy, on(5, 1), what) }

  policy
}

pub fn edits(policy: Policy) -> List<Edit> { policy.latest().history.changes.map(it => it.what) }

pub fn fix(edit policy: Policy, wrong: Name, right: Name) {
  policy.fix_name(NameFix { wrong, right }, on(12, 31))
}
