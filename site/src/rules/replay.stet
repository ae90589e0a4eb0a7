// Makes a history's changes again from the start, and raises each one that no longer makes sense.
import ./cover { Cover, Edit, Objection }
import ./history { Change, History, extends }

// An administrator's decision about a change that was raised. The changes in `instead` take its
// place on the same day, and with none it's simply dropped.
pub data Decision { change: Change, objection: Objection, instead: List<Change> }

pub type Verdict = fits | raised(Objection) | decided(Decision)

// One change's turn in a replay. `cover` is what it met.
pub data Step { change: Change, cover: Cover, verdict: Verdict }

// Until every raised change has been decided, `history` goes without those changes.
pub data Replay { history: History, steps: List<Step> }

pub fn Step.kept(self) -> List<Change> {
  match @verdict {
    :fits => [@change]
    :raised(_) => []
    :decided(decision) => decision.instead
  }
}

pub fn Step.decision(self) -> Decision? {
  if @verdict is :decided(decision) { decision } else { none }
}

pub fn Step.objection(self) -> Objection? {
  match @verdict {
    :fits => none
    :raised(objection) => objection
    :decided(decision) => decision.objection
  }
}

pub fn Replay.objection_to(self, change: Change?) -> Objection? {
  step = try @steps.first_where(it => change == it.change and it.verdict is not :fits)
  step.objection()
}

pub fn Replay.is_settled(self) -> Bool { @steps.all(step => step.verdict is not :raised(_)) }

// `changes` take the place of those in `before`. They have to be in its term, and in date order.
pub fn replay(before: History, changes: [Change], decisions: [Decision]) -> Replay {
  // Every change has its turn, and the new history is just what those turns kept.
  claim result.steps.map(step => step.change) == changes
  claim result.history.changes == result.steps.flat_map(step => step.kept())
  claim result.history.term == before.term and result.history.opening() == before.opening()

  // Each change meets the cover that the turns before it left.
  claim every i, step in result.steps {
    result.history.covers.get(result.steps[..i].flat_map(it => it.kept()).size) == step.cover
  }

  claim every step in result.steps { is_fair(step, decisions) }

  // A change is left out only if it was raised.
  claim every change in changes {
    result.history.changes.has(change)
      or any step in result.steps { step.change == change and step.verdict is not :fits }
  }

  var history = History(before.term, before.opening()), steps = List<Step>()
  for turn, change in changes {
    invariant steps.map(step => step.change) == changes[..turn]
    invariant history.changes == steps.flat_map(step => step.kept())
    invariant every step in steps {
      step.verdict is not :fits or history.changes.has(step.change)
    }

    invariant history.term == before.term and history.opening() == before.opening()
    invariant every i, step in steps {
      history.covers.get(steps[..i].flat_map(it => it.kept()).size) == step.cover
    }

    cover = copy history.closing()
    verdict = take_turn(edit history, change, decisions)
    spec earlier = steps
    steps.push(Step { change, cover, verdict })
    prove every i in 0..=turn { steps[..i] == earlier[..i] }
  }

  Replay { history, steps }
}

// A change goes through if it makes sense. Otherwise it's raised, until there's a decision about
// that very change and that very objection.
pub spec fn is_fair(step: Step, decisions: [Decision]) -> Bool {
  objection = step.cover.objection_to(step.change.what)
  match step.verdict {
    :fits => objection is none
    :raised(reason) => objection == reason
    :decided(decision) =>
      decisions.has(decision) and decision.change == step.change and objection == decision.objection
  }
}

fn take_turn(edit history: History, change: Change, decisions: [Decision]) -> Verdict {
  spec step = Step { change, cover: (old history).closing(), verdict: result }
  claim is_fair(step, decisions) and extends(history, old history, step.kept())

  objection = history.closing().objection_to(change.what) else {
    if not history.push(change) { panic("the changes were lined up out of order") }
    return :fits
  }

  decision = decisions.last_where(it => it.change == change and it.objection == objection)
    else return :raised(objection)
  history = carry_out(decision, history) else return :raised(objection)
  :decided(decision)
}

// This is none if the decision doesn't make sense either, as when an earlier one has been altered.
fn carry_out(decision: Decision, before: History) -> History? {
  claim if result is some(after) { extends(after, before, decision.instead) }

  var history = copy before
  for change in decision.instead {
    if change.effective != decision.change.effective or not history.push(change) { return none }
  }

  history
}
