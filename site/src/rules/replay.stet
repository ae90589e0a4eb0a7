// Makes a history's changes again from the start, and raises each one that no longer makes sense.
// The top of trail.stet says how a Step and a Decision relate to its own types.
import ./cover { Cover, Edit, Objection }
import ./history { Change, History, extends }
import ./trail { Line, to_replay }

// An administrator's decision about a change that was raised. The changes in `instead` take its
// place on the same day, and with none it's simply dropped.
pub data Decision { change: Change, objection: Objection, instead: List<Change> }

// What's been chosen so far. Two raised changes can be alike, so each answer is kept under the id
// of the change that it's about.
pub type Answers = Map<Int, Decision>

pub type Verdict = fits | raised(Objection) | decided(Decision)

// One change's turn in a replay. `cover` is what it met.
pub data Step { id: Int, change: Change, cover: Cover, verdict: Verdict }

// Until every raised change has been decided, `history` goes without those changes.
pub data Replay { history: History, steps: List<Step> }

pub fn Step.kept(self) -> List<Change> {
  match @verdict {
    :fits => [@change]
    :raised(_) => []
    :decided(decision) => decision.instead
  }
}

pub fn Step.decision(self) -> Decision? {
  if @verdict is :decided(decision) { decision } else { none }
}

pub fn Step.objection(self) -> Objection? {
  match @verdict {
    :fits => none
    :raised(objection) => objection
    :decided(decision) => decision.objection
  }
}

pub fn Replay.objection_to(self, change: Change?) -> Objection? {
  step = try @steps.first_where(it => change == it.change and it.verdict is not :fits)
  step.objection()
}

pub fn Replay.is_settled(self) -> Bool { @steps.all(step => step.verdict is not :raised(_)) }

// The lines take the place of the changes in `before`. They have to be in its years, and in date
// order.
pub fn replay(before: History, lines: [Line], answers: Answers) -> Replay {
  // Every change has its turn, and the new history is just what those turns kept.
  spec changes = to_replay(lines)
  claim result.steps.map(step => step.id) == lines.filter(it => it.role.is_in).map(it => it.mark.id)
  claim result.steps.map(step => step.change) == changes
  claim result.history.changes == result.steps.flat_map(step => step.kept())
  claim result.history.terms == before.terms and result.history.opening() == before.opening()

  // Each change meets the cover that the turns before it left, at its own year's rates.
  claim every i, step in result.steps {
    has_met(step, result.history, result.steps[..i].flat_map(it => it.kept()).size)
  }

  claim every step in result.steps { is_fair(step, answers) }

  // A change is left out only if it was raised.
  claim every change in changes {
    result.history.changes.has(change)
      or any step in result.steps { step.change == change and step.verdict is not :fits }
  }

  var history = History(before.terms, before.opening()), steps = List<Step>()
  turns = lines.filter(line => line.role.is_in)
  for turn, line in turns {
    invariant steps.size == turn and every i, step in steps {
      step.id == turns[i].mark.id and step.change == turns[i].mark.change
    }

    invariant history.changes == steps.flat_map(step => step.kept())
    invariant every step in steps {
      step.verdict is not :fits or history.changes.has(step.change)
    }

    invariant every i, step in steps {
      has_met(step, history, steps[..i].flat_map(it => it.kept()).size)
    }

    (id, change) = (line.mark.id, line.mark.change)
    cover = history.met_on(change.effective)
    verdict = take_turn(edit history, id, change, answers)
    spec earlier = steps
    steps.push(Step { id, change, cover, verdict })
    prove every i in 0..=turn { steps[..i] == earlier[..i] }
  }

  Replay { history, steps }
}

// Whether the step met the cover that the history's first `kept` changes leave on its day.
pub spec fn has_met(step: Step, history: History, kept: Int) -> Bool {
  0 <= kept <= history.changes.size
    and identical(step.cover, history.cover_after(kept, step.change.effective))
}

// A change goes through if it makes sense. Otherwise it's raised, until it has an answer of its own
// that settles it, and then it gets just that answer.
pub spec fn is_fair(step: Step, answers: Answers) -> Bool {
  objection = step.cover.objection_to(step.change.what)
  answer = answers.get(step.id)
  match step.verdict {
    :fits => objection is none
    :raised(reason) => objection == reason
      and not (answer is some(decision) and decision.settles(step.change, step.cover))
    :decided(decision) => answer == decision and decision.settles(step.change, step.cover)
  }
}

fn take_turn(edit history: History, id: Int, change: Change, answers: Answers) -> Verdict {
  spec step = Step { id, change, cover: (old history).met_on(change.effective), verdict: result }
  claim is_fair(step, answers) and extends(history, old history, step.kept())

  met = history.met_on(change.effective)
  objection = met.objection_to(change.what) else {
    if not history.push(change) { panic("the changes were lined up out of order") }
    return :fits
  }

  decision = answers.get(id) else return :raised(objection)
  if not decision.settles(change, met) { return :raised(objection) }
  for replacement in decision.instead {
    if not history.push(replacement) { panic("the changes were lined up out of order") }
  }

  :decided(decision)
}

// Whether this is about that very change and the objection that it meets, and makes sense itself.
// It may not, once an earlier decision has been altered.
pub fn Decision.settles(self, change: Change, met: Cover) -> Bool {
  spec is_about_it = @change == change and met.objection_to(change.what) == @objection
  claim if result {
    is_about_it and every it in @instead { it.effective == change.effective }
  }

  claim if @instead.is_empty() { result == is_about_it }

  if @change != change or met.objection_to(change.what) != @objection { return false }
  var cover = copy met
  for replacement in @instead {
    if replacement.effective != change.effective { return false }
    if cover.objection_to(replacement.what) is not none { return false }
    cover = cover.after(replacement.what)
  }

  true
}
