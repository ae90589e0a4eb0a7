// Reads a document's reasons against the history that it superseded. A document records changes and
// decisions but not where they stood, and one from a backup may have been edited.
// The top of trail.stet says how an Outcome relates to its own types.
import ./document { Document }
import ./history { Change, History }
import ./replay { Decision, Step }
import ./request { Request }
import ./trail { Line, Trail, in_role, is_lined_up, to_replay, were_in }

part proofs/account

// A change that a document's request lined up, and what was decided about it, if it was raised.
pub data Outcome { line: Line, decision: Decision? }

// What this leaves in the document's history.
pub fn Outcome.kept(self) -> List<Change> {
  if not @line.role.is_in { return [] }
  if @decision is some(decision) { decision.instead } else { [@line.mark.change] }
}

pub spec fn all_kept(outcomes: [Outcome]) -> [Change] { outcomes.flat_map(it => it.kept()) }

pub spec fn all_decided(outcomes: [Outcome]) -> [Decision] {
  outcomes.filter_map(it => it.decision)
}

// Whether the document's history is just what its reasons make of the one before.
pub spec fn is_account(outcomes: [Outcome], document: Document, before: History) -> Bool {
  lines = outcomes.map(it => it.line)
  were_in(lines).map(line => line.mark.change) == before.changes
    and document.history.terms == before.terms
    and document.history.opening() == before.opening()
    and in_role(lines, :entered) == listed(document.entered)
    and in_role(lines, :withdrawn) == listed(document.withdrawn)
    and in_role(lines, :brought_back) == document.brought_back
    and in_role(lines, :taken_out) == document.taken_out
    and all_decided(outcomes) == document.decisions
    and all_kept(outcomes) == document.history.changes
    and every i, outcome in outcomes {
      outcome.decision is not some(decision)
        or is_called_for(decision, outcome.line, document.history, all_kept(outcomes[..i]).size)
    }
}

pub spec fn listed(change: Change?) -> [Change] {
  if change is some(it) { [it] } else { [] }
}

// Each change is in the new history as many times as it was in the old one, apart from what the
// reasons say came and went. Counting tells apart even two changes that are alike.
pub spec fn reasons_balance(document: Document, before: History) -> Bool {
  every change: Change { count_balances(change, document, before) }
}

spec fn count_balances(change: Change, document: Document, before: History) -> Bool {
  came = listed(document.entered).count_of(change)
    + document.brought_back.count_of(change)
    + document.decisions.sum(decision => decision.instead.count_of(change))
  went = listed(document.withdrawn).count_of(change)
    + document.taken_out.count_of(change)
    + document.decisions.count(decision => decision.change == change)
  document.history.changes.count_of(change) == before.changes.count_of(change) + came - went
}

// Whether the document is what came of this request, and of a replay that had these steps.
pub spec fn was_issued_for(
  document: Document,
  request: Request,
  before: History,
  trail: Trail,
  steps: [Step],
) -> Bool {
  if not (trail.is_for(before) and request.is_valid_for(before)) { return false }
  lines = request.line_up(before, trail)
  document.history.terms == before.terms
    and document.history.opening() == before.opening()
    and document.entered == request.entered
    and document.withdrawn == request.withdrawn_from(before)
    and document.withdrawn_at == request.withdrawn
    and document.brought_back == in_role(lines, :brought_back)
    and document.taken_out == in_role(lines, :taken_out)
    and are_the_turns_of(steps, lines, document)
}

// What's known of a replay's steps, once a document has been issued from them.
pub spec fn are_the_turns_of(steps: [Step], lines: [Line], document: Document) -> Bool {
  turns = lines.filter(line => line.role.is_in)
  steps.size == turns.size
    and document.history.changes == steps.flat_map(step => step.kept())
    and document.decisions == steps.filter_map(step => step.decision())
    and (every decision in document.decisions { not is_by_old_rule(decision) })
    and every i, step in steps {
      kept = steps[..i].flat_map(it => it.kept()).size
      step.change == turns[i].mark.change
        and kept <= document.history.changes.size
        and match step.verdict {
          :fits => document.history.cover_after(kept, step.change.effective)
              .objection_to(step.change.what)
            is none
          :decided(decision) => is_called_for(decision, turns[i], document.history, kept)
          :raised(_) => false
        }
    }
}

// Whether there's an account, of these very lines, which gives each the decision that its step had.
pub spec fn tells_of(found: List<Outcome>?, lines: [Line], steps: [Step]) -> Bool {
  found is some(outcomes)
    and outcomes.map(it => it.line) == lines
    and have_same_decisions(outcomes, steps)
}

pub spec fn have_same_decisions(outcomes: [Outcome], steps: [Step]) -> Bool {
  outcomes.filter(it => it.line.role.is_in).map(it => it.decision)
    == steps.map(step => step.decision())
}

// What became of each change, or none if the document's reasons don't account for its history.
pub fn account_for(document: Document, before: History, trail: Trail) -> List<Outcome>? {
  proved require trail.is_for(before)
  claim if result is some(outcomes) {
    is_account(outcomes, document, before)
      and is_lined_up(outcomes.map(it => it.line), trail, before.terms)
  }

  // A document that came of a replay always has an account, and it's of that very replay.
  spec asked = Request { entered: document.entered, withdrawn: document.withdrawn_at }
  claim every steps: List<Step> {
    if was_issued_for(document, asked, before, trail, steps) {
      tells_of(result, asked.line_up(before, trail), steps)
    }
  }

  entered = document.entered
  if document.withdrawn is none or document.withdrawn_at is not none {
    return account_by(
      Request { entered, withdrawn: document.withdrawn_at },
      document,
      before,
      trail,
    )
  }

  // An older document doesn't say where the withdrawn change stood, and one that the page's first
  // version issued undid nothing.
  undoes = not (document.brought_back.is_empty() and document.taken_out.is_empty())
  for position, change in before.changes {
    if document.withdrawn != change { continue }
    request = Request { entered, withdrawn: position }
    if account_by(request, document, before, trail, undoes: undoes) is some(found) { return found }
  }

  none
}

fn account_by(
  request: Request,
  document: Document,
  before: History,
  trail: Trail,
  undoes: Bool = true,
) -> List<Outcome>? {
  proved require trail.is_for(before)
  proved require request.entered == document.entered
  claim if result is some(outcomes) {
    is_account(outcomes, document, before)
      and is_lined_up(outcomes.map(it => it.line), trail, before.terms)
  }

  claim every steps: List<Step> {
    if undoes and was_issued_for(document, request, before, trail, steps) {
      tells_of(result, request.line_up(before, trail), steps)
    }
  }

  if not request.is_valid_for(before) { return none }
  lines = request.line_up(before, trail, undoes: undoes)
  outcomes = match_decisions(lines, document)
  proof every_replay_is_matched(outcomes, lines, document)
  prove every steps: List<Step> {
    if undoes and was_issued_for(document, request, before, trail, steps) {
      is_matched_to(steps, outcomes, document)
    }
  }

  is_whole = document.history.terms == before.terms
    and document.history.opening() == before.opening()
    and document.withdrawn == request.withdrawn_from(before)
    and document.brought_back == in_role(lines, :brought_back)
    and document.taken_out == in_role(lines, :taken_out)
    and document.decisions == outcomes.filter_map(it => it.decision)
    and document.history.changes == outcomes.flat_map(it => it.kept())

  if is_whole { outcomes } else { none }
}

// Hands out the document's decisions in order, each to the first line that calls for it.
fn match_decisions(lines: [Line], document: Document) -> List<Outcome> {
  claim result.map(it => it.line) == lines and are_matched(result, document)

  var outcomes = List<Outcome>(), kept = 0, decided = 0
  for line in lines {
    invariant kept == all_kept(outcomes).size and decided == all_decided(outcomes).size

    outcome = Outcome { line, decision: decision_about(line, document, kept, decided) }
    kept += outcome.kept().size
    if outcome.decision is not none { decided += 1 }
    outcomes.push(outcome)
  }

  outcomes
}

spec fn are_matched(outcomes: [Outcome], document: Document) -> Bool {
  every i, outcome in outcomes {
    (kept, decided) = (all_kept(outcomes[..i]).size, all_decided(outcomes[..i]).size)
    kept <= Int.max_value()
      and decided <= Int.max_value()
      and decision_about(outcome.line, document, kept, decided) returns _
      and outcome.decision == decision_about(outcome.line, document, kept, decided)
  }
}

fn decision_about(line: Line, document: Document, kept: Int, decided: Int) -> Decision? {
  decision = try document.decisions.get(decided)
  if is_called_for(decision, line, document.history, kept) { decision } else { none }
}

// A decision is about a change that was replayed, and that met its very objection after the first
// `kept` changes. That tells apart two changes that are alike, if only one of them made sense.
pub fn is_called_for(decision: Decision, line: Line, history: History, kept: Int) -> Bool {
  change = decision.change
  if not (is_about(decision, line) and 0 <= kept <= history.changes.size) { return false }
  met = history.cover_after(kept, change.effective)
  if is_by_old_rule(decision) {
    met.is_canceled
  } else {
    met.objection_to(change.what) == decision.objection
  }
}

// Earlier versions of the page raised a move or a new name too, if the policy had been canceled.
fn is_by_old_rule(decision: Decision) -> Bool {
  decision.objection is :policy_canceled and decision.change.what.is_readdressing()
}

pub fn is_about(decision: Decision, line: Line) -> Bool {
  line.role is (:stays | :brought_back)
    and decision.change == line.mark.change
    and decision.instead.all(change => change.effective == decision.change.effective)
}
