part of account

pub proof fn an_account_balances(outcomes: [Outcome], document: Document, before: History) {
  require is_account(outcomes, document, before)
  claim reasons_balance(document, before)

  prove every change: Change { count_balances(change, document, before) } by {
    kept_is_replayed_as_decided(outcomes, change)
    replayed_is_what_came_and_went(outcomes.map(it => it.line), change)
  }
}

proof fn kept_is_replayed_as_decided(outcomes: [Outcome], change: Change) {
  require every it in outcomes {
    it.decision is not some(decision)
      or (it.line.role.is_in and decision.change == it.line.mark.change)
  }

  claim all_kept(outcomes).count_of(change)
    == to_replay(outcomes.map(it => it.line)).count_of(change)
      + all_decided(outcomes).sum(decision => decision.instead.count_of(change))
      - all_decided(outcomes).count(decision => decision.change == change)

  if outcomes.last() is some(last) {
    earlier = outcomes[..outcomes.size - 1]
    kept_is_replayed_as_decided(earlier, change)
    prove outcomes == earlier + [last]
    prove all_kept(outcomes) == all_kept(earlier) + last.kept()
    prove all_decided(outcomes)
      == all_decided(earlier) + if last.decision is some(it) { [it] } else { [] }
    prove to_replay(outcomes.map(it => it.line))
      == to_replay(earlier.map(it => it.line))
        + if last.line.role.is_in { [last.line.mark.change] } else { [] }
  }
}

proof fn replayed_is_what_came_and_went(lines: [Line], change: Change) {
  claim to_replay(lines).count_of(change)
    == were_in(lines).map(line => line.mark.change).count_of(change)
      + in_role(lines, :entered).count_of(change)
      + in_role(lines, :brought_back).count_of(change)
      - in_role(lines, :withdrawn).count_of(change)
      - in_role(lines, :taken_out).count_of(change)

  if lines.size > 0 {
    replayed_is_what_came_and_went(lines[..lines.size - 1], change)
  }
}

proof fn every_replay_is_matched(outcomes: [Outcome], lines: [Line], document: Document) {
  require outcomes.map(it => it.line) == lines and are_matched(outcomes, document)
  claim every steps: List<Step> {
    if are_the_turns_of(steps, lines, document) { is_matched_to(steps, outcomes, document) }
  } by {
    a_replay_is_matched(outcomes, lines, steps, document)
  }
}

spec fn is_matched_to(steps: [Step], outcomes: [Outcome], document: Document) -> Bool {
  all_kept(outcomes) == document.history.changes
    and all_decided(outcomes) == document.decisions
    and have_same_decisions(outcomes, steps)
}

proof fn a_replay_is_matched(
  outcomes: [Outcome],
  lines: [Line],
  steps: [Step],
  document: Document,
) {
  require outcomes.map(it => it.line) == lines and are_matched(outcomes, document)
  require are_the_turns_of(steps, lines, document)
  claim is_matched_to(steps, outcomes, document)

  decisions_are_matched_as_made(outcomes, steps, document, outcomes.size)
  prove outcomes.filter(it => it.line.role.is_in).size == steps.size
}

proof fn decisions_are_matched_as_made(
  outcomes: [Outcome],
  steps: [Step],
  document: Document,
  count: Size,
) {
  require count <= outcomes.size and are_matched(outcomes, document)
  require are_the_turns_of(steps, outcomes.map(it => it.line), document)

  spec done = outcomes[..count]
  spec turn = done.filter(it => it.line.role.is_in).size
  claim turn <= steps.size
    and all_kept(done) == steps[..turn].flat_map(step => step.kept())
    and all_decided(done) == steps[..turn].filter_map(step => step.decision())
    and done.filter(it => it.line.role.is_in).map(it => it.decision)
      == steps[..turn].map(step => step.decision())

  if count == 0 { return }
  decisions_are_matched_as_made(outcomes, steps, document, count - 1)
  (earlier, outcome) = (outcomes[..count - 1], outcomes[count - 1])
  if not outcome.line.role.is_in { return }

  prove turn == earlier.filter(it => it.line.role.is_in).size + 1
  spec lines = outcomes.map(it => it.line)
  prove lines == earlier.map(it => it.line) + [outcome.line] + lines[count..]
  prove earlier.map(it => it.line).filter(line => line.role.is_in).size == turn - 1
  decisions_around(steps, turn - 1)
}

proof fn decisions_around(steps: [Step], at: Size) {
  require at < steps.size
  claim steps.filter_map(it => it.decision())
    == steps[..at].filter_map(it => it.decision())
      + [steps[at]].filter_map(it => it.decision())
      + steps[at + 1..].filter_map(it => it.decision())
}
