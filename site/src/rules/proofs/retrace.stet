part of retrace

proof fn decided_outcomes(outcomes: [Outcome]) {
  claim outcomes.filter(it => it.decision is not none).map(it => it.decision)
    == all_decided(outcomes).map(it => some(it))

  if outcomes.size > 0 { decided_outcomes(outcomes[..outcomes.size - 1]) }
}

proof fn the_entered_outcome(outcomes: [Outcome]) {
  claim outcomes.first_where(it => it.line.role is :entered)?.line.mark.change
    == in_role(outcomes.map(it => it.line), :entered).first()

  if outcomes.size > 0 { the_entered_outcome(outcomes[..outcomes.size - 1]) }
}
