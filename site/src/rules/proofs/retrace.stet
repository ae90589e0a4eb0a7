part of retrace

proof fn decided_outcomes(outcomes: [Outcome]) {
  claim outcomes.filter(it => it.decision is not none).map(it => it.decision)
    == all_decided(outcomes).map(it => some(it))

  if outcomes.size > 0 { decided_outcomes(outcomes[..outcomes.size - 1]) }
}

proof fn the_entered_outcome(outcomes: [Outcome]) {
  claim outcomes.first_where(it => it.line.role is :entered)?.line.mark.change
    == in_role(outcomes.map(it => it.line), :entered).first()

  if outcomes.size > 0 { the_entered_outcome(outcomes[..outcomes.size - 1]) }
}

proof fn a_fixed_trail_is_for(trail: Trail, before: History, fix: NameFix, after: History) {
  require trail.is_for(before) and after.terms == before.terms
  require after.changes == before.changes.map(change => fix.in_change(change))
  claim if trail.fixed(fix) returns fixed { fixed.is_for(after) }
}

proof fn rulings_follow_a_fix(rulings: [Ruling], decided: [Decided], fix: NameFix) {
  require are_rulings_of(rulings, decided)
  claim every i, ruling in rulings { is_ruling_of(ruling.fixed(fix), with_fix(decided[i], fix)) }
}
