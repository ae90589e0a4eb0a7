import random
import ./model/visits { Happening, Visit, carry_out }
import ./samples { dollar_a_day, year_2026 }

test "withdrawing changes in any order leaves all as it was, or else warns or asks" (seed: u64) {
  set_time_limit(120s)
  var start = Policy(year_2026, dollar_a_day(), year_2026.first), rng = random.new(seed)
  plain = Visit { day: 3, happening: none, withdrawn: none, answers: [0, 0, 0] }
  expect carry_out(edit start, Visit { ..plain, day: 0, happening: :add(2, 0, :bicycle) })
  expect carry_out(edit start, Visit { ..plain, happening: :revalue(0, 1) })

  // Each of these can raise the revaluation, or what a decision has put in its place.
  sorts: List<Happening> = [:remove(0), :remove(2), :revalue(2, 1), :cancel, :reinstate]
  for _ in 0..10 {
    var policy = copy start, mistakes = List<Change?>()
    for _ in 0..3 {
      happening = sorts[rng.below(sorts.size)]
      visit = Visit { ..plain, day: rng.below(3), happening, answers: [rng.below(3); 3] }
      if carry_out(edit policy, visit) { mistakes.push(policy.latest().entered) }
    }

    rng.shuffle(edit mistakes)
    if withdraws_without_a_word(edit policy, mistakes) {
      expect policy.latest().history == start.latest().history
    }
  }
}

// Returns false at the first warning or question, or if a decision has taken one of them out.
fn withdraws_without_a_word(edit policy: Policy, changes: [Change?]) -> Bool {
  for change in changes {
    history = copy policy.latest().history
    position = history.changes.find_where(it => change == it) else return false
    request = Request { withdrawn: position }
    if not warnings_for(policy, policy.retraced(), request, none).is_empty() { return false }
    policy.amend(request, Map(), year_2026.last) catch refusal {
      expect refusal is :undecided
      return false
    }
  }

  true
}
