// Runs of generated changes and decisions, checked against a slow model that shares no code with
// the rules.
import random
import ../names/applying_a_fix { NameFix }
import ../samples { year_2026 }
import ../term { Term }
import ./trial { Trial }
import ./visits { Pick, Visit, crowded_run, names, run_with_twins, tariffs, varied_run }

// This runs from March 1, 2027 through February 29, 2028.
const leap_year = Term { first: 20_878, last: 21_243 }

// A renewal is tried before each of the visits in `renewals`, at one of the tariffs, and a fix
// before each of those in `fixes`.
fn check_against_the_model(
  visits: [Visit],
  term: Term = year_2026,
  renewals: Map<Int, Pick> = Map(),
  fixes: Map<Int, NameFix> = Map(),
) {
  var trial = Trial(term: term)
  for i, visit in visits {
    if renewals.get(i) is some(tariff) { trial.renew(tariffs[tariff]) }
    if fixes.get(i) is some(fix) { trial.fix_name(fix) }
    trial.visit(visit)
  }

  trial.finish()
}

test "any run of changes and decisions agrees with the model" (visits: [Visit; 10]) {
  check_against_the_model(visits)
}

test "a run with every sort of change agrees with the model, in a year of either length" (
  seed: u64,
) {
  set_time_limit(120s)
  for term in [year_2026, leap_year] { check_against_the_model(varied_run(seed, 20), term: term) }
}

test "a long and crowded run agrees with the model" (seed: u64) {
  set_time_limit(120s)
  check_against_the_model(crowded_run(seed, 60))
}

test "a run with changes that are alike agrees with the model" (seed: u64) {
  set_time_limit(120s)
  check_against_the_model(run_with_twins(seed, 15))
}

test "a run that's renewed along the way agrees with the model" (seed: u64, is_crowded: Bool) {
  set_time_limit(120s)
  var rng = random.new(~seed)
  run = if is_crowded { crowded_run(seed, 30) } else { varied_run(seed, 20) }
  visits = run.map(visit => Visit { ..visit, year: rng.below(4) })
  renewals: Map<Int, Pick> = Map.of([0; 6], _ => (rng.below(visits.size), rng.below(3)))
  check_against_the_model(visits, renewals: renewals)
}

test "a run whose names are fixed along the way agrees with the model" (seed: u64) {
  set_time_limit(120s)
  var rng = random.new(~seed)
  visits = crowded_run(seed, 40).map(visit => Visit { ..visit, year: rng.below(2) })
  spellings = names + ["Bicycle"]
  fixes: Map<Int, NameFix> = Map.of([0; 30], _ => {
    (
      rng.below(visits.size),
      NameFix { wrong: spellings[rng.below(4)], right: spellings[rng.below(4)] },
    )
  })

  renewals: Map<Int, Pick> = Map.of([0; 2], _ => (rng.below(visits.size), rng.below(3)))
  check_against_the_model(visits, renewals: renewals, fixes: fixes)
}
