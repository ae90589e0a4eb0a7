import ./model/visits { carry_out, crowded_run, days_of, varied_run }
import ./policy { Policy }
import ./samples { bike, cello, city, dollar_a_day, year_2026 }

test "a year costs the fee and the price of each item" {
  cover = dollar_a_day()
  expect cover.yearly_rate() == 365_00
  expect cover.after(:move(city)).yearly_rate() == 36_50 + 291_90 + 168_00
  expect cover.after(:set_deductible(:high)).yearly_rate() == 36_50 + 183_48 + 105_60
  expect cover.after(:add("Viola", cello)).yearly_rate() == 365_00 + 150_00
  expect cover.after(:revalue("Bike", 500)).yearly_rate() == 365_00 - 90_00
  expect cover.after(:remove("Bike")).yearly_rate() == 365_00 - 120_00
  expect cover.after(:rerate(Rates { ..cover.rates, fee: 0 })).yearly_rate() == 365_00 - 36_50
  expect cover.after(:rename("Ana Ruiz")).yearly_rate() == 365_00
  expect cover.after(:cancel).yearly_rate() == 0
  expect cover.after(:cancel).after(:reinstate) == cover
}

test "an edit that makes no sense gets its objection" {
  cover = dollar_a_day()
  expect cover.objection_to(:revalue("Ring", 900)) == :item_gone
  expect cover.objection_to(:remove("Ring")) == :item_gone
  expect cover.objection_to(:add("Bike", cello)) == :item_already_covered
  expect cover.objection_to(:revalue("Bike", 2000)) == :no_effect
  expect cover.objection_to(:move(cover.address)) == :no_effect
  expect cover.objection_to(:reinstate) == :no_effect
  expect cover.after(:cancel).objection_to(:remove("Bike")) == :policy_canceled
  expect cover.after(:cancel).objection_to(:move(cover.address)) == :no_effect
  expect cover.after(:cancel).objection_to(:rename(cover.holder)) == :no_effect
  expect cover.after(:cancel).objection_to(:cancel) == :policy_canceled
}

test "an edit that makes sense gets none" {
  cover = dollar_a_day()
  edits: List<Edit> = [
    :move(city),
    :add("Tandem", bike),
    :revalue("Bike", 1),
    :remove("Bike"),
    :cancel,
  ]
  for what in edits { expect cover.objection_to(what) is none }
  for what in [Edit.reinstate, :move(city), :rename("Ana Ruiz")] {
    expect cover.after(:cancel).objection_to(what) is none
  }
}

fn addressees(policy: Policy) -> List<(Text, Address)> {
  days_of(year_2026).map(day => {
    cover = policy.latest().history.cover_on(day)
    (Text(cover.holder), cover.address)
  })
}

test "only her own moves and new names ever alter whom a document would be sent to" (seed: u64) {
  set_time_limit(120s)
  var policy = Policy(year_2026, dollar_a_day(), year_2026.first)
  others = crowded_run(~seed, 20)
  for i, varied in varied_run(seed, 20) {
    for visit in [varied, others[i]] {
      before = addressees(policy)
      if not carry_out(edit policy, visit) { continue }
      asked = [policy.latest().entered, policy.latest().withdrawn]
      expect addressees(policy) == before
        or asked.any(it => it is some(change) and change.what is (:move(_) | :rename(_)))
    }
  }
}
