import ./history { Change }
import ./samples { change, dollar_a_day, on, year_2026 }

test "a request is refused unless it's about the policy as it is now" {
  var register = Register()
  number = register.open(year_2026, dollar_a_day(), year_2026.first)
  opened = copy register.policies[0]
  request = Request { entered: Change { effective: year_2026.last, what: :cancel, document: 2 } }
  today = year_2026.last
  namesake = Policy(year_2026, Cover { ..dollar_a_day(), holder: "Bo" }, year_2026.first)
  expect register.amend(number, namesake, request, Map(), today) fails Refusal.out_of_date
  expect register.amend(number + 1, opened, request, Map(), today) fails Refusal.out_of_date
  expect register.amend(number, opened, request, Map(), today) succeeds
  withdrawal = Request { withdrawn: 0 }
  expect register.amend(number, opened, withdrawal, Map(), today) fails Refusal.out_of_date
}

test "a renewal is refused unless the policy and the rates are as they were seen" {
  var register = Register()
  number = register.open(year_2026, dollar_a_day(), on(1, 1))
  (seen, new_year) = (copy register.policies[0], year_2026.last + 1)
  dearer = Rates { ..standard_rates, fee: 73_00 }
  expect register.renew(number, seen, dearer, on(6, 1)) fails Refusal.out_of_date
  expect register.renew(number, seen, standard_rates, on(1, 1) - 1) fails Refusal.not_renewable
  expect register.renew(number, seen, standard_rates, new_year) succeeds
  expect register.renew(number, seen, standard_rates, new_year) fails Refusal.out_of_date

  request = Request { entered: change(on(3, 1), :cancel) }
  expect register.amend(number, seen, request, Map(), new_year) fails Refusal.out_of_date
}

test "a name is fixed only on the policy that was seen" {
  var register = Register()
  for _ in 0..2 { _ = register.open(year_2026, dollar_a_day(), on(1, 1)) }
  (seen, asked) = (copy register.policies[0], NameFix { wrong: "Bike", right: "Bicycle" })
  register.fix_name(1002, seen, asked, on(6, 1))
  expect register.policies[0] == seen and register.policies[1].latest().fix == asked
  other = NameFix { wrong: "Cello", right: "Viola" }
  expect register.fix_name(1002, seen, other, on(6, 1)) fails Refusal.out_of_date
}
