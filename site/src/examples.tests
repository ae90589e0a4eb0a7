type Today = Int where 20_000 <= it <= 30_000

test "on any first visit, each example is in force, and its report is late" (today: Today) {
  register = example_register(today)
  for report in example_reports(today) {
    policy = register.policy(report.policy) else panic("a report has no policy")
    expect policy.terms().has(today) and policy.latest().issued_on <= today
    expect policy.terms().has(report.effective) and report.effective < policy.latest().issued_on
  }
}
