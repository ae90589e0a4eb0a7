import ../rules/samples { history_of, on }

test "a policy is in force from its first day through its last" {
  days = [on(1, 1) - 1, on(1, 1), on(12, 31), on(12, 31) + 1]
  expect days.map(day => standing_of(history_of([]), day))
    == [:not_started, :in_force, :in_force, :expired]
}

test "a policy is canceled only once the cancellation's day has come" {
  history = history_of([(on(6, 1), :cancel)])
  expect standing_of(history, on(5, 31)) == :in_force
  expect standing_of(history, on(6, 1)) == :canceled
}
