test "a suspect waits its turn once, and can be added again after it" {
  var suspects = Suspects.new(3)
  suspects.add([2, 0, 2])
  expect suspects.pop() == 2
  suspects.add([2, 0, 1])
  expect List.filled_by(4, _ => suspects.pop()) == [0, 2, 1, none]
}

test "a mover is stubborn until its failures are forgotten, and its steps still count" {
  var suspects = Suspects.new(2)
  for _ in 0..failures_until_stubborn {
    expect not suspects.is_stubborn(1)
    suspects.count_failure(1)
    suspects.count_steps(1, 10)
  }

  expect suspects.is_stubborn(1) and not suspects.is_stubborn(0)
  suspects.forget_failures([1])
  expect not suspects.is_stubborn(1) and suspects.steps_spent_on(1) == 10 * failures_until_stubborn
}
