fn spend_within(edit budget: Budget, portion_size: Int, needed: Int) -> Int? {
  budget.within(portion_size, portion => {
    portion.spend(needed)
    needed
  })
}

test "work that fits its portion pays for what it used, and other work pays for the whole portion" {
  var budget = Budget.new(20)
  expect spend_within(edit budget, 10, 4) == 4 and budget.spent == 4
  expect spend_within(edit budget, 10, 11) is none and budget.spent == 14
}

test "a portion may be larger than what's left, but the work may not" {
  var budget = Budget.new(6)
  expect spend_within(edit budget, 10, 7) fails OutOfBudget {}
  expect spend_within(edit budget, 10, 6) == 6
}
