import ./budget { OutOfBudget }

test "looking for a clash is paid for first, for each mover until it has parked" {
  paths: List<List<Int>> = [[0], [1, 2, 3, 4], [5, 6]]
  var budget = Budget.new(7 + 6)
  expect find_clash(paths, edit budget) is none and budget.spent == 1 + 4 + 2
  expect find_clash(paths, edit budget) fails OutOfBudget {}
}
