import ./budget { OutOfBudget }

test "looking for a clash is paid for first, for every mover until the last has parked" {
  paths: List<List<Int>> = [[0], [1, 2, 3, 4], [5, 6]]
  var budget = Budget.new(3 * 4 + 11)
  expect find_clash(paths, edit budget) is none and budget.spent == 3 * 4
  expect find_clash(paths, edit budget) fails OutOfBudget {}
}
