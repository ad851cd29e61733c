import ../checker
import ../tests/answers { total_duration }
import ../tests/model { least_total }
import ../tests/problems { small_problem }

test "ignoring closures at first doesn't change the least total" (seed: u64) {
  set_time_limit(120s)
  problem = small_problem(seed, each(1, 2, 3))
  least = least_total(problem) else return
  var budget = Budget.new(1 << 56), reservations = Reservations.new([], problem.closures)
  layout = Layout.new(problem, edit budget)
  :paths(paths) = reservations.search(layout, edit budget) else panic("the model has a plan")
  expect total_duration(paths) == least and checker.find_fault(problem, paths) is none
}

test "a path that runs into a closure heeds those along it, and those at the same ticks" {
  closures: List<Closure> = [
    Closure { place: :node(1), from: 1, until: 2 },
    Closure { place: :direction(1, 2), from: 7, until: 9 },
    Closure { place: :node(5), from: 2, until: 7 },
    Closure { place: :node(5), from: 9, until: 10 },
  ]

  var budget = Budget.new(100), reservations = Reservations.new([], closures)
  timetable = Timetable.new(closures)
  expect not reservations.heed_along([[0, 0, 1, 2]], timetable, edit budget)
  expect reservations.ignored == closures
  expect reservations.heed_along([[0, 1, 2], [5, 4]], timetable, edit budget)
  expect reservations.ignored == [closures[3]]
}
