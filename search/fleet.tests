import ../tests/problems { corridor }
import ./layout { all_movers }

test "a large team may be asked to wait until the last tick that there is" {
  size = 130
  problem = Problem { ..corridor(size, [], List.filled_by(size, node => (node, node))), edges: [] }
  var budget = Budget.new(10_000_000)
  layout = Layout.new(problem, edit budget)
  var fleet = Fleet.new(layout)
  team = all_movers(size)
  concessions = team.map(mover => Concession { mover, ban: :park_after(1 << 56) })
  expect fleet.propose(team, concessions, edit budget)?.added_ticks == i128(size) * ((1 << 56) + 2)
}
