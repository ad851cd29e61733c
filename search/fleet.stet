// The paths that the movers have so far, and which of them are planned together as teams.

import ./access { Access }
import ./budget { Budget, has_run_out }
import ./giving_way { Concession }
import ./joint
import ./layout { Layout }
import ./partition { Partition }
import ./solo
import ./timetable { forever }
import ./traffic { Traffic }

pub type Fleet { layout: read Layout, traffic: Traffic, pub teams: Partition }

pub data Route { mover: Int, path: List<Int> }

// New routes for a team, and how its total and its clashes with others would grow if it took them.
pub data Proposal { routes: List<Route>, added_ticks: Int, added_clashes: Int }

// Each mover starts as a team of one, with no path.
pub fn Fleet.new(layout: Layout) -> Fleet {
  Fleet {
    layout,
    traffic: Traffic.new(layout.successors.size, layout.movers.size),
    teams: Partition.new(layout.movers.size),
  }
}

pub fn Fleet.paths(self) -> [List<Int>] { @traffic.paths }

pub fn Fleet.follow(edit self, routes: [Route], edit budget: Budget) {
  claim fails == has_run_out()
  claim if succeeds { budget.has_paid(old budget, 0) }

  for route in routes { @traffic.set_path(route.mover, route.path, edit budget) }
}

// Finds the quickest routes for a mover's team that keep some concessions, or none if there are
// none. It leaves every path as it was.
pub fn Fleet.propose(
  edit self,
  mover: Int,
  concessions: [Concession],
  edit budget: Budget,
) -> Proposal? {
  claim fails == has_run_out()
  claim if succeeds { budget.has_paid(old budget, 0) }

  team = @teams.part_of(mover)
  before = @lift(team, edit budget)
  verdict = @search(team, concessions, forever, edit budget)
  proposal = match take verdict {
    :paths(paths) => some(@compare(before, paths, edit budget))
    :no_paths => none
    :gave_up => panic("a search with no allowance gave up")
  }

  @follow(before, edit budget)
  proposal
}

// Tries planning some movers as one team, with no concessions. It leaves every path as it was.
pub fn Fleet.try_team(
  edit self,
  team: [Int],
  allowance: Int,
  edit budget: Budget,
) -> joint.Verdict {
  claim fails == has_run_out()
  claim if succeeds { budget.has_paid(old budget, 0) }

  before = @lift(team, edit budget)
  verdict = @search(team, [], allowance, edit budget)
  @follow(before, edit budget)
  verdict
}

// Takes a team out of the traffic, so that it doesn't steer round the paths that it's replacing.
fn Fleet.lift(edit self, team: [Int], edit budget: Budget) -> List<Route> {
  routes = team.map(mover => Route { mover, path: @traffic.paths[mover] })
  for mover in team { @traffic.set_path(mover, [], edit budget) }
  routes
}

fn Fleet.search(
  self,
  team: [Int],
  concessions: [Concession],
  allowance: Int,
  edit budget: Budget,
) -> joint.Verdict {
  claim fails == has_run_out()
  claim if succeeds { budget.has_paid(old budget, team.size * concessions.size) }

  budget.spend(team.size * concessions.size)
  accesses = team.map(mover => {
    Access.new(
      @layout,
      mover,
      concessions.filter(made => made.mover == mover).map(made => made.ban),
    )
  })

  [access] =
    accesses else return joint.quickest_paths(@layout, accesses, @traffic, allowance, edit budget)

  path = solo.quickest_path(@layout, access, @traffic, edit budget) else return :no_paths
  :paths([path])
}

fn Fleet.compare(self, before: [Route], paths: [List<Int>], edit budget: Budget) -> Proposal {
  var proposal = Proposal { routes: [], added_ticks: 0, added_clashes: 0 }
  for member, path in paths {
    Route { mover, path: old_path } = before[member]
    proposal.routes.push(Route { mover, path })
    proposal.added_ticks += path.size - old_path.size
    proposal.added_clashes += @traffic.clash_count(path, edit budget)
      - @traffic.clash_count(old_path, edit budget)
  }

  proposal
}
