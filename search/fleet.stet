// The paths that the movers have so far, and which of them are planned together as teams.

part proofs/fleet

import ../problem { Problem }
import ../rules { is_valid_for, is_valid_path }
import ./access { Access, keeps_ban }
import ./budget { Budget, has_run_out }
import ./giving_way { Concession, obeys }
import ./itinerary { Itinerary, paths_of }
import ./joint
import ./layout { Layout }
import ./partition { Partition }
import ./solo
import ./timetable { forever }
import ./totals { are_movers, ends_at_goal, size_of, total_size }
import ./traffic { Traffic }

pub type Fleet {
  pub readonly layout: read Layout,
  pub readonly traffic: Traffic,
  pub teams: Partition,
}
  claim @traffic.itineraries.size == @layout.movers.size

pub data Route { mover: Int, itinerary: Itinerary }

// New routes for a team, and how its total and its clashes with others would grow if it took them.
pub data Proposal { routes: List<Route>, added_ticks: i128, added_clashes: Int }

// Each mover starts as a team of one, with no path.
pub fn Fleet.new(layout: Layout) -> Fleet {
  claim identical(result.layout, layout)

  Fleet {
    layout,
    traffic: Traffic.new(layout.successors.size, layout.movers.size),
    teams: Partition.new(layout.movers.size),
  }
}

// The routes that some movers are on.
pub fn Fleet.routes(self, movers: [Int]) -> List<Route> {
  claim are_routes_of(result, movers) and agrees_with(result, @paths())

  movers.map(mover => Route { mover, itinerary: @traffic.itineraries[mover] })
}

// Some movers' nodes at each tick. Only the paths that a fleet is following are ever written out.
pub fn Fleet.write_out(self, movers: [Int], edit budget: Budget) -> List<List<Int>> {
  claim fails == has_run_out()
  claim if succeeds { budget.has_paid(old budget, result.sum(path => path.size)) }
  claim if succeeds {
    result.size == movers.size and every index, mover in movers {
      0 <= mover < @paths().size and result[index] == @paths()[mover]
    }
  }

  var paths = List<List<Int>>()
  for mover in movers {
    paths.push(@traffic.itineraries[mover].write_out(edit budget))
  }

  paths
}

pub fn Fleet.follow(edit self, routes: [Route], edit budget: Budget) {
  claim fails == has_run_out()
  claim if succeeds { budget.has_paid(old budget, 0) }
  claim identical(@layout, old @layout) and identical(@teams, old @teams)
  claim if succeeds { takes_routes(@paths(), (old self).paths(), routes) }

  for route in routes {
    @traffic.set_itinerary(route.mover, route.itinerary, edit budget)
  }
}

// Finds the quickest routes for a team that keep some concessions, or none if there are
// none. It leaves every path as it was.
pub fn Fleet.propose(
  edit self,
  team: [Int],
  concessions: [Concession],
  edit budget: Budget,
) -> Proposal? {
  claim fails == has_run_out()
  claim if succeeds { budget.has_paid(old budget, 0) }
  claim if succeeds { @is_like(old self) }
  claim if succeeds and are_movers(@layout.problem, team) and result is some(proposal) {
    is_proposal_for(@layout.problem, @paths(), team, proposal)
  }

  claim every rival: List<List<Int>> {
    if succeeds and is_rival(@layout.problem, rival, team, concessions) {
      result is some(proposal)
        and proposal.routes.sum(route => route.path().size) <= total_size(rival, team)
    }
  }

  before = @lift(team, edit budget)
  verdict = @search(team, concessions, forever, edit budget)
  proposal = match take verdict {
    :paths(found) => some(@compare(before, found))
    :no_paths => none
    :gave_up => panic("a search with no allowance gave up")
  }

  @follow(before, edit budget)
  proposal
}

// Tries planning some movers as one team, with no concessions. It leaves every path as it was.
pub fn Fleet.try_team(
  edit self,
  team: [Int],
  allowance: Int,
  edit budget: Budget,
) -> joint.Verdict {
  claim fails == has_run_out()
  claim if succeeds { budget.has_paid(old budget, 0) }
  claim if succeeds { @is_like(old self) }
  claim every rival: List<List<Int>> {
    if succeeds and is_rival(@layout.problem, rival, team, []) { result is not :no_paths }
  }

  before = @lift(team, edit budget)
  verdict = @search(team, [], allowance, edit budget)
  @follow(before, edit budget)
  verdict
}

// Takes a team out of the traffic, so that it doesn't steer round the paths that it's replacing.
pub fn Fleet.lift(edit self, team: [Int], edit budget: Budget) -> List<Route> {
  claim fails == has_run_out()
  claim if succeeds { budget.has_paid(old budget, 0) }
  claim identical(@layout, old @layout) and identical(@teams, old @teams)
  claim if succeeds {
    are_routes_of(result, team)
      and agrees_with(result, (old self).paths())
      and every mover in 0..@paths().size {
        team.has(mover) or @paths()[mover] == (old self).paths()[mover]
      }
  }

  routes = @routes(team)
  for mover in team {
    @traffic.set_itinerary(mover, Itinerary.empty(), edit budget)
  }

  routes
}

fn Fleet.search(
  self,
  team: [Int],
  concessions: [Concession],
  allowance: Int,
  edit budget: Budget,
) -> joint.Verdict {
  claim fails == has_run_out()
  claim if succeeds { budget.has_paid(old budget, team.size * concessions.size) }
  claim if succeeds and result is :paths(found) {
    found.size == team.size and every member, mover in team {
      0 <= mover < @layout.movers.size and found[member].path().last() == @layout.movers[mover].goal
    }
  }

  claim every rival: List<List<Int>> {
    if succeeds and is_rival(@layout.problem, rival, team, concessions) {
      result is not :no_paths
        and if result is :paths(found) {
          paths_of(found).sum(path => path.size) <= total_size(rival, team)
        }
    }
  }

  budget.spend(team.size * concessions.size)
  accesses = team.map(mover => access_for(@layout, mover, concessions))
  prove every rival: List<List<Int>> {
    if is_rival(@layout.problem, rival, team, concessions) {
      joint.allows_plan(@layout, accesses, rival)
        and joint.team_total(accesses, rival) == total_size(rival, team)
    }
  } by {
    rival_is_allowed(@layout, accesses, team, concessions, rival)
  }

  [access] =
    accesses else return joint.quickest_paths(@layout, accesses, @traffic, allowance, edit budget)

  itinerary = solo.quickest_path(@layout, access, @traffic, edit budget) else return :no_paths
  :paths([itinerary])
}

fn access_for(layout: Layout, mover: Int, concessions: [Concession]) -> Access {
  claim is_access_for(layout, result, mover, concessions)

  bans = concessions.filter(made => made.mover == mover).map(made => made.ban)
  Access.new(layout, mover, bans)
}

fn Fleet.compare(self, before: [Route], found: [Itinerary]) -> Proposal {
  claim if before.size == found.size { replaces(result, before, paths_of(found)) }

  var proposal = Proposal { routes: [], added_ticks: 0, added_clashes: 0 }
  for member, itinerary in found {
    Route { mover, itinerary: replaced } = before[member]
    proposal.routes.push(Route { mover, itinerary })
    proposal.added_ticks += itinerary.tick_count() - replaced.tick_count()
    proposal.added_clashes += @traffic.clash_count(itinerary) - @traffic.clash_count(replaced)
  }

  proposal
}

pub spec fn Fleet.paths(self) -> [List<Int>] { paths_of(@traffic.itineraries) }

pub spec fn Route.path(self) -> [Int] { @itinerary.path() }

// Whether a plan is one that a team could follow, if it were alone, while keeping some concessions.
pub spec fn is_rival(
  problem: Problem,
  plan: [List<Int>],
  team: [Int],
  concessions: [Concession],
) -> Bool {
  are_movers(problem, team)
    and is_valid_for(problem, plan, team)
    and every made in concessions { obeys(plan, made) }
}

pub spec fn Fleet.is_like(self, other: Fleet) -> Bool {
  identical(@layout, other.layout) and identical(@teams, other.teams) and @paths() == other.paths()
}

// Whether each mover that has a route is on it, or on one of them, and the rest are as they were.
pub spec fn takes_routes(after: [List<Int>], before: [List<Int>], routes: [Route]) -> Bool {
  after.size == before.size and every mover in 0..after.size {
    if has_route(routes, mover) {
      any route in routes { route.mover == mover and route.path() == after[mover] }
    } else {
      after[mover] == before[mover]
    }
  }
}

pub spec fn has_route(routes: [Route], mover: Int) -> Bool {
  any route in routes { route.mover == mover }
}

pub spec fn agrees_with(routes: [Route], paths: [List<Int>]) -> Bool {
  every route in routes {
    0 <= route.mover < paths.size and route.path() == paths[route.mover]
  }
}

pub spec fn are_routes_of(routes: [Route], team: [Int]) -> Bool {
  routes.size == team.size and every member, mover in team { routes[member].mover == mover }
}

pub spec fn is_proposal_for(
  problem: Problem,
  paths: [List<Int>],
  team: [Int],
  proposal: Proposal,
) -> Bool {
  are_routes_of(proposal.routes, team)
    and (every route in proposal.routes {
      0 <= route.mover < problem.movers.size
        and route.path().last() == problem.movers[route.mover].goal
    })
    and proposal.added_ticks
      == proposal.routes.sum(route => route.path().size) - total_size(paths, team)
}

pub spec fn with_routes(paths: [List<Int>], routes: [Route]) -> [List<Int>] {
  claim takes_routes(result, paths, routes)

  last = routes.last() else return paths
  earlier = with_routes(paths, routes[..routes.size - 1])
  if 0 <= last.mover < earlier.size {
    earlier.with_item_at(last.mover, last.path())
  } else {
    earlier
  }
}
