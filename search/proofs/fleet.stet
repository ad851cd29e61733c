// Why a fleet's searches consider every plan that keeps its concessions.

part of fleet

spec fn is_access_for(
  layout: Layout,
  access: Access,
  mover: Int,
  concessions: [Concession],
) -> Bool {
  access.mover == mover and 0 <= mover < layout.movers.size and every path: List<Int> {
    if is_valid_path(layout.problem, layout.movers[mover], path)
        and every made in concessions { made.mover != mover or keeps_ban(path, made.ban) } {
      access.allows(layout, path)
    }
  }
}

proof fn rival_is_allowed(
  layout: Layout,
  accesses: [Access],
  team: [Int],
  concessions: [Concession],
  rival: List<List<Int>>,
) {
  require is_rival(layout.problem, rival, team, concessions) and accesses.size == team.size

  // A proof's lists have no limits, and `is_access_for` only covers those that code can hold.
  require every path in rival {
    path.size <= 1 << 56 and every node in path { Int.min_value() <= node <= Int.max_value() }
  }

  require every member in 0..team.size {
    is_access_for(layout, accesses[member], team[member], concessions)
  }

  claim joint.allows_plan(layout, accesses, rival)
  claim joint.team_total(accesses, rival) == total_size(rival, team)

  // Each member's path is valid and keeps its own bans.
  prove every member, mover in team {
    0 <= mover < rival.size
      and accesses[member].mover == mover
      and accesses[member].allows(layout, rival[mover])
  } by {
    // These are the two things that `is_access_for` asks of a path.
    prove 0 <= mover < rival.size
      and is_valid_path(layout.problem, layout.movers[mover], rival[mover])
    prove every made in concessions { made.mover != mover or keeps_ban(rival[mover], made.ban) }
  }
}

spec fn replaces(proposal: Proposal, before: [Route], paths: [List<Int>]) -> Bool {
  proposal.routes.size == before.size == paths.size
    and (every member, route in proposal.routes {
      route.mover == before[member].mover and route.path() == paths[member]
    })
    and proposal.added_ticks
      == paths.sum(path => path.size) - before.sum(route => route.path().size)
}
