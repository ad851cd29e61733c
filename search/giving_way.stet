// Splits a clash into two cases, one for each mover that could give way.

import ../clash { Clash, is_real_clash, never_collide, position }
import ../problem { Closure, Place }
import ./access { Ban, keeps_ban }

pub data Concession { mover: Size, ban: Ban }

pub fn concessions(paths: [List<Int>], clash: Clash) -> [Concession; 2] {
  // Neither case allows these paths again.
  claim if is_real_clash(paths, clash) and paths.all(path => path.size > 0) {
    not obeys(paths, result[0]) and not obeys(paths, result[1])
  }

  // No plan is lost between the two cases, so neither is the best one.
  claim every plan: List<List<Int>> {
    if is_real_clash(paths, clash) and has_same_goals(plan, paths) and never_collide(plan) {
      obeys(plan, result[0]) or obeys(plan, result[1])
    }
  }

  Clash { first, second, tick, kind } = last_tick_of(paths, clash)
  match kind {
    :head_on(from, to) => [
      keep_out_once(first, :direction(from, to), tick),
      keep_out_once(second, :direction(to, from), tick),
    ]
    :same_node(node) if paths[first].size - 1 <= tick => over_a_goal(first, second, node, tick)
    :same_node(node) if paths[second].size - 1 <= tick => over_a_goal(second, first, node, tick)
    :same_node(node) => [
      keep_out_once(first, :node(node), tick),
      keep_out_once(second, :node(node), tick),
    ]
  }
}

// Two movers that wait on one node, as they do at a closed door, clash at every tick of the wait.
// Splitting at its first would only delay one of them by a tick, and the wait would still clash.
fn last_tick_of(paths: [List<Int>], clash: Clash) -> Clash {
  claim if is_real_clash(paths, clash) { is_real_clash(paths, result) }

  :same_node(node) = clash.kind else return clash
  a = paths[clash.first]
  b = paths[clash.second]
  var tick = clash.tick
  while tick + 1 < max(a.size, b.size)
      and position(a, tick + 1) == node
      and position(b, tick + 1) == node {
    tick += 1
  }

  Clash { ..clash, tick }
}

fn keep_out_once(mover: Size, place: Place, tick: Size) -> Concession {
  Concession { mover, ban: :keep_out(Closure { place, from: tick, until: tick + 1 }) }
}

// Either the parked mover parks later, or the passing one stays off its goal from now on. A ban of
// just one tick would bring the passing mover back a tick later, again and again.
fn over_a_goal(parked: Size, passing: Size, goal: Int, tick: Size) -> [Concession; 2] {
  [
    Concession { mover: parked, ban: :park_after(tick) },
    Concession { mover: passing, ban: :keep_out(Closure { place: :node(goal), from: tick }) },
  ]
}

pub spec fn obeys(paths: [List<Int>], concession: Concession) -> Bool {
  concession.mover < paths.size and keeps_ban(paths[concession.mover], concession.ban)
}

pub spec fn has_same_goals(a: [List<Int>], b: [List<Int>]) -> Bool {
  a.size == b.size and every i in 0..a.size { a[i].size > 0 and a[i].last() == b[i].last() }
}
