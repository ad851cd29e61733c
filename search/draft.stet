// A plan that's revised a few movers at a time, which is known as large neighborhood search. Each
// revision plans those movers again, one after another, around everyone else. It's undone unless it
// leaves the plan at least as good.
//
// That can't untie a long queue, or movers of whom none can simply go first. So if a mover goes on
// clashing, its whole jam is planned in order of precedence, or else it's planned as a team with
// those in its way.

import random
import ../rules { are_stuck }
import ./budget { Budget }
import ./fleet { Fleet, Route }
import ./itinerary { Itinerary, longest_of }
import ./layout { Layout, all_movers }
import ./precedence { Slot, Tactic }
import ./progress { Progress }
import ./solo { Limits }
import ./suspects { Suspects }

// Each path would be valid if its mover were alone. A draft is of no use once a method has run out
// of budget, since that may leave some movers with no path.
pub type Draft {
  fleet: Fleet,
  alone: [Itinerary],  // Each mover's quickest path.
  rng: random.Rng,
}

// The movers that are stuck have no plan even without the others.
pub type Mended = plan(List<Itinerary>) | stuck(List<Int>)

// A group that has been taken out of the traffic to be planned again. These are the routes that it
// had, how often they clashed, and how much later they arrived in all than they would alone.
type Lifted { routes: List<Route>, clashes: Int, delay: Int }

// The ways to untangle a jam. In those that pause, everyone stays put for a random time at first.
// If that's until the way is open, nobody is crushed against what's blocking it.
table Untangling    | tactic: Tactic | pauses: Bool {
  follow            | :follow        | false
  push              | :push          | false
  pause_and_push    | :push          | true
  pause_and_let_out | :let_out       | true
}

// These were tuned on the benchmark.
const largest_group = 8
const largest_team = 4

// Copying this many stops takes about as long as a step of a search.
const stops_per_step = 64

pub fn Draft.new(
  layout: Layout,
  alone: [Itinerary],
  itineraries: [Itinerary],
  seed: Int,
  edit budget: Budget,
) -> Draft {
  from layout, alone
  claim if succeeds { identical(result.fleet.layout, layout) }

  budget.spend(layout.successors.size + stop_count(itineraries))
  var fleet = Fleet.new(layout)
  for mover, itinerary in itineraries { fleet.follow([Route { mover, itinerary }], edit budget) }
  Draft { fleet, alone, rng: random.new(seed) }
}

// Plans everyone again in order of precedence, unless that makes the plan worse.
pub fn Draft.line_up(edit self, horizon: Int, edit budget: Budget) {
  claim identical(@fleet.layout, old @fleet.layout)

  var everyone = all_movers(@alone.size)
  @rng.shuffle(edit everyone)
  slots = precedence.slots(everyone, @alone, :push, 0, edit budget)
  before = @lift(slots, edit budget)
  if before.clashes > 0 {
    _ = @replan_clearer(slots, before, horizon, edit budget)
  } else {
    _ = @replan_quicker(slots, before, edit budget)
  }
}

// Revises the plan until nobody clashes, and returns it. No mover arrives later than `horizon`.
// A mover that goes on clashing gets three remedies in turn: small groups, its jam, and a team.
pub fn Draft.mend(edit self, horizon: Int, edit budget: Budget) -> Mended {
  claim if succeeds and result is :stuck(movers) { are_stuck((old @fleet).layout.problem, movers) }

  var suspects = Suspects.new(@alone.size)
  @mend_everyone(horizon, edit suspects, edit budget)
  while suspects.pop() is some(mover) {
    decreases budget.steps_left()

    budget.spend(1)
    if not @is_clashing(mover, edit budget) { continue }
    if not suspects.is_stubborn(mover) {
      @mend_group(mover, horizon, edit suspects, edit budget)
    } else if not @mend_jam(mover, horizon, edit suspects, edit budget) {
      if @mend_team(mover, horizon, edit suspects, edit budget) is some(team) {
        return :stuck(team)
      }
    }
  }

  :plan(@fleet.traffic.itineraries)
}

// Revises a valid plan, and offers each quicker one, until one is close enough.
pub fn Draft.improve(edit self, edit progress: Progress, edit budget: Budget) {
  claim progress.is_as_good_as(old progress) and progress.has_floors_of(old progress)

  while not progress.is_done() {
    decreases budget.steps_left()

    budget.spend(1)
    group = @group_around(@rng.below(@alone.size), edit budget)
    if @reduce_delay(slots_of(group), edit budget) { @offer(edit progress, edit budget) }
  }
}

// The plan has to be valid.
pub fn Draft.offer(self, edit progress: Progress, edit budget: Budget) {
  claim progress.is_as_good_as(old progress) and progress.has_floors_of(old progress)
  claim if succeeds { budget.has_paid(old budget, 0) }

  plan = @fleet.traffic.itineraries
  budget.spend(plan.size + stop_count(plan) / stops_per_step)
  progress.offer(plan, edit budget)
}

// Plans all who clash again. Those who reach a closed door first go first, since a long queue would
// seldom fall into that order by chance.
fn Draft.mend_everyone(edit self, horizon: Int, edit suspects: Suspects, edit budget: Budget) {
  claim identical(@fleet.layout, old @fleet.layout)

  var clashing = all_movers(@alone.size).filter(mover => @is_clashing(mover, edit budget))
  @rng.shuffle(edit clashing)
  suspects.add(clashing)
  slots = slots_of(clashing.sorted_by(mover => -@wait_of(mover)))
  _ = @reduce_clashes(slots, horizon, edit budget)
}

// Plans a mover and a few others again, in a random order.
fn Draft.mend_group(
  edit self,
  mover: Int,
  horizon: Int,
  edit suspects: Suspects,
  edit budget: Budget,
) {
  claim identical(@fleet.layout, old @fleet.layout)
  claim if succeeds { budget.has_paid(old budget, 0) }

  spent_before = budget.spent
  group = @group_around(mover, edit budget)
  suspects.add(group)
  if @reduce_clashes(slots_of(group), horizon, edit budget) {
    suspects.forget_failures(group)
  } else {
    suspects.count_failure(mover)
  }

  suspects.count_steps(mover, budget.spent - spent_before)
}

// Plans a mover's whole jam again, in order of precedence. Returns whether it now clashes less.
fn Draft.mend_jam(
  edit self,
  mover: Int,
  horizon: Int,
  edit suspects: Suspects,
  edit budget: Budget,
) -> Bool {
  claim identical(@fleet.layout, old @fleet.layout)
  claim if succeeds { budget.has_paid(old budget, 0) }

  jam = @jam_around(mover, edit budget)
  suspects.add(jam)
  suspects.forget_failures([mover])
  @untangle(jam, horizon, edit budget)
}

// Plans a mover and a few in its way as a team, in about as many steps as its groups have taken.
// Returns the team if it's stuck.
fn Draft.mend_team(
  edit self,
  mover: Int,
  horizon: Int,
  edit suspects: Suspects,
  edit budget: Budget,
) -> List<Int>? {
  claim identical(@fleet.layout, old @fleet.layout)
  claim if succeeds { budget.has_paid(old budget, 0) }
  claim if succeeds and result is some(team) { are_stuck(@fleet.layout.problem, team) }

  size = @rng.between(2, largest_team)
  team = @movers_near(mover, size, edit budget).sorted()
  suspects.add(team)

  // allow(slow-guard): A team has only a few movers.
  if @plan_as_team(team, suspects.steps_spent_on(mover), horizon, edit budget) { return none }
  team
}

// How much later a mover arrives than it would alone.
fn Draft.delay_of(self, mover: Int) -> Int {
  @fleet.traffic.itineraries[mover].tick_count() - @alone[mover].tick_count()
}

fn Draft.is_clashing(self, mover: Int, edit budget: Budget) -> Bool {
  not @movers_met(mover, edit budget).is_empty()
}

// The others that a mover runs into.
fn Draft.movers_met(self, mover: Int, edit budget: Budget) -> List<Int> {
  claim if succeeds { budget.has_paid(old budget, 0) }

  traffic = @fleet.traffic
  traffic.movers_met(traffic.itineraries[mover], edit budget).filter(other => other != mover)
}

// Chooses a mover and up to a few others to plan again, in a random order.
fn Draft.group_around(edit self, mover: Int, edit budget: Budget) -> List<Int> {
  claim identical(@fleet, old @fleet)
  claim if succeeds { budget.has_paid(old budget, 0) }

  // A mover can often gain alone where the same group always fails, as two that trade places do.
  size = @rng.between(1, largest_group)
  var group = @movers_near(mover, size, edit budget)
  for _ in group.size..size { group.push_unique(@rng.below(@alone.size)) }
  @rng.shuffle(edit group)
  group
}

// Chooses up to `size` movers, starting with this one. Each of the others runs into one that was
// chosen before it, or is in the way of its quickest path.
fn Draft.movers_near(edit self, mover: Int, size: Int, edit budget: Budget) -> List<Int> {
  claim identical(@fleet, old @fleet)
  claim if succeeds { budget.has_paid(old budget, 0) }

  var chosen: List<Int> = [mover], nearby = List<Int>()
  for _ in 1..size {
    newest = chosen[chosen.size - 1]
    nearby.append(@movers_met(newest, edit budget))
    nearby.append(@fleet.traffic.movers_met(@alone[newest], edit budget))
    nearby.retain(other => not chosen.has(other))
    chosen.push(@rng.choice(nearby) else break)
  }

  chosen
}

// Chooses any number of movers, starting with this one, in a random order. Each of the others runs
// into one that was chosen before it, or has its start or its goal on that one's quickest path.
fn Draft.jam_around(edit self, mover: Int, edit budget: Budget) -> List<Int> {
  claim identical(@fleet, old @fleet)
  claim if succeeds { budget.has_paid(old budget, 0) }

  budget.spend(@alone.size)
  var residents = Map<Int, List<Int>>()
  for other, trip in @fleet.layout.movers {
    residents.get_or_insert(trip.start, []).push(other)
    residents.get_or_insert(trip.goal, []).push(other)
  }

  // Half the time that leaves room for everyone, since a queue has to be untangled all at once.
  size = @rng.between(2, 2 * @alone.size)
  var jam: List<Int> = [mover], chosen = Set.of(jam)
  for next in 0..size {
    member = jam.get(next) else break
    budget.spend(@alone[member].stops.size)
    var nearby = @movers_met(member, edit budget)
    for stop in @alone[member].stops { nearby.extend(residents.get(stop.node) else continue) }
    for other in nearby {
      if jam.size < size and not chosen.has(other) {
        chosen.add(other)
        jam.push(other)
      }
    }
  }

  @rng.shuffle(edit jam)
  jam
}

// Plans a jam again in a way that's chosen at random. Returns whether it now clashes less.
fn Draft.untangle(edit self, jam: [Int], horizon: Int, edit budget: Budget) -> Bool {
  claim identical(@fleet.layout, old @fleet.layout)
  claim if succeeds { budget.has_paid(old budget, 0) }

  way = @rng.choice(Untangling.all) else panic("there are ways to choose from")
  longest = jam.map(mover => @alone[mover].tick_count()).max() else panic("a jam has a mover")
  pause = if way.pauses { @rng.below(longest) } else { 0 }
  slots = precedence.slots(jam, @alone, way.tactic, pause, edit budget)
  @reduce_clashes(slots, horizon, edit budget)
}

// How long closures would hold a mover up if it were alone.
fn Draft.wait_of(self, mover: Int) -> Int {
  moves =
    @fleet.layout.distance(mover, @fleet.layout.movers[mover].start) else panic("it has a path")
  @alone[mover].tick_count() - 1 - moves
}

// Revises a group that clashes. Returns whether it now clashes less.
fn Draft.reduce_clashes(edit self, slots: [Slot], horizon: Int, edit budget: Budget) -> Bool {
  before = @lift(slots, edit budget)
  @replan_clearer(slots, before, horizon, edit budget)
}

// Revises a group that doesn't clash. Returns whether it's now quicker.
fn Draft.reduce_delay(edit self, slots: [Slot], edit budget: Budget) -> Bool {
  before = @lift(slots, edit budget)
  @replan_quicker(slots, before, edit budget)
}

// The movers are lifted one at a time, so that a clash between two of them counts once.
fn Draft.lift(edit self, slots: [Slot], edit budget: Budget) -> Lifted {
  claim identical(@fleet.layout, old @fleet.layout)
  claim if succeeds { budget.has_paid(old budget, 0) }

  var routes = List<Route>(), clashes = 0, delay = 0
  for Slot { mover, .. } in slots {
    delay += @delay_of(mover)
    routes.append(@fleet.lift([mover], edit budget))
    clashes += @clash_count(routes[routes.size - 1].itinerary, edit budget)
  }

  Lifted { routes, clashes, delay }
}

// Plans a lifted group in the order given, and puts its old routes back if the new ones would clash
// more. Returns whether it now clashes less.
fn Draft.replan_clearer(
  edit self,
  slots: [Slot],
  before: Lifted,
  horizon: Int,
  edit budget: Budget,
) -> Bool {
  claim identical(@fleet.layout, old @fleet.layout)
  claim if succeeds { budget.has_paid(old budget, 0) }

  // Holding movers back loses time, so it has to get rid of half their clashes.
  allowed = if slots.any(slot => slot.departure > 0) { before.clashes / 2 } else { before.clashes }
  var clashes = 0
  for Slot { mover, departure } in slots {
    limits = Limits { clashes: allowed - clashes, arrival: horizon, departure }
    added = @place(mover, limits, edit budget) else {
      @fleet.follow(before.routes, edit budget)
      return false
    }

    clashes += added
  }

  clashes < before.clashes
}

// Plans a lifted group that had no clashes in the order given, and puts its old routes back if the
// new ones would clash or be slower. Returns whether it's now quicker.
fn Draft.replan_quicker(edit self, slots: [Slot], before: Lifted, edit budget: Budget) -> Bool {
  claim identical(@fleet.layout, old @fleet.layout)
  claim if succeeds { budget.has_paid(old budget, 0) }

  var delay = 0
  for Slot { mover, departure } in slots {
    arrival = @alone[mover].tick_count() - 1 + before.delay - delay
    if @place(mover, Limits { clashes: 0, arrival, departure }, edit budget) is none {
      @fleet.follow(before.routes, edit budget)
      return false
    }

    delay += @delay_of(mover)
  }

  delay < before.delay
}

// Puts a lifted mover on its clearest path, and returns how often that clashes. Returns none if
// there's no path within the limits.
fn Draft.place(edit self, mover: Int, limits: Limits, edit budget: Budget) -> Int? {
  claim identical(@fleet.layout, old @fleet.layout)
  claim if succeeds { budget.has_paid(old budget, 0) }

  itinerary = try solo.clearest_path(@fleet.layout, mover, @fleet.traffic, limits, edit budget)
  clashes = @clash_count(itinerary, edit budget)
  @fleet.follow([Route { mover, itinerary }], edit budget)
  clashes
}

// Gives a team the paths that it would take if it were alone, if about `allowance` steps find them.
// Those may run into others, which is mended later. Returns false if the team has no paths at all.
fn Draft.plan_as_team(
  edit self,
  team: [Int],
  allowance: Int,
  horizon: Int,
  edit budget: Budget,
) -> Bool {
  require every mover in team { 0 <= mover < @fleet.layout.movers.size }
  require every later in 0..team.size {
    every earlier in 0..later { team[earlier] < team[later] }
  }

  claim identical(@fleet.layout, old @fleet.layout)
  claim if succeeds { budget.has_paid(old budget, 0) }
  claim if succeeds and not result { are_stuck(@fleet.layout.problem, team) }

  verdict = @fleet.try_team(team, allowance, edit budget)
  if verdict is :no_paths { return false }
  if verdict is :paths(found) and longest_of(found) - 1 <= horizon {
    for member, mover in team {
      @fleet.follow([Route { mover, itinerary: found[member] }], edit budget)
    }
  }

  true
}

// This also pays for putting the path into the traffic, or taking it out.
fn Draft.clash_count(self, itinerary: Itinerary, edit budget: Budget) -> Int {
  budget.spend(itinerary.stops.size)
  @fleet.traffic.clash_count(itinerary)
}

fn slots_of(group: [Int]) -> List<Slot> { group.map(mover => Slot { mover }) }

fn stop_count(itineraries: [Itinerary]) -> Int {
  itineraries.sum(itinerary => itinerary.stops.size)
}
