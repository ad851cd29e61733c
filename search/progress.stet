// What a search with slack has to show for its work, whenever its budget runs out.

import ./budget { Budget }
import ./itinerary { Itinerary, longest_of, paths_of, total_of }

pub type Slack = Int where it >= 0

// Writing out the best plan is paid for as it's found, so it can be given when no steps are left.
pub type Progress {
  pub readonly slack: Slack,
  pub readonly best: List<Itinerary>?,
  pub readonly floor: i128,
  pub readonly total: i128,      // The best plan's.
  pub readonly paid_ticks: Int,  // This many ticks of each mover's path have been paid for.
}
  claim if @best is some(plan) {
    @total == paths_of(plan).sum(path => path.size) - plan.size
      and every itinerary in plan { itinerary.path().size <= @paid_ticks }
  }

pub fn Progress.new(slack: Slack) -> Progress {
  Progress { slack, best: none, floor: 0, total: 0, paid_ticks: 0 }
}

// Keeps a valid plan if it's the best so far. Only the last one kept is ever written out, so it
// pays just for the ticks that no earlier one had.
pub fn Progress.offer(edit self, take plan: List<Itinerary>, edit budget: Budget) {
  claim @is_as_good_as(old self) and @floor == old @floor
  claim if succeeds {
    @best is not none and @total <= paths_of(old plan).sum(path => path.size) - (old plan).size
  }

  // It pays for each new tick of each mover, and no more.
  claim if succeeds {
    @paid_ticks >= old @paid_ticks
      and budget.steps_left()
        == (old budget).steps_left() - (old plan).size * (@paid_ticks - old @paid_ticks)
  }

  claim if fails {
    any itinerary in old plan {
      (old budget).steps_left() < (old plan).size * (itinerary.path().size - old @paid_ticks)
    }
  }

  total = total_of(plan)
  if @best is not none and total >= @total { return }

  ticks = max(@paid_ticks, longest_of(plan))
  for _ in plan { budget.spend(ticks - @paid_ticks) }
  @paid_ticks = ticks
  @total = total
  @best = plan
}

pub fn Progress.raise_floor(edit self, floor: i128) { @floor = max(@floor, floor) }

pub fn Progress.is_done(self) -> Bool {
  @best is not none and is_close_enough(@total, @floor, @slack)
}

pub fn is_close_enough(total: i128, floor: i128, slack: Slack) -> Bool {
  100 * total <= (100 + i128(slack)) * floor
}

// Whether there's still a plan if there was one, and it's no slower.
pub spec fn Progress.is_as_good_as(self, earlier: Progress) -> Bool {
  @slack == earlier.slack
    and (earlier.best is none or (@best is not none and @total <= earlier.total))
}
