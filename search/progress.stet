// What a search with slack has to show for its work, whenever its budget runs out.

import ../problem { Problem }
import ../rules { is_floor, total_duration }
import ./budget { Budget }
import ./itinerary { Itinerary, longest_of, paths_of, total_of }
import ./kept { Kept, is_free_floor }

pub type Slack = Int where it >= 0

// Writing out the best plan is paid for as it's found, so it can be given when no steps are left.
pub type Progress {
  pub readonly slack: Slack,
  pub readonly kept: Kept,
  pub readonly best: List<Itinerary>?,  // For the free movers.
  pub readonly floor: i128,             // For every plan, even one that reroutes a kept mover.
  pub readonly free_floor: i128,        // For the free movers' total, around the kept ones.
  pub readonly total: i128,             // The best plan's, with the kept movers.
  pub readonly paid_ticks: Int,         // This many ticks of each mover's path have been paid for.
}
  claim if @best is some(plan) {
    @total == @kept.total + total_duration(paths_of(plan))
      and every itinerary in plan { itinerary.path().size <= @paid_ticks }
      and @kept.tick_count <= @paid_ticks
  }

pub fn Progress.new(slack: Slack, take kept: Kept) -> Progress {
  Progress { slack, kept, best: none, floor: 0, free_floor: 0, total: 0, paid_ticks: 0 }
}

// Takes a valid plan for the free movers if it's the best so far. Only the last one taken is ever
// written out, so it pays just for the ticks that no earlier one had.
pub fn Progress.offer(edit self, take plan: List<Itinerary>, edit budget: Budget) {
  spec mover_count = (old plan).size + (old @kept).count()
  claim @is_as_good_as(old self) and @has_floors_of(old self)
  claim if succeeds {
    @best is not none and @total <= @kept.total + total_duration(paths_of(old plan))
  }

  // It pays for each new tick of each mover, and no more.
  claim if succeeds {
    @paid_ticks >= old @paid_ticks
      and budget.steps_left()
        == (old budget).steps_left() - mover_count * (@paid_ticks - old @paid_ticks)
  }

  claim if fails {
    any path in paths_of(old plan) + @kept.paths {
      (old budget).steps_left() < mover_count * (path.size - old @paid_ticks)
    }
  }

  total = @kept.total + total_of(plan)
  if @best is not none and total >= @total { return }

  ticks = max(@kept.tick_count, longest_of(plan))
  if ticks > @paid_ticks {
    for _ in 0..plan.size + @kept.count() { budget.spend(ticks - @paid_ticks) }
    @paid_ticks = ticks
  }

  @total = total
  @best = plan
}

pub fn Progress.raise_floor(edit self, floor: i128) { @floor = max(@floor, floor) }

pub fn Progress.raise_free_floor(edit self, floor: i128) { @free_floor = max(@free_floor, floor) }

// Whether the best plan is close enough, or as quick as the kept paths allow.
pub fn Progress.is_done(self) -> Bool {
  @best is not none and (is_close_enough(@total, @floor, @slack) or @is_known_best(@total))
}

// Whether the floors show that the kept paths allow no total below this one.
pub fn Progress.is_known_best(self, total: i128) -> Bool {
  total <= @floor or total <= @kept.total + @free_floor
}

pub fn is_close_enough(total: i128, floor: i128, slack: Slack) -> Bool {
  100 * total <= (100 + i128(slack)) * floor
}

// Whether there's still a plan if there was one, and it's no slower.
pub spec fn Progress.is_as_good_as(self, earlier: Progress) -> Bool {
  @slack == earlier.slack
    and identical(@kept, earlier.kept)
    and (earlier.best is none or (@best is not none and @total <= earlier.total))
}

pub spec fn Progress.has_true_floors(self, problem: Problem) -> Bool {
  is_floor(problem, @floor) and is_free_floor(problem, @kept, @free_floor)
}

pub spec fn Progress.has_floors_of(self, earlier: Progress) -> Bool {
  @floor == earlier.floor and @free_floor == earlier.free_floor
}
