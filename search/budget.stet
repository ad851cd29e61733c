// Limits a search's work. Running out is a failure, while finding that there's no plan is a result,
// so a search can't mistake one for the other unless it catches the failure.

// A search can see what it has spent, but not its limit. So it takes the same steps whatever the
// limit is, and a larger one can't change an answer. It's unique so that no work is charged to a
// copy.
pub unique type Budget { limit: Size, pub readonly spent: Size }
  claim @spent <= @limit

pub data OutOfBudget {}

pub fn Budget.new(steps: Size) -> Budget {
  claim result.steps_left() == steps

  Budget { limit: steps, spent: 0 }
}

// Call this before the work that it pays for, so that a huge allocation is never attempted.
pub fn Budget.spend(edit self, steps: Int) fails OutOfBudget {
  require steps >= 0
  claim fails == (steps > (old self).steps_left())
  claim if succeeds { @steps_left() == (old self).steps_left() - steps }

  if steps > @limit - @spent { fail OutOfBudget {} }
  @spent += steps
}

// Lets some work spend up to `steps` of this budget. If it needs more, they're all spent and this
// returns none. So if it was this budget that ran out, the call fails, and the caller can't go on
// in a way that depends on the limit.
pub fn Budget.within<T: Owned>(
  edit self,
  steps: Int,
  work: fn(edit Budget) -> T fails OutOfBudget,
) -> T? fails OutOfBudget {
  require steps >= 0

  var portion = Budget { limit: min(steps, @limit - @spent), spent: 0 }
  answer = work(edit portion) catch _ {
    @spend(steps)
    return none
  }

  @spend(portion.spent)
  answer
}

pub spec fn Budget.steps_left(self) -> Int { @limit - @spent }

// Whether at least this many steps have been spent since an earlier state of the budget.
pub spec fn Budget.has_paid(self, earlier: Budget, steps: Int) -> Bool {
  @steps_left() <= earlier.steps_left() - steps
}

// Whether some spending was refused during the call that a claim is about.
pub spec fn has_run_out() -> Bool { Budget.spend failed OutOfBudget {} }
