// Limits a search's work. Running out is a failure, while finding that there's no plan is a result,
// so a search can't mistake one for the other unless it catches the failure.

pub type Budget { pub readonly steps_left: Size }

pub data OutOfBudget {}

pub fn Budget.new(steps: Size) -> Budget { Budget { steps_left: steps } }

// Call this before the work that it pays for, so that a huge allocation is never attempted.
pub fn Budget.spend(edit self, steps: Int) fails OutOfBudget {
  require steps >= 0
  claim fails == (steps > old @steps_left)
  claim if succeeds { @steps_left == old @steps_left - steps }

  if steps > @steps_left { fail OutOfBudget {} }
  @steps_left -= steps
}

// Whether some spending was refused during the call that a claim is about.
pub spec fn has_run_out() -> Bool { Budget.spend failed OutOfBudget {} }
