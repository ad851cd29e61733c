// The movers of a draft that may still clash, and the effort that has gone into each. A draft adds
// every mover that it plans again, so one of the two in each clash is always waiting here.

pub type Suspects {
  queue: Deque<Int>,
  is_queued: List<Bool>,  // For each mover.
  efforts: List<Effort>,  // For each mover.
}

// How many revisions around a mover have failed in a row, and the steps that all of them have
// taken.
type Effort { failures: Int = 0, steps: Int = 0 }

// This was tuned on the benchmark.
const failures_until_stubborn = 3

pub fn Suspects.new(mover_count: Size) -> Suspects {
  Suspects {
    queue: Deque(),
    is_queued: List.filled(mover_count, false),
    efforts: List.filled(mover_count, Effort {}),
  }
}

// A mover that's already waiting keeps its place.
pub fn Suspects.add(edit self, movers: [Int]) {
  for mover in movers {
    if not replace(edit @is_queued[mover], true) { @queue.push_back(mover) }
  }
}

// Takes the mover that has waited longest.
pub fn Suspects.pop(edit self) -> Int? {
  mover = try @queue.pop_front()
  @is_queued[mover] = false
  mover
}

// Whether so many revisions around a mover have failed that it needs a stronger remedy.
pub fn Suspects.is_stubborn(self, mover: Int) -> Bool {
  @efforts[mover].failures >= failures_until_stubborn
}

pub fn Suspects.count_failure(edit self, mover: Int) { @efforts[mover].failures += 1 }

pub fn Suspects.forget_failures(edit self, movers: [Int]) {
  for mover in movers { @efforts[mover].failures = 0 }
}

pub fn Suspects.count_steps(edit self, mover: Int, steps: Int) { @efforts[mover].steps += steps }

pub fn Suspects.steps_spent_on(self, mover: Int) -> Int { @efforts[mover].steps }
