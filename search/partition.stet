// Divides the numbers from 0 into parts, which can be joined.

pub type Partition { labels: List<Int> }

// Each number starts in a part of its own.
pub fn Partition.new(size: Size) -> Partition {
  Partition { labels: List.filled_by(size, i => Int(i)) }
}

pub fn Partition.join(edit self, a: Int, b: Int) {
  (kept, dropped) = (@labels[a], @labels[b])
  for edit label in @labels {
    if label == dropped { label = kept }
  }
}

pub fn Partition.are_together(self, a: Int, b: Int) -> Bool { @labels[a] == @labels[b] }

// Those of some numbers that share a part with this one.
pub fn Partition.part_of(self, member: Int, among: [Int]) -> List<Int> {
  among.filter(other => @are_together(other, member))
}
