// Divides the numbers from 0 into parts, which can be joined.

pub type Partition { labels: List<Int> }

// Each number starts in a part of its own.
pub fn Partition.new(size: Size) -> Partition {
  Partition { labels: List.filled_by(size, i => Int(i)) }
}

pub fn Partition.join(edit self, a: Int, b: Int) {
  for member in @part_of(b) { @labels[member] = @labels[a] }
}

// The numbers that share a part with this one, in order, including itself.
pub fn Partition.part_of(self, member: Int) -> List<Int> {
  var part = List<Int>()
  for other, label in @labels {
    if label == @labels[member] { part.push(other) }
  }

  part
}
