// Divides the numbers from 0 into parts, which can be joined.

pub type Partition { labels: List<Int> }

// Each number starts in a part of its own.
pub fn Partition.new(size: Size) -> Partition {
  claim every a in 0..size {
    every b in 0..size { result.joins(a, b) == (a == b) }
  }

  Partition { labels: List.filled_by(size, i => Int(i)) }
}

pub fn Partition.join(edit self, a: Int, b: Int) {
  claim every x: Int {
    every y: Int {
      @joins(x, y)
        == ((old self).joins(x, y)
          or (((old self).joins(x, a) or (old self).joins(x, b))
            and ((old self).joins(y, a) or (old self).joins(y, b))))
    }
  }

  (kept, dropped) = (@labels[a], @labels[b])
  for edit label in @labels {
    if label == dropped { label = kept }
  }
}

pub fn Partition.are_together(self, a: Int, b: Int) -> Bool { @labels[a] == @labels[b] }

// Those of some numbers that share a part with this one.
pub fn Partition.part_of(self, member: Int, among: [Int]) -> List<Int> {
  claim @is_part(result, member, among)

  among.filter(other => @are_together(other, member))
}

pub spec fn Partition.joins(self, a: Int, b: Int) -> Bool { @label_of(a) == @label_of(b) }

pub spec fn Partition.is_part(self, part: [Int], member: Int, among: [Int]) -> Bool {
  part == among.filter(other => @joins(other, member))
}

spec fn Partition.label_of(self, member: Int) -> Int? { @labels.get(member) }
