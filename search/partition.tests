test "joining two numbers joins their whole parts" {
  var partition = Partition.new(5)
  all = [0, 1, 2, 3, 4]
  partition.join(3, 0)
  partition.join(1, 4)
  expect partition.part_of(0, all) == [0, 3]
  partition.join(0, 4)
  expect partition.part_of(1, all) == [0, 1, 3, 4] and partition.part_of(2, all) == [2]
  expect partition.part_of(1, [2, 3]) == [3]
}
