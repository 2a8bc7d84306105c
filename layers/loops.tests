// 0 and 1 wait for each other, 1 also waits for 2, and 3 waits for 0.
const waits: List<List<Int>> = [[1], [0, 2], [], [0]]

test "effects share a group just if they're in one loop" {
  groups = group(waits)
  expect groups[0] == groups[1] and Set.of(groups).size == 3
  expect group([]).is_empty()
}

test "the check refuses a loop that's split, and a group with an outsider" {
  expect is_grouped_by_loop(waits, [1, 1, 0, 2])
  expect not is_grouped_by_loop(waits, [2, 1, 0, 3])
  expect not is_grouped_by_loop(waits, [0, 0, 0, 1])
  expect not is_grouped_by_loop(waits, [1, 1, 0, 1])
  expect not is_grouped_by_loop([[], []], [0, 0])
}
