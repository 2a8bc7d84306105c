// 0 and 1 wait for each other, 1 also waits for 2, and 3 waits for 0.
const sample: List<List<Int>> = [[1], [0, 2], [], [0]]

test "effects share a component just if they're in one loop" {
  components = components_of(sample)
  expect components[0] == components[1] and Set.of(components).size == 3
  expect components_of([]).is_empty()
}

test "the check refuses a loop that's split, and a component with an outsider" {
  expect are_the_components(sample, [1, 1, 0, 2])
  expect not are_the_components(sample, [2, 1, 0, 3])
  expect not are_the_components(sample, [0, 0, 0, 1])
  expect not are_the_components(sample, [1, 1, 0, 1])
  expect not are_the_components([[], []], [0, 0])
}
