import ./design { Weight }

fn split(weights: [Weight], counts: [Int]) -> SplitCheck {
  check_split(weights.map(weight => Version { name: "v", weight }), counts, 0.001)
}

test "the split is judged against the planned weights" {
  expect split([1, 1], [60, 40]) == SplitCheck { p_value: 0.045500264, passed: true }
  expect split([2, 1, 1], [510, 230, 260]).p_value == 0.332871084
  expect split([9, 1], [900, 100]) == SplitCheck { p_value: 1, passed: true }
  expect not split([9, 1], [100, 900]).passed and not split([9, 1], [500, 500]).passed
}

test "of 10,000 visitors in an even split, 5,165 on one side is too many" {
  expect split([1, 1], [5_164, 4_836]).passed and not split([1, 1], [5_165, 4_835]).passed
}

test "a version that nobody saw fails, unless nobody has seen any" {
  expect not split([1, 1, 1], [50, 50, 0]).passed and split([1, 1], [0, 0]).passed
}

test "crossovers may reach their limit, but not pass it" {
  expect check_crossover(1, 100, 0.01).passed and not check_crossover(1, 99, 0.01).passed
  expect check_crossover(0, 0, 0).passed and not check_crossover(1, 1_000_000, 0).passed
}
