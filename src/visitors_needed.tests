import ./design { Weight }

fn needed(weights: [Weight], counted: [Int], min_visitors: Int = 100) -> Int {
  fewest(weights.map(weight => Version { name: "v", weight }), counted, min_visitors)
}

test "the version that takes longest to fill decides, and a part of a visitor is rounded up" {
  expect needed([1, 1], [60, 90]) == 80 and needed([1, 1], [100, 130]) == 0
  expect needed([9, 1], [450, 50]) == 500 and needed([9, 1], [50, 100]) == 56
  expect needed([9, 1], [10, 90]) == 100 and needed([9, 1], [9, 90]) == 102
}

test "a number above a billion is shown as a billion, however large it is" {
  expect needed([1, 1], [1, 1], 500_000_000) == 999_999_998
  expect needed([1, 1], [0, 0], 500_000_000) == 1_000_000_000
  expect needed([1, 1], [0, 0], 500_000_001) == 1_000_000_000

  var weights = List<Weight>.filled(20, 1_000_000)
  weights[19] = each(1, 1_000_000)
  expect needed(weights, List.filled(20, 0), Int.max_value()) == 1_000_000_000
}

type Few = u8 where it < 30
type Light = u8 where 1 <= it <= 9
type Arms = List<(Light, Few)> where 2 <= it.size <= 5

test "it's the first number whose shares bring every version up to the minimum" (
  arms: Arms,
  min_visitors: Few,
) {
  (weights, counted) = (arms.map(arm => Weight(arm.0)), arms.map(arm => Int(arm.1)))
  whole = arms.sum(arm => Int(arm.0))
  var more = 0
  while arms.any(((weight, has)) => has + more * weight / whole < min_visitors) { more += 1 }
  expect needed(weights, counted, min_visitors) == more
}
