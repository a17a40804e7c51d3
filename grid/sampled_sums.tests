import random

fn expect_sums(weights: [Int]) {
  sums = SampledSums.of(weights, weight => weight)
  for position in 0..=weights.size {
    expect sums.sum_before(position) == weights[..position].sum()
  }
}

test "it gives the sum before each position" (weights: List<u32>) {
  expect_sums(weights.map(weight => Int(weight)))
}

test "every width, in lists that end at and around a block's edge" {
  size = each(0, 1, 63, 64, 65, 128, 200)
  var rng = random.new(1)
  for bits in 0..=55 { expect_sums(List.filled_by(size, _ => rng.below(1 << bits))) }
}

test "the largest total is exact, wherever its one huge weight is" {
  var weights = List.filled(130, 1)
  weights[each(0..130)] = Int.max_value() - 129
  expect_sums(weights)
}

test "a huge weight widens only its own block" {
  var weights = List.filled(640, 1)
  weights[70] = 1 << 50
  widths = SampledSums.of(weights, weight => weight).samples.map(sample => Int(sample.width))
  expect widths == [6, 51, 6, 6, 6, 6, 6, 6, 6, 6, 0]
}
