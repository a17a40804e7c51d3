import random

fn expect_counts(bits: [Bool]) {
  row = BitRow.of(bits, bit => bit)
  for position in 0..=bits.size {
    expect row.ones_before(position) == bits[..position].count(bit => bit)
  }
}

test "it counts the ones before each position" (bits: List<Bool>) { expect_counts(bits) }

test "rows that end at and around a block's edge" {
  size = each(0, 1, 63, 64, 65, 127, 128, 129, 500)
  var rng = random.new(1)
  expect_counts(List.filled(size, true))
  expect_counts(List.filled(size, false))
  expect_counts(List.filled_by(size, _ => rng.below(2) == 1))
}
