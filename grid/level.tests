import random

// The entries are added twice, to show that a section doesn't depend on the one before it.
fn expect_sums_and_counts(entries: [Entry]) {
  var level = Level.new(0, 0)
  level.add_section(entries)
  second_start = level.end()
  level.add_section(entries)
  level.finish()

  for start in [0, second_start] {
    for digit in 0..radix {
      var sums: List<Int> = [0], counts: List<Int> = [0]
      for at, entry in entries {
        sums.push(sums[at] + if entry.row <= digit { entry.weight } else { 0 })
        counts.push(counts[at] + Int(entry.row == digit))
      }

      for at in 0..=entries.size {
        middle = min(at / 32 * 32 + 16, entries.size)
        expect level.weight_before(start + at, digit) == sums[at]
        expect level.count_from_middle(start + at, digit) == counts[at] - counts[middle]
      }
    }
  }
}

test "it gives the sum and the count at each position" (drawn: List<(Digit, u32)>) {
  expect_sums_and_counts(drawn.map(((row, weight)) => Entry { row, weight }))
}

test "every width, in lists that end at and around a block's middle and edge" {
  size = each(0, 1, 15, 16, 17, 63, 64, 65, 128, 200)
  var rng = random.new(1)
  for bits in 0..=55 {
    expect_sums_and_counts(List.filled_by(size, _ => Entry {
      row: rng.below(radix),
      weight: rng.below(1 << bits),
    }))
  }
}

test "bitmaps that are all ones or all zeros" {
  expect_sums_and_counts(List.filled(each(127, 128, 129, 500), Entry {
    row: each(0, 15),
    weight: 1,
  }))
}

test "the largest total is exact, wherever its one huge weight is" {
  var entries = List.filled_by(130, at => Entry { row: at % radix, weight: 1 })
  entries[each(0..130)].weight = Int.max_value() - 129
  expect_sums_and_counts(entries)
}
