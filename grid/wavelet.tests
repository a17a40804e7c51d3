import random

fn plain_weight_below(entries: [Entry], limit: Int) -> Int {
  entries.sum(entry => if entry.row < limit { entry.weight } else { 0 })
}

type Built { wavelet: Wavelet, start: Size }

// The entries are put after another section, which mustn't affect them.
fn Built.new(entries: [Entry], max_limit: Size) -> Built {
  require entries.sum(entry => i128(entry.weight)) <= max_total

  var wavelet = Wavelet.new(u64(max_limit).bit_width().ceil_div(digit_bits), 0, 0)
  var other = entries.reversed(), own = copy entries
  _ = wavelet.add_section(edit other)
  start = wavelet.add_section(edit own)
  wavelet.finish()
  Built { wavelet, start }
}

fn Built.weight_below(self, start: Size, end: Size, limit: Size) -> Int {
  if limit == 0 { return 0 }
  @wavelet.weight_up_to(@start, @start + end, limit - 1)
    - @wavelet.weight_up_to(@start, @start + start, limit - 1)
}

// Each weight is a different power of two, so a total shows exactly which entries were counted.
test "every range and limit of a short list" (seed: u64) {
  var rng = random.new(seed)
  max_limit = 1 + rng.below(9)
  entries = List.filled_by(rng.below(12), i => Entry { row: rng.below(max_limit), weight: 1 << i })
  wavelet = Built.new(entries, max_limit)
  for end in 0..=entries.size {
    for start in 0..=end {
      for limit in 0..=max_limit {
        expected = plain_weight_below(entries[start..end], limit)
        expect wavelet.weight_below(start, end, limit) == expected
      }
    }
  }
}

test "a list of many blocks, with rows up to and around a power of two" {
  max_limit = each(1, 2, 255, 256, 257, 1 << 40)
  var rng = random.new(1)
  entries = List.filled_by(1024, _ => {
    Entry { row: rng.below(max_limit), weight: rng.below(1 << rng.below(50)) }
  })

  wavelet = Built.new(entries, max_limit)
  expect wavelet.weight_below(0, entries.size, max_limit) == entries.sum(entry => entry.weight)
  for _ in 0..500 {
    end = rng.below(entries.size + 1)
    start = rng.below(end + 1)
    limit = rng.below(max_limit + 1)
    expect wavelet.weight_below(start, end, limit) == plain_weight_below(entries[start..end], limit)
  }
}

expect Built.new([], 0).weight_below(0, 0, 1) == 0
