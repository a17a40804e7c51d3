import random

test "the search takes linear time, whatever the length of the run that it finds" {
  length = each(1, 50_000, 100_000)
  found = shortest_run(List.filled(100_000, false), (first, last) => last - first + 1 >= length)
  expect found == Run { first: 0, last: length - 1 }
}

// Each window is then a better run than the one before, as when all the bytes are in one backup.
// With this many backups, a quadratic search would run into the test's time limit.
test "the search takes linear time when it improves at every backup" {
  heavy = each(500_000, 999_999)
  found = shortest_run(List.filled(1_000_000, false), (first, last) => first <= heavy <= last)
  expect found == Run { first: heavy, last: heavy }
}

// Slides the window one backup at a time, and prices it at each.
fn plain_shortest_run(is_protected: [Bool], frees_enough: pure fn(Int, Int) -> Bool) -> Run? {
  var best: Run? = none, first = 0
  for last in 0..is_protected.size {
    if is_protected[last] {
      first = last + 1
      continue
    }

    if best is some(run) { first = max(first, last - (run.last - run.first) + 1) }

    start = first
    while first <= last and frees_enough(first, last) { first += 1 }

    if first > start { best = Run { first: first - 1, last } }
  }

  best
}

test "looking ahead misses no run, in level, rising or spiky histories" (seed: u64) {
  var rng = random.new(seed), sums: List<Int> = [0]
  (count, slope, spike_gap) = (rng.below(400), rng.below(2), 1 << rng.below(9))
  for backup in 0..count {
    spike = if rng.below(spike_gap) == 0 { rng.below(1000) } else { 0 }
    sums.push(sums[backup] + rng.below(3) + slope * backup + spike)
  }

  protected_gap = 2 << rng.below(10)
  is_protected = List.filled_by(count, _ => rng.below(protected_gap) == 0)
  for halvings in 0..10 {
    wanted = sums[count] >> halvings
    expect shortest_run(is_protected, (first, last) => sums[last + 1] - sums[first] >= wanted)
      == plain_shortest_run(is_protected, (first, last) => sums[last + 1] - sums[first] >= wanted)
  }
}
