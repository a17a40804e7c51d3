import random

// Tries each backup from start to end in turn.
fn plain_joined(runs: [Run], start: Int, end: Int) -> List<Run> {
  var whole = List<Run>()
  for backup in start..end {
    if not runs.any(run => run.first <= backup <= run.last) { continue }

    if edit whole.last() is some(latest) and latest.last == backup - 1 {
      latest.last = backup
    } else {
      whole.push(Run { first: backup, last: backup })
    }
  }

  whole
}

test "runs are joined alike on both sides of the ranked sort's limits" {
  count = each(0, 1, 2, 50, max_ranked, max_ranked + 1, 200)
  start = each(0, (1 << 31) / max_ranked - 20, 1 << 55)
  spread = each(20, 21, 500)
  var rng = random.new(count + spread)
  runs = List.filled_by(count, _ => {
    first = start + rng.below(spread)
    Run { first, last: first + rng.below(1 + rng.below(10)) }
  })

  expect joined(runs) == plain_joined(runs, start, start + spread + 10)
}
