// Checks that no gap limit makes a small plan slow, and that answers of out of reach don't pay for
// that. Each time is compared with another from the same machine. timed.sh runs it.

import forecaster { Chunk, Forecaster, Run }
import random
import unix
import ./helpers { Mismatch, TooSlow }

const backup_count = 10_000
const gap_limits: List<Int> = [3650, 365, 52, 31, 16, 13, 7, 4, 3, 2, 1]

// Other scripts run beside this one, so it counts only its own time.
fn cpu_nanos() -> Int { unix.Process.read_clock(:thread) }

// Returns the time of `work` as a percentage of that of `base`. A shared machine's speed drifts, so
// they take turns, and this is the median.
fn percent_time<E>(base: fn() fails E, work: fn() fails E) -> Int fails E {
  var percents = List<Int>()
  for _ in 0..7 {
    start = cpu_nanos()
    base()
    middle = cpu_nanos()
    work()
    percents.push(100 * (cpu_nanos() - middle) / (middle - start))
  }

  percents.sorted()[percents.size / 2]
}

// Draws a few chunks that can all be freed within the limit, and may draw going backups before
// each. Some are just over a limit apart, so that one run of the greatest length blocks the next.
fn check_small_plan(edit rng: random.Rng, gap_limit: Int) {
  var chunks = List<Chunk>(), going = List<Int>(), first = rng.below(2) * rng.below(2000)
  for _ in 0..1 + rng.below(3) {
    others = 1 + rng.below(min(gap_limit, 4))
    end = first + others + rng.below(2) * rng.below(gap_limit - others + 1)
    if end >= backup_count { break }

    for backup in first..end - others { going.push(backup) }
    chunks.push(Chunk { size: 1, first, last: end - 1 })
    first = max(end + 1, first + gap_limit + rng.below(2) * rng.below(100))
  }

  backups = Forecaster.new(backup_count, chunks)
  (wanted, protected) = (chunks.size, [backup_count - 1])
  question = "{chunks}, with {going.size} going and a gap limit of {gap_limit}"
  expected = backups.plan(wanted, protected, going: going)
  if backups.plan(wanted, protected, gap_limit, going) != expected { fail Mismatch { question } }

  percent = percent_time(
    () => { _ = backups.plan(wanted, protected, none, going) },
    () => { _ = backups.plan(wanted, protected, gap_limit, going) },
  )

  if percent > 300 {
    fail TooSlow { question, took: "{percent}% of the time with no limit" }
  }
}

// Finding the most that can be freed takes a price for each run that the limit allows.
fn check_out_of_reach(edit rng: random.Rng, gap_limit: Int) {
  backups = Forecaster.new(backup_count, List.filled_by(backup_count, last => Chunk {
    size: 1,
    first: max(last - rng.below(99), 0),
    last,
  }))

  question = "every byte, with a gap limit of {gap_limit}"
  percent = percent_time(
    () => {
      if highest_price(backups, gap_limit) == 0 { fail Mismatch { question } }
    },
    () => {
      :out_of_reach(_) = backups.plan(backups.total_bytes, [], gap_limit)
        else fail Mismatch { question }
    },
  )

  if percent > 200 {
    fail TooSlow { question, took: "{percent}% of the time to price each run" }
  }
}

fn highest_price(backups: Forecaster, gap_limit: Int) -> Int {
  var most = 0
  for first in 0..backup_count {
    for last in first..min(first + gap_limit, backup_count) {
      most = max(most, backups.freed_by(Run { first, last }))
    }
  }

  most
}

pub fn check_all() {
  var rng = random.new(1)
  for gap_limit in gap_limits {
    for _ in 0..20 { check_small_plan(edit rng, gap_limit) }
  }

  for gap_limit in [31, 52, 200] { check_out_of_reach(edit rng, gap_limit) }
}
