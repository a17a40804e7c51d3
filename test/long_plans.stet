// Checks plans for a year of nightly backups or far more, and that they come in good time.
// timed.sh runs it.

import forecaster { Builder, Chunk, Forecaster, Plan, Run }
import ./helpers { Mismatch, TooSlow, deletes }

// Each backup has 1 byte to itself and shares 10 with the next, so a run of n frees 11n - 10.
fn chain(backup_count: Size) -> Forecaster {
  var builder = Builder.new(backup_count)
  for last in 0..backup_count {
    builder.add(Chunk { size: 1, first: last, last })
    if last > 0 { builder.add(Chunk { size: 10, first: last - 1, last }) }
  }

  builder.build()
}

// Returns runs of one length, with a single survivor after each.
fn spaced_runs(start: Int, length: Int, count: Size) -> List<Run> {
  List.filled_by(count, at => {
    first = start + at * (length + 1)
    Run { first, last: first + length - 1 }
  })
}

data Account {
  backups: Forecaster,
  protected: List<Int> = [],
  gap_limit: Int? = none,
  going: List<Int> = [],
  time_limit: Duration,
}

fn Account.check(self, wanted: Int, expected: Plan) {
  question = "the plan that frees {wanted} bytes of {@backups.backup_count} backups"
  start = Clock.monotonic()
  if @backups.plan(wanted, @protected, @gap_limit, @going) != expected {
    fail Mismatch { question }
  }

  time = Clock.monotonic() - start
  if time >= @time_limit { fail TooSlow { question, took: "{time}" } }
}

pub fn check_all() {
  year = Account { backups: chain(365), time_limit: 100ms }
  year.check(4005, deletes([Run { first: 0, last: 364 }], 4005))

  monthly = Account {
    backups: chain(3650),
    protected: List.filled_by(122, month => 30 * month),
    time_limit: 2s,
  }

  monthly.check(
    30_901,
    deletes(spaced_runs(1, 29, 100) + [Run { first: 3001, last: 3001 }], 30_901),
  )
  monthly.check(1_000_000, :out_of_reach(37_588))
  monthly.check(
    37_588,
    deletes(spaced_runs(1, 29, 121) + [Run { first: 3631, last: 3649 }], 37_588),
  )

  limited = Account { backups: chain(3650), gap_limit: 31, time_limit: 2s }
  limited.check(37_747, :out_of_reach(37_746))
  limited.check(
    37_746,
    deletes(spaced_runs(0, 31, 114) + [Run { first: 3648, last: 3649 }], 37_746),
  )

  unlimited = Account { backups: chain(3650), time_limit: 1m }
  unlimited.check(40_141, :out_of_reach(40_140))
  unlimited.check(40_140, deletes([Run { first: 0, last: 3649 }], 40_140))

  // One going backup leaves the most to decide, so it's the slowest list.
  Account { ..year, going: [100] }.check(4005, deletes([Run { first: 0, last: 364 }], 4005))
  Account { ..monthly, going: [3649] }.check(
    30_901,
    deletes(spaced_runs(1, 29, 100) + [Run { first: 3649, last: 3649 }], 30_901),
  )
  Account { ..unlimited, going: [100] }.check(
    40_140,
    deletes([Run { first: 0, last: 3649 }], 40_140),
  )

  // Backup 31 can't be the first survivor now, so each survivor is one backup older.
  shifted = Account { ..limited, going: [31] }
  shifted.check(37_747, :out_of_reach(37_746))
  shifted.check(
    37_746,
    deletes(spaced_runs(0, 30, 1) + spaced_runs(31, 31, 113) + spaced_runs(3647, 3, 1), 37_746),
  )

  // The odd backups free 1,825 bytes, and each even one that joins two of them frees 21 more.
  thinned = Account { ..unlimited, going: List.filled_by(1825, at => 2 * at + 1) }
  thinned.check(1825, deletes(spaced_runs(1, 1, 1825), 1825))
  thinned.check(22_825, deletes(spaced_runs(1, 2001, 1) + spaced_runs(2003, 1, 824), 22_825))

  // A small plan doesn't pay for all of the long runs that the limit allows.
  long = Account { backups: chain(100_000), protected: [99_999], gap_limit: 3650, time_limit: 2s }
  long.check(1, deletes([Run { first: 0, last: 0 }], 1))
  Account { ..long, going: List.filled_by(12, backup => backup) }.check(
    123,
    deletes([Run { first: 0, last: 12 }], 133),
  )
}
