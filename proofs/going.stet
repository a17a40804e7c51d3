// Why numbering only the other backups accounts for each going one, once.

part of forecaster

// What Starts.new claims of the other backups, in terms of the caller's list.
spec fn skips_going(starts: Starts, going: [Int]) -> Bool {
  opaque

  (every backup in going { 0 <= backup < starts.backup_count })
    and every backup in 0..starts.backup_count { starts.is_other(backup) == not going.has(backup) }
}

spec fn going_count(starts: Starts) -> Int { starts.backup_count - starts.other_count }

// check_plan's test of the going backups is what Starts.new needs.
proof fn accepted_runs_fit(is_going: [Bool], going: [Int], gap_limit: Int?) {
  require are_marks_of(is_going, going, is_going.size)
  require if gap_limit is some(limit) {
    limit >= 1 and every first in going { not are_all_going(first, first + limit, going) }
  }

  claim going_runs_fit(is_going, gap_limit)
}

// Before the other backup that's numbered `other`, a set has its others and all of the going ones.
proof fn going_adds_to_count(set: [Run], starts: Starts, other: Int) {
  spec end = starts.backup_of(other)

  require 0 <= other < starts.size, has_going(set, starts, starts.backup_count)

  claim deleted_count(set, end)
    == count_from(set, starts, 0) - count_from(set, starts, other) + end - other

  run_adds_to_count(set, starts.first_backup(other), end)
  if other > 0 { going_adds_to_count(set, starts, other - 1) }
}

proof fn run_adds_to_count(set: [Run], first: Int, end: Int) {
  require 0 <= first <= end, every backup in first..end { runs.covers(set, backup) }

  claim deleted_count(set, end) == deleted_count(set, first) + end - first

  if first < end { run_adds_to_count(set, first, end - 1) }
}
