// Why numbering only the other backups accounts for each going one, once.

part of forecaster

// first_backups' result, in terms of the caller's list.
spec fn are_firsts_for(firsts: [Size], going: [Int]) -> Bool {
  opaque

  (every backup in going { 0 <= backup < backups_in(firsts) })
    and every backup in 0..backups_in(firsts) { is_other(firsts, backup) == not going.has(backup) }
}

spec fn going_count(firsts: [Size]) -> Int { backups_in(firsts) - (firsts.size - 2) }

spec fn going_runs_fit(firsts: [Size], gap_limit: Int) -> Bool {
  every start in 0..firsts.size - 1 { firsts[start + 1] - 1 - firsts[start] <= gap_limit }
}

// The runs of length 0 are just the runs of going backups.
proof fn empty_runs_keep_to_limit(firsts: [Size], going: [Int], gap_limit: Int) {
  require are_firsts(firsts, backups_in(firsts)), are_firsts_for(firsts, going), gap_limit >= 1
  require every first in going { not are_all_going(first, first + gap_limit, going) }

  claim going_runs_fit(firsts, gap_limit)

  prove every start in 0..firsts.size - 1 {
    are_all_going(firsts[start], firsts[start + 1] - 2, going)
  }

  if not going_runs_fit(firsts, gap_limit) {
    prove any start in 0..firsts.size - 1 {
      going.has(firsts[start]) and are_all_going(firsts[start], firsts[start] + gap_limit, going)
    }
  }
}

// Before the other backup that's numbered `other`, a set has its others and all of the going ones.
proof fn going_adds_to_count(set: [Run], firsts: [Size], other: Int) {
  spec end = first_at(firsts, other + 1) - 1

  require are_firsts(firsts, backups_in(firsts)), 0 <= other < firsts.size - 1
  require has_going(set, firsts, backups_in(firsts))

  claim deleted_count(set, end)
    == count_from(set, firsts, 0) - count_from(set, firsts, other) + end - other

  run_adds_to_count(set, firsts[other], end)
  if other > 0 { going_adds_to_count(set, firsts, other - 1) }
}

proof fn run_adds_to_count(set: [Run], first: Int, end: Int) {
  require 0 <= first <= end, every backup in first..end { runs.covers(set, backup) }

  claim deleted_count(set, end) == deleted_count(set, first) + end - first

  if first < end { run_adds_to_count(set, first, end - 1) }
}
