// The checks on the backups and runs that a caller names.

part of forecaster

// Makes all of a plan's refusals. Returns whether each backup is protected, and whether it's going.
fn check_plan(
  backup_count: Size,
  protected: [Int],
  gap_limit: Int?,
  going: [Int],
) -> (List<Bool>, List<Bool>) fails Invalid {
  claim succeeds == can_plan(backup_count, protected, gap_limit, going)
  claim if fails problem {
    is_fault_of_plan(problem, backup_count, protected, gap_limit, going)
  }

  claim if succeeds {
    are_marks_of(result.0, protected, backup_count) and are_marks_of(result.1, going, backup_count)
  }

  is_protected = mark_backups(protected, backup_count)
  is_going = mark_backups(going, backup_count)
  if gap_limit is some(limit) and limit < 1 { fail :gap_limit_below_one(limit) }

  for backup in going {
    if is_protected[backup] { fail :going_but_protected(backup) }
  }

  if gap_limit is some(limit) and not going.is_empty() {
    check_going_runs(is_going, limit, proof_only(going))
  }

  (is_protected, is_going)
}

// No plan can keep to a gap limit that the going backups break by themselves.
fn check_going_runs(is_going: [Bool], gap_limit: Int, going: ProofOnly<[Int]>) fails Invalid {
  proved require gap_limit >= 1, are_marks_of(is_going, going, is_going.size)

  claim succeeds == every first in going { not are_all_going(first, first + gap_limit, going) }
  claim if fails problem {
    problem is :going_over_gap_limit(run)
      and are_all_going(run.first, run.last, going)
      and run.last - run.first + 1 > gap_limit
  }

  var first = 0
  for end in 0..is_going.size + 1 {
    // The backups in first..end are going, and no earlier run of going ones is too long.
    invariant 0 <= first <= end and are_all_going(first, end - 1, going)
    invariant every from in 0..first { not are_all_going(from, from + gap_limit, going) }

    if is_going.get(end) == true { continue }
    if end - first > gap_limit { fail :going_over_gap_limit(Run { first, last: end - 1 }) }

    first = end + 1
  }
}

spec fn are_marks_of(marks: [Bool], chosen: [Int], backup_count: Int) -> Bool {
  marks.size == backup_count
    and (every backup in chosen { 0 <= backup < backup_count })
    and every backup in 0..backup_count { marks[backup] == chosen.has(backup) }
}

// Returns whether each backup is one of those chosen.
fn mark_backups(chosen: [Int], backup_count: Size) -> List<Bool> fails Invalid {
  claim succeeds == every backup in chosen { 0 <= backup < backup_count }
  claim if succeeds { are_marks_of(result, chosen, backup_count) }

  var marks = List.filled(backup_count, false)
  for backup in chosen {
    check_backup(backup, backup_count)
    marks[backup] = true
  }

  marks
}

fn check_run(run: Run, backup_count: Size) fails Invalid {
  check_backup(run.first, backup_count)
  check_backup(run.last, backup_count)
  if run.first > run.last { fail :reversed(run) }
}

fn check_backup(backup: Int, backup_count: Size) fails Invalid {
  if not (0 <= backup < backup_count) { fail :no_such_backup(backup) }
}
