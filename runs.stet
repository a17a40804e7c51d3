// Runs of consecutive backups.

// The backups from first to last, inclusive.
pub data Run { first: Int, last: Int }

// Joins the runs that touch or overlap, and returns the result oldest first.
pub fn joined(runs: [Run]) -> List<Run> {
  require every run in runs { 0 <= run.first <= run.last }

  // The same backups are deleted, and one that's kept lies between any two of the joined runs.
  claim every backup: Int { covers(result, backup) == covers(runs, backup) }
  claim are_apart(result)
  claim every run in result { 0 <= run.first <= run.last and covers(runs, run.last) }

  sorted = runs.sorted_by(run => run.first)
  var whole = List<Run>()
  for at, run in sorted {
    invariant every backup: Int { covers(whole, backup) == covers(sorted[..at], backup) }
    invariant if whole.last() is some(latest) { at > 0 and latest.first <= sorted[at - 1].first }

    if edit whole.last() is some(latest) and run.first - 1 <= latest.last {
      latest.last = max(latest.last, run.last)
    } else {
      whole.push(run)
    }
  }

  whole
}

spec fn covers(runs: [Run], backup: Int) -> Bool {
  any run in runs { run.first <= backup <= run.last }
}

spec fn are_apart(runs: [Run]) -> Bool {
  every later in 0..runs.size {
    every earlier in 0..later { runs[earlier].last + 1 < runs[later].first }
  }
}
