// Runs of consecutive backups.

// The backups from first to last, inclusive.
pub data Run { first: Int, last: Int }

// Joins the runs that touch or overlap, and returns the result oldest first.
pub fn joined(runs: [Run]) -> List<Run> {
  require every run in runs { 0 <= run.first <= run.last }

  // The same backups are deleted, and one that's kept lies between any two of the joined runs.
  tested claim every backup: Int { covers(result, backup) == covers(runs, backup) }
  claim are_apart(result)
  tested claim every run in result { 0 <= run.first <= run.last and covers(runs, run.last) }

  var whole = oldest_first(runs)
  var latest = whole.first() else return whole

  // Whether a run joins the latest is too random to predict, so this has no branch for it.
  var finished = 0
  for at in 0..whole.size {
    run = whole[at]
    is_apart = Int(run.first - 1 > latest.last)
    latest = Run {
      first: max(latest.first, is_apart * run.first),
      last: max(latest.last, run.last),
    }

    finished += is_apart
    whole[finished] = latest
  }

  whole.truncate(finished + 1)
  whole
}

// This many runs are sorted fastest by comparing each with all the others at once.
const max_ranked = 64

simd fn oldest_first(runs: [Run]) -> List<Run> {
  if runs.size > max_ranked or not runs.all(run => 0 <= run.first < (1 << 31) / max_ranked) {
    return runs.sorted_by(run => run.first)
  }

  // A run's position makes its key unique, so the number of lower keys is its place.
  var keys = [i32(0); max_ranked], places = [i32(0); max_ranked]
  for at, run in runs { keys[at] = i32(run.first * max_ranked + at) }
  for key in keys[..runs.size] {
    for k in 0..max_ranked { places[k] += i32(Int(keys[k] > key)) }
  }

  var sorted = copy runs
  for at, run in runs { sorted[places[at]] = run }
  sorted
}

spec fn covers(runs: [Run], backup: Int) -> Bool {
  any run in runs { run.first <= backup <= run.last }
}

spec fn are_apart(runs: [Run]) -> Bool {
  every later in 0..runs.size {
    every earlier in 0..later { runs[earlier].last + 1 < runs[later].first }
  }
}
