// Finds the shortest run that frees enough, by sliding a window from old backups to new ones.
//
// A tie goes to the older run, so the window is one backup shorter than the best run so far. If a
// longer run doesn't free enough, nor does any window inside it, so one price can pass over many.

import ./runs { Run }

// is_protected has an item for each backup. At worst there are a few calls of
// frees_enough(first, last) for each backup.
pub fn shortest_run(is_protected: [Bool], frees_enough: pure fn(Int, Int) -> Bool) -> Run? {
  spec backup_count = is_protected.size

  claim if result is some(run) {
    may_delete(is_protected, run.first, run.last) and frees_enough(run.first, run.last)
  }

  claim if more_never_frees_less(frees_enough, backup_count) {
    every to in 0..backup_count {
      every from in 0..=to {
        if may_delete(is_protected, from, to) and frees_enough(from, to) {
          result is some(run) and is_no_worse(run, from, to)
        }
      }
    }
  }

  var best: Run? = none, start: Size = 0
  while start < is_protected.size {
    // No run before this unprotected stretch can beat the best.
    invariant if more_never_frees_less(frees_enough, backup_count) {
      every to in 0..backup_count {
        every from in 0..=to {
          if from < start and may_delete(is_protected, from, to) and frees_enough(from, to) {
            best is some(run) and is_no_worse(run, from, to)
          }
        }
      }
    }

    end = start + (is_protected[start..].find(true) else is_protected.size - start)
    best = improve(best, start, end, frees_enough)
    start = end + 1
  }

  best
}

// The lookahead grows by a fraction of a backup at a time, so that few prices are wasted where
// every window nearly frees enough.
const steps_per_backup = 8

// Returns the oldest of the shortest runs within start..end, if it's shorter than the best so far.
fn improve(
  best_so_far: Run?,
  start: Size,
  end: Size,
  frees_enough: pure fn(Int, Int) -> Bool,
) -> Run? {
  proved require if best_so_far is some(run) { 0 <= run.first <= run.last < start }

  claim result == best_so_far
    or (result is some(run)
      and start <= run.first <= run.last < end
      and frees_enough(run.first, run.last))
  claim if best_so_far is some(earlier) {
    result is some(run) and is_no_worse(run, earlier.first, earlier.last)
  }

  claim if more_never_frees_less(frees_enough, end) {
    every to in start..end {
      every from in start..=to {
        if frees_enough(from, to) { result is some(run) and is_no_worse(run, from, to) }
      }
    }
  }

  var best = best_so_far, first: Int = start, lookahead = 0
  var length = if best is some(run) { run.last - run.first } else { end - start }
  while first < end and length > 0 {
    decreases (end - first, lookahead)
    invariant first >= start and lookahead >= 0
    invariant if best is some(run) {
      run.first < first and length == run.last - run.first and length >= 0
    } else {
      length == end - start
    }

    // No run that starts before the window does can beat the best.
    invariant if more_never_frees_less(frees_enough, end) {
      every to in start..end {
        every from in start..=to {
          if from < first and frees_enough(from, to) {
            best is some(run) and is_no_worse(run, from, to)
          }
        }
      }
    }

    last = min(first + length, end) - 1
    reach = min(last + lookahead / steps_per_backup, end - 1)
    if not frees_enough(first, reach) {
      if reach == end - 1 { break }

      first += reach - last + 1
      lookahead += lookahead / 4 + 1
    } else if reach > last {
      lookahead = (reach - last) * steps_per_backup / 2
    } else {
      run = Run { first, last: earliest_last(first, last, frees_enough) }
      best = run
      length = run.last - run.first
      first += 1
    }
  }

  best
}

// Returns where the shortest run from `first` that frees enough ends, given that first..=last does.
fn earliest_last(first: Size, last: Size, frees_enough: pure fn(Int, Int) -> Bool) -> Int {
  proved require first <= last, frees_enough(first, last)

  claim first <= result <= last and frees_enough(first, result)
  claim result == first or not frees_enough(first, result - 1)

  // The answer is usually near `last`, so the steps back start small.
  var too_early = first - 1, enough = last, step = 1
  while enough - too_early > 1 {
    invariant first - 1 <= too_early < enough <= last and step > 0 and frees_enough(first, enough)

    step = min(step, (enough - too_early) / 2)
    if frees_enough(first, enough - step) { enough -= step } else { too_early = enough - step }
    step *= 2
  }

  enough
}

// Whether, in the backups before `end`, a run frees enough whenever one inside it does.
spec fn more_never_frees_less(frees_enough: pure fn(Int, Int) -> Bool, end: Int) -> Bool {
  every later in 0..end {
    every to in 0..=later {
      every from in 0..=to {
        every earlier in 0..=from {
          if frees_enough(from, to) { frees_enough(earlier, later) }
        }
      }
    }
  }
}

spec fn may_delete(is_protected: [Bool], first: Int, last: Int) -> Bool {
  0 <= first <= last < is_protected.size
    and every backup in first..=last { not is_protected[backup] }
}

// Whether the run is shorter than first..=last, or as short and at least as old.
spec fn is_no_worse(run: Run, first: Int, last: Int) -> Bool {
  run.last - run.first < last - first
    or (run.last - run.first == last - first and run.first <= first)
}
