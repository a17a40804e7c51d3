// Finds the shortest run that frees enough, by sliding a window from old backups to new ones.
//
// A tie goes to the older run, so the window is one backup shorter than the best run so far. If a
// longer run doesn't free enough, nor does any window inside it, so one price can pass over many.

import ./runs { Run }

// is_protected has an item for each backup. At worst there are a few calls of
// frees_enough(first, last) for each backup.
pub fn shortest_run(is_protected: [Bool], frees_enough: pure fn(Int, Int) -> Bool) -> Run? {
  spec backup_count = is_protected.size
  spec more_never_frees_less = every last in 0..backup_count {
    every first in 0..=last {
      every earlier in 0..first {
        if frees_enough(first, last) { frees_enough(earlier, last) }
      }
    }
  }

  tested claim if result is some(run) {
    may_delete(is_protected, run.first, run.last) and frees_enough(run.first, run.last)
  }

  tested claim if more_never_frees_less {
    every to in 0..backup_count {
      every from in 0..=to {
        if may_delete(is_protected, from, to) and frees_enough(from, to) {
          result is some(run) and is_no_worse(run, from, to)
        }
      }
    }
  }

  var best: Run? = none, start: Size = 0
  while start < is_protected.size {
    end = start + (is_protected[start..].find(true) else is_protected.size - start)
    best = improve(best, start, end, frees_enough)
    start = end + 1
  }

  best
}

// The lookahead grows by a fraction of a backup at a time, so that few prices are wasted where
// every window nearly frees enough.
const steps_per_backup = 8

// Returns the oldest of the shortest runs within start..end, if it's shorter than the best so far.
fn improve(
  best_so_far: Run?,
  start: Size,
  end: Size,
  frees_enough: pure fn(Int, Int) -> Bool,
) -> Run? {
  var best = best_so_far, first: Int = start, lookahead = 0
  var length = if best is some(run) { run.last - run.first } else { end - start }
  while first < end and length > 0 {
    last = min(first + length, end) - 1
    reach = min(last + lookahead / steps_per_backup, end - 1)
    if not frees_enough(first, reach) {
      if reach == end - 1 { break }

      first += reach - last + 1
      lookahead += lookahead / 4 + 1
    } else if reach > last {
      lookahead = (reach - last) * steps_per_backup / 2
    } else {
      run = Run { first, last: earliest_last(first, last, frees_enough) }
      best = run
      length = run.last - run.first
      first += 1
    }
  }

  best
}

// Returns where the shortest run from `first` that frees enough ends, given that first..=last does.
fn earliest_last(first: Int, last: Int, frees_enough: pure fn(Int, Int) -> Bool) -> Int {
  // The answer is usually near `last`, so the steps back start small.
  var too_early = first - 1, enough = last, step = 1
  while enough - too_early > 1 {
    step = min(step, (enough - too_early) / 2)
    if frees_enough(first, enough - step) { enough -= step } else { too_early = enough - step }
    step *= 2
  }

  enough
}

spec fn may_delete(is_protected: [Bool], first: Int, last: Int) -> Bool {
  0 <= first <= last < is_protected.size
    and every backup in first..=last { not is_protected[backup] }
}

// Whether the run is shorter than first..=last, or as short and at least as old.
pub spec fn is_no_worse(run: Run, first: Int, last: Int) -> Bool {
  run.last - run.first < last - first
    or (run.last - run.first == last - first and run.first <= first)
}
