// Finds the shortest run that frees enough, by sliding a window from old backups to new ones.

import ./runs { Run }

// is_protected has an item for each backup. The window's ends only move forward, so there are at
// most two calls of frees_enough(first, last) for each backup.
pub fn shortest_run(is_protected: [Bool], frees_enough: pure fn(Int, Int) -> Bool) -> Run? {
  spec backup_count = is_protected.size
  spec more_never_frees_less = every last in 0..backup_count {
    every first in 0..=last {
      every earlier in 0..first {
        if frees_enough(first, last) { frees_enough(earlier, last) }
      }
    }
  }

  claim if result is some(run) {
    may_delete(is_protected, run.first, run.last) and frees_enough(run.first, run.last)
  }

  claim if more_never_frees_less {
    every to in 0..backup_count {
      every from in 0..=to {
        if may_delete(is_protected, from, to) and frees_enough(from, to) {
          result is some(run) and is_no_worse(run, from, to)
        }
      }
    }
  }

  var best: Run? = none, first = 0
  for last in 0..is_protected.size {
    invariant 0 <= first <= last and every backup in first..last { not is_protected[backup] }
    invariant if best is some(run) {
      run.last < last
        and may_delete(is_protected, run.first, run.last)
        and frees_enough(run.first, run.last)
    }

    // No run that starts or ends before the window does can beat the best.
    invariant if more_never_frees_less {
      every to in 0..backup_count {
        every from in 0..=to {
          if (from < first or to < last)
              and may_delete(is_protected, from, to)
              and frees_enough(from, to) {
            best is some(run) and is_no_worse(run, from, to)
          }
        }
      }
    }

    if is_protected[last] {
      first = last + 1
      continue
    }

    // A tie goes to the older run, so only a shorter one is worth pricing.
    if best is some(run) { first = max(first, last - (run.last - run.first) + 1) }

    start = first
    while first <= last and frees_enough(first, last) { first += 1 }

    if first > start { best = Run { first: first - 1, last } }
  }

  best
}

spec fn may_delete(is_protected: [Bool], first: Int, last: Int) -> Bool {
  0 <= first <= last < is_protected.size
    and every backup in first..=last { not is_protected[backup] }
}

// Whether the run is shorter than first..=last, or as short and at least as old.
pub spec fn is_no_worse(run: Run, first: Int, last: Int) -> Bool {
  run.last - run.first < last - first
    or (run.last - run.first == last - first and run.first <= first)
}
