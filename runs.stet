// Runs of consecutive backups.

// The backups from first to last, inclusive.
pub data Run { first: Int, last: Int }

// Joins the runs that touch or overlap, and returns the result oldest first.
pub fn joined(runs: [Run]) -> List<Run> {
  require every run in runs { 0 <= run.first <= run.last }

  // The same backups are deleted, and one that's kept lies between any two of the joined runs.
  claim every backup: Int { covers(result, backup) == covers(runs, backup) }
  claim are_apart(result)
  claim every run in result { 0 <= run.first <= run.last and covers(runs, run.last) }

  var whole = oldest_first(runs)
  spec sorted = whole
  var latest = whole.first() else return whole

  // Whether a run joins the latest is too random to predict, so this has no branch for it.
  var finished = 0
  for at in 0..whole.size {
    invariant every later in at..whole.size { whole[later] == sorted[later] }
    invariant whole[finished] == latest and latest.first <= sorted[max(at - 1, 0)].first
    invariant are_apart(whole[..finished + 1])

    invariant every backup: Int {
      covers(whole[..finished + 1], backup) == covers(sorted[..max(at, 1)], backup)
    }

    run = whole[at]
    is_apart = Int(run.first - 1 > latest.last)
    latest = Run {
      first: max(latest.first, is_apart * run.first),
      last: max(latest.last, run.last),
    }

    finished += is_apart
    whole[finished] = latest
  }

  whole.truncate(finished + 1)
  whole
}

// This many runs are sorted fastest by comparing each with all the others at once.
const max_ranked = 64

simd fn oldest_first(runs: [Run]) -> List<Run> {
  claim every run in result { runs.has(run) }
  claim every run in runs { result.has(run) }
  claim every later in 0..result.size {
    every earlier in 0..later { result[earlier].first <= result[later].first }
  }

  if runs.size > max_ranked or not runs.all(run => 0 <= run.first < (1 << 31) / max_ranked) {
    return runs.sorted_by(run => run.first)
  }

  // A run's position makes its key unique.
  var keys = [i32(0); max_ranked]
  for at, run in runs { keys[at] = i32(run.first * max_ranked + at) }
  places = ranks(keys, runs.size)

  var sorted = copy runs
  for at, run in runs {
    invariant sorted.size == runs.size
      and every done in 0..at { sorted[places[done]] == runs[done] }

    sorted[places[at]] = run
  }

  sorted
}

// Returns where each of the first `count` keys would be if they were sorted.
inline fn ranks(keys: [i32; max_ranked], count: Size) -> [i32; max_ranked] {
  proved require count <= max_ranked
  proved require every a in 0..count {
    every b in 0..a { keys[a] != keys[b] }
  }

  claim every a in 0..count {
    every b in 0..count { (result[a] < result[b]) == (keys[a] < keys[b]) }
  }

  claim every a in 0..count { 0 <= result[a] < count }
  claim every place in 0..count {
    any a in 0..count { result[a] == place }
  }

  var places = [i32(0); max_ranked]
  for at in 0..count {
    invariant every k in 0..max_ranked { places[k] == count_below(keys, at, keys[k]) }

    for k in 0..max_ranked { places[k] += i32(Int(keys[k] > keys[at])) }
  }

  proof pigeonhole_in_range(places[..count], place => Int(place), 0, count)
  places
}

spec fn count_below(keys: [i32], count: Int, limit: Int) -> Int {
  require 0 <= count <= keys.size
  claim 0 <= result <= count

  if count == 0 {
    0
  } else {
    count_below(keys, count - 1, limit) + Int(keys[count - 1] < limit)
  }
}

pub spec fn covers(runs: [Run], backup: Int) -> Bool {
  any run in runs { run.first <= backup <= run.last }
}

pub spec fn are_apart(runs: [Run]) -> Bool {
  every later in 0..runs.size {
    every earlier in 0..later { runs[earlier].last + 1 < runs[later].first }
  }
}
