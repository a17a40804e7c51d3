// What the planner's claims mean: first what its tables hold, and then what it says of a set.

part of forecaster

// The bytes of the chunks that lie inside the backups first..end.
spec fn bytes_between(chunks: [Chunk], first: Int, end: Int) -> Int {
  chunks.sum(chunk => if first <= chunk.first and chunk.last < end { chunk.size } else { 0 })
}

spec fn run_bytes(chunks: [Chunk], starts: Starts, start: Int, length: Int) -> Int {
  bytes_between(chunks, starts.first_backup(start), starts.backup_of(start + length))
}

// The bytes of the chunks that begin no earlier than the runs from this start.
spec fn bytes_from(chunks: [Chunk], starts: Starts, start: Int) -> Int {
  bytes_between(chunks, starts.first_backup(start), starts.backup_count)
}

// One item of most_found's list, in a full search.
spec fn most_from(chunks: [Chunk], starts: Starts, start: Int) -> Int {
  decreases (max(starts.size - start, 0), 1, 0)
  claim result >= 0

  if not (0 <= start < starts.size) { return 0 }

  shortest = starts.shortest_needed(start)
  most_among(chunks, starts, start, shortest, starts.longest[start] + 1)
}

// The same, once the lengths in shortest..tried have been tried for the first run.
spec fn most_among(chunks: [Chunk], starts: Starts, start: Int, shortest: Int, tried: Int) -> Int {
  require start < starts.size, shortest >= 0
  decreases (max(starts.size - start, 0), 0, max(tried, 0))
  claim result >= 0

  if tried <= shortest { return 0 }

  max(
    most_among(chunks, starts, start, shortest, tried - 1),
    run_bytes(chunks, starts, start, tried - 1) + most_from(chunks, starts, start + tried),
  )
}

// One cell of best_by_count's table.
spec fn best_from(chunks: [Chunk], starts: Starts, start: Int, count: Int) -> Int {
  decreases (max(starts.size - start, 0), 2, 0)
  claim result >= 0

  if not (0 <= start < starts.size) { return 0 }

  best_among(chunks, starts, start, count, min(starts.longest[start], count) + 1)
}

// The same, once the lengths below `tried` have been tried for the first run.
spec fn best_among(chunks: [Chunk], starts: Starts, start: Int, count: Int, tried: Int) -> Int {
  require start < starts.size
  decreases (max(starts.size - start, 0), 1, max(tried, 0))
  claim result >= 0

  if tried <= 0 { return 0 }

  max(
    best_among(chunks, starts, start, count, tried - 1),
    best_with(chunks, starts, start, count, tried - 1),
  )
}

// What one length offers the cell. That's 0 if too few backups come after it to make up the count.
spec fn best_with(chunks: [Chunk], starts: Starts, start: Int, count: Int, length: Int) -> Int {
  require start < starts.size, length >= 0
  decreases (max(starts.size - start, 0), 0, 0)

  if not can_make_up(starts, start, count, length) { return 0 }

  next = start + length + 1
  run_bytes(chunks, starts, start, length) + best_from(chunks, starts, next, count - length)
}

spec fn can_make_up(starts: Starts, start: Int, count: Int, length: Int) -> Bool {
  count - length <= max(starts.other_count - (start + length + 1), 0)
}

// Whether no set of `count` backups that begins with this run frees enough.
spec fn falls_short(
  chunks: [Chunk],
  starts: Starts,
  start: Int,
  count: Int,
  length: Int,
  wanted: Int,
) -> Bool {
  require start < starts.size, length >= 0

  not can_make_up(starts, start, count, length)
    or best_with(chunks, starts, start, count, length) < wanted
}

spec fn is_best_row(
  row: [Int],
  chunks: [Chunk],
  starts: Starts,
  start: Int,
  max_count: Int,
) -> Bool {
  row.size == min(max_count, max(starts.other_count - start, 0)) + 1 and every count, freed in row {
    freed == best_from(chunks, starts, start, count) and freed <= bytes_from(chunks, starts, start)
  }
}

spec fn is_best_table(best: [List<Int>], chunks: [Chunk], starts: Starts) -> Bool {
  best.size == starts.size + 1
    and every start, row in best { is_best_row(row, chunks, starts, start, best[0].size - 1) }
}

// Whether a set has the other backup with this number.
spec fn has_other(set: [Run], starts: Starts, other: Int) -> Bool {
  0 <= other < starts.other_count and runs.covers(set, starts.backup_of(other))
}

// Whether a set has every going backup before `end`.
spec fn has_going(set: [Run], starts: Starts, end: Int) -> Bool {
  opaque

  every backup in 0..end { starts.is_other(backup) or runs.covers(set, backup) }
}

// The first other backup from `start` on that a set spares, or else one past the newest.
spec fn next_kept(set: [Run], starts: Starts, start: Int) -> Int {
  decreases max(starts.size - start, 0)
  claim start <= result <= max(start, starts.other_count)
  claim not has_other(set, starts, result)
  claim every other in start..result { has_other(set, starts, other) }

  if has_other(set, starts, start) { next_kept(set, starts, start + 1) } else { start }
}

// How many other backups a set has, from `start` on.
spec fn count_from(set: [Run], starts: Starts, start: Int) -> Int {
  decreases max(starts.size - start, 0)
  claim 0 <= result <= max(starts.other_count - start, 0)

  if start >= starts.other_count { return 0 }

  Int(has_other(set, starts, start)) + count_from(set, starts, start + 1)
}

// is_allowed and includes_all, in terms of the starts.
spec fn is_within(set: [Run], starts: Starts) -> Bool {
  opaque

  has_going(set, starts, starts.backup_count) and every start in 0..starts.size {
    next_kept(set, starts, start) <= start + starts.longest[start]
  }
}

spec fn keeps_to_limits(run: Run, starts: Starts) -> Bool {
  opaque

  any start, length in starts.longest {
    run.first == starts.first_backup(start) and run.last < starts.backup_of(start + length)
  }
}

// Whether the runs keep to the limits, a survivor follows each of them before `start`, and they
// have the going backups up to there.
spec fn is_laid_out(set: [Run], starts: Starts, start: Int) -> Bool {
  0 <= start <= starts.size
    and runs.are_apart(set)
    and has_going(set, starts, starts.first_backup(start) - 1)
    and every run in set {
      0 <= run.first <= run.last < starts.first_backup(start) - 1 and keeps_to_limits(run, starts)
    }
}

// Whether some set that the planner could lay out frees just this much.
spec fn is_reached(chunks: [Chunk], starts: Starts, freed: Int) -> Bool {
  any set: List<Run> {
    is_laid_out(set, starts, starts.size) and freed_bytes(chunks, set) == freed
  }
}

// Whether a set would do for the plan.
spec fn is_rival(set: [Run], chunks: [Chunk], starts: Starts, wanted: Int) -> Bool {
  is_within(set, starts) and freed_bytes(chunks, set) >= wanted
}

// Whether no set that would do is smaller, or equally small and older.
spec fn beats_rivals(set: [Run], chunks: [Chunk], starts: Starts, wanted: Int) -> Bool {
  count = count_from(set, starts, 0)
  every rival: List<Run> {
    if is_rival(rival, chunks, starts, wanted) {
      count < count_from(rival, starts, 0)
        or (count == count_from(rival, starts, 0) and not is_older(rival, set, starts.backup_count))
    }
  }
}
