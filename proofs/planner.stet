// What the planner's tables hold, and why no allowed set beats them.

part of forecaster

// The bytes of the chunks that lie inside the backups first..end.
spec fn bytes_between(chunks: [Chunk], first: Int, end: Int) -> Int {
  chunks.sum(chunk => if first <= chunk.first and chunk.last < end { chunk.size } else { 0 })
}

spec fn run_bytes(chunks: [Chunk], starts: Starts, start: Int, length: Int) -> Int {
  bytes_between(chunks, starts.first_backup(start), starts.backup_of(start + length))
}

// The bytes of the chunks that begin no earlier than the runs from this start.
spec fn bytes_from(chunks: [Chunk], starts: Starts, start: Int) -> Int {
  bytes_between(chunks, starts.first_backup(start), starts.backup_count)
}

// The prices on the two sides of a survivor can be added without overflow.
proof fn sides_fit(chunks: [Chunk], starts: Starts, start: Size, length: Size) {
  spec price = run_bytes(chunks, starts, start, length)
  spec later = bytes_from(chunks, starts, start + length + 1)

  require are_valid(chunks, starts.backup_count), start + length < starts.size

  claim price >= 0 and later >= 0
  claim price + later <= bytes_from(chunks, starts, start) <= total_size(chunks)
}

proof fn run_frees_between(chunks: [Chunk], backup_count: Int, run: Run) {
  require are_valid(chunks, backup_count)

  claim freed_bytes(chunks, [run]) == bytes_between(chunks, run.first, run.last + 1)

  if chunks.last() is some(chunk) {
    run_frees_between(chunks[..chunks.size - 1], backup_count, run)
  }
}

// One item of most_found's list, in a full search.
spec fn most_from(chunks: [Chunk], starts: Starts, start: Int) -> Int {
  decreases (max(starts.size - start, 0), 1, 0)
  claim result >= 0

  if not (0 <= start < starts.size) { return 0 }

  shortest = starts.shortest_needed(start)
  most_among(chunks, starts, start, shortest, starts.longest[start] + 1)
}

// The same, once the lengths in shortest..tried have been tried for the first run.
spec fn most_among(chunks: [Chunk], starts: Starts, start: Int, shortest: Int, tried: Int) -> Int {
  require start < starts.size, shortest >= 0
  decreases (max(starts.size - start, 0), 0, max(tried, 0))
  claim result >= 0

  if tried <= shortest { return 0 }

  max(
    most_among(chunks, starts, start, shortest, tried - 1),
    run_bytes(chunks, starts, start, tried - 1) + most_from(chunks, starts, start + tried),
  )
}

// One cell of best_by_count's table.
spec fn best_from(chunks: [Chunk], starts: Starts, start: Int, count: Int) -> Int {
  decreases (max(starts.size - start, 0), 2, 0)
  claim result >= 0

  if not (0 <= start < starts.size) { return 0 }

  best_among(chunks, starts, start, count, min(starts.longest[start], count) + 1)
}

// The same, once the lengths below `tried` have been tried for the first run.
spec fn best_among(chunks: [Chunk], starts: Starts, start: Int, count: Int, tried: Int) -> Int {
  require start < starts.size
  decreases (max(starts.size - start, 0), 1, max(tried, 0))
  claim result >= 0

  if tried <= 0 { return 0 }

  max(
    best_among(chunks, starts, start, count, tried - 1),
    best_with(chunks, starts, start, count, tried - 1),
  )
}

// What one length offers the cell. That's 0 if too few backups come after it to make up the count.
spec fn best_with(chunks: [Chunk], starts: Starts, start: Int, count: Int, length: Int) -> Int {
  require start < starts.size, length >= 0
  decreases (max(starts.size - start, 0), 0, 0)

  if not can_make_up(starts, start, count, length) { return 0 }

  next = start + length + 1
  run_bytes(chunks, starts, start, length) + best_from(chunks, starts, next, count - length)
}

spec fn can_make_up(starts: Starts, start: Int, count: Int, length: Int) -> Bool {
  count - length <= max(starts.other_count - (start + length + 1), 0)
}

// Whether no set of `count` backups that begins with this run frees enough.
spec fn falls_short(
  chunks: [Chunk],
  starts: Starts,
  start: Int,
  count: Int,
  length: Int,
  wanted: Int,
) -> Bool {
  require start < starts.size, length >= 0

  not can_make_up(starts, start, count, length)
    or best_with(chunks, starts, start, count, length) < wanted
}

spec fn is_best_row(
  row: [Int],
  chunks: [Chunk],
  starts: Starts,
  start: Int,
  max_count: Int,
) -> Bool {
  row.size == min(max_count, max(starts.other_count - start, 0)) + 1 and every count, freed in row {
    freed == best_from(chunks, starts, start, count) and freed <= bytes_from(chunks, starts, start)
  }
}

spec fn is_best_table(best: [List<Int>], chunks: [Chunk], starts: Starts) -> Bool {
  best.size == starts.size + 1
    and every start, row in best { is_best_row(row, chunks, starts, start, best[0].size - 1) }
}

proof fn most_is_largest(
  chunks: [Chunk],
  starts: Starts,
  start: Int,
  shortest: Int,
  tried: Int,
  length: Int,
) {
  require start < starts.size, 0 <= shortest <= length < tried

  claim run_bytes(chunks, starts, start, length) + most_from(chunks, starts, start + length + 1)
    <= most_among(chunks, starts, start, shortest, tried)

  if length < tried - 1 {
    most_is_largest(chunks, starts, start, shortest, tried - 1, length)
  }
}

proof fn best_is_largest(chunks: [Chunk], starts: Starts, start: Int, count: Int, tried: Int) {
  require start < starts.size

  spec best = best_among(chunks, starts, start, count, tried)

  claim every length in 0..tried { best_with(chunks, starts, start, count, length) <= best }

  claim best == 0
    or any length in 0..tried { best_with(chunks, starts, start, count, length) == best }

  if tried > 0 { best_is_largest(chunks, starts, start, count, tried - 1) }
}

// Whether a set has the other backup with this number.
spec fn has_other(set: [Run], starts: Starts, other: Int) -> Bool {
  0 <= other < starts.other_count and runs.covers(set, starts.backup_of(other))
}

// Whether a set has every going backup before `end`.
spec fn has_going(set: [Run], starts: Starts, end: Int) -> Bool {
  opaque

  every backup in 0..end { starts.is_other(backup) or runs.covers(set, backup) }
}

// The first other backup from `start` on that a set spares, or else one past the newest.
spec fn next_kept(set: [Run], starts: Starts, start: Int) -> Int {
  decreases max(starts.size - start, 0)
  claim start <= result <= max(start, starts.other_count)
  claim not has_other(set, starts, result)
  claim every other in start..result { has_other(set, starts, other) }

  if has_other(set, starts, start) { next_kept(set, starts, start + 1) } else { start }
}

// A set's run has the going backups among its others too.
proof fn run_is_unbroken(set: [Run], starts: Starts, start: Int) {
  spec end = starts.backup_of(next_kept(set, starts, start))

  require 0 <= start < starts.size, has_going(set, starts, starts.backup_count)

  decreases starts.size - start

  claim every backup in starts.first_backup(start)..end { runs.covers(set, backup) }

  if has_other(set, starts, start) { run_is_unbroken(set, starts, start + 1) }
}

// is_allowed and includes_all, in terms of the starts.
spec fn is_within(set: [Run], starts: Starts) -> Bool {
  opaque

  has_going(set, starts, starts.backup_count) and every start in 0..starts.size {
    next_kept(set, starts, start) <= start + starts.longest[start]
  }
}

// What a set frees of the chunks that begin at backup `first` or later.
spec fn freed_from(chunks: [Chunk], set: [Run], first: Int) -> Int {
  chunks.sum(chunk => if chunk.first >= first and is_freed(chunk, set) { chunk.size } else { 0 })
}

// How many other backups a set has, from `start` on.
spec fn count_from(set: [Run], starts: Starts, start: Int) -> Int {
  decreases max(starts.size - start, 0)
  claim 0 <= result <= max(starts.other_count - start, 0)

  if start >= starts.other_count { return 0 }

  Int(has_other(set, starts, start)) + count_from(set, starts, start + 1)
}

// No chunk that spans a survivor is freed.
proof fn freed_splits(chunks: [Chunk], backup_count: Int, set: [Run], first: Int, kept: Int) {
  spec sides = bytes_between(chunks, first, kept) + freed_from(chunks, set, kept + 1)

  require are_valid(chunks, backup_count), first <= kept
  require kept >= backup_count or not runs.covers(set, kept)

  claim freed_from(chunks, set, first) <= sides
  claim if (every backup in first..kept { runs.covers(set, backup) }) {
    freed_from(chunks, set, first) == sides
  }

  if chunks.last() is some(chunk) {
    freed_splits(chunks[..chunks.size - 1], backup_count, set, first, kept)
  }
}

proof fn count_splits(set: [Run], starts: Starts, start: Int) {
  spec kept = next_kept(set, starts, start)

  decreases max(starts.size - start, 0)

  claim count_from(set, starts, start) == kept - start + count_from(set, starts, kept + 1)

  if start < kept { count_splits(set, starts, start + 1) }
}

proof fn no_set_beats_most(chunks: [Chunk], starts: Starts, set: [Run], start: Int) {
  require are_valid(chunks, starts.backup_count)
  require is_within(set, starts), 0 <= start <= starts.size

  decreases max(starts.size - start, 0)
  claim freed_from(chunks, set, starts.first_backup(start)) <= most_from(chunks, starts, start)

  if start < starts.size {
    shortest = starts.shortest_needed(start)
    kept = next_kept(set, starts, start + shortest)
    no_set_beats_most(chunks, starts, set, kept + 1)
    most_is_largest(chunks, starts, start, shortest, starts.longest[start] + 1, kept - start)
  }
}

proof fn no_set_beats_best(chunks: [Chunk], starts: Starts, set: [Run], start: Int) {
  spec count = count_from(set, starts, start)
  spec kept = next_kept(set, starts, start)

  require are_valid(chunks, starts.backup_count)
  require is_within(set, starts), 0 <= start <= starts.size

  decreases max(starts.size - start, 0)

  claim if start < starts.size {
    kept - start <= min(starts.longest[start], count)
      and freed_from(chunks, set, starts.first_backup(start))
        <= best_with(chunks, starts, start, count, kept - start)
  }

  claim freed_from(chunks, set, starts.first_backup(start))
    <= best_from(chunks, starts, start, count)

  if start < starts.size {
    // The set's bytes and its count both divide at its first survivor.
    (first, end) = (starts.first_backup(start), starts.backup_of(kept))
    freed_splits(chunks, starts.backup_count, set, first, end)
    count_splits(set, starts, start)
    no_set_beats_best(chunks, starts, set, kept + 1)
    best_is_largest(chunks, starts, start, count, min(starts.longest[start], count) + 1)
  }
}
