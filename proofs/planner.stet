// What the planner's tables hold, and why no allowed set beats them.

part of forecaster

// What the planner needs of longest_runs' result.
spec fn are_limits(longest: [Size], backup_count: Int) -> Bool {
  longest.size == backup_count + 1
    and 0 <= backup_count <= 1 << 48
    and (every start in 0..longest.size { start + longest[start] <= backup_count })
    and every later in 0..longest.size {
      every start in 0..=later { start + longest[start] <= later + longest[later] }
    }
}

// The bytes of the chunks that lie inside start..end.
spec fn bytes_between(chunks: [Chunk], start: Int, end: Int) -> Int {
  chunks.sum(chunk => if start <= chunk.first and chunk.last < end { chunk.size } else { 0 })
}

// The prices on the two sides of a survivor can be added without overflow.
proof fn sides_fit(chunks: [Chunk], backup_count: Int, start: Int, kept: Int) {
  require are_valid(chunks, backup_count), start <= kept

  claim bytes_between(chunks, start, kept) >= 0
    and bytes_between(chunks, kept + 1, backup_count) >= 0
  claim bytes_between(chunks, start, kept) + bytes_between(chunks, kept + 1, backup_count)
    <= bytes_between(chunks, start, backup_count)
  claim bytes_between(chunks, start, backup_count) <= total_size(chunks)
}

proof fn run_frees_between(chunks: [Chunk], backup_count: Int, run: Run) {
  require are_valid(chunks, backup_count)

  claim freed_bytes(chunks, [run]) == bytes_between(chunks, run.first, run.last + 1)

  if chunks.last() is some(chunk) {
    run_frees_between(chunks[..chunks.size - 1], backup_count, run)
  }
}

// One item of most_freed's list.
spec fn most_from(chunks: [Chunk], longest: [Size], start: Int) -> Int {
  decreases (max(longest.size - start, 0), 1, 0)
  claim result >= 0

  if not (0 <= start < longest.size - 1) { return 0 }

  shortest = if longest.get(start + longest[start]) == 0 { longest[start] } else { 0 }
  most_among(chunks, longest, start, shortest, longest[start] + 1)
}

// The same, once the lengths in shortest..tried have been tried for the first run.
spec fn most_among(chunks: [Chunk], longest: [Size], start: Int, shortest: Int, tried: Int) -> Int {
  require start < longest.size, shortest >= 0
  decreases (max(longest.size - start, 0), 0, max(tried, 0))
  claim result >= 0

  if tried <= shortest { return 0 }

  max(
    most_among(chunks, longest, start, shortest, tried - 1),
    bytes_between(chunks, start, start + tried - 1) + most_from(chunks, longest, start + tried),
  )
}

// One cell of best_by_count's table.
spec fn best_from(chunks: [Chunk], longest: [Size], start: Int, count: Int) -> Int {
  decreases (max(longest.size - start, 0), 2, 0)
  claim result >= 0

  if not (0 <= start < longest.size - 1) { return 0 }

  best_among(chunks, longest, start, count, min(longest[start], count) + 1)
}

// The same, once the lengths below `tried` have been tried for the first run.
spec fn best_among(chunks: [Chunk], longest: [Size], start: Int, count: Int, tried: Int) -> Int {
  require start < longest.size
  decreases (max(longest.size - start, 0), 1, max(tried, 0))
  claim result >= 0

  if tried <= 0 { return 0 }

  max(
    best_among(chunks, longest, start, count, tried - 1),
    best_with(chunks, longest, start, count, tried - 1),
  )
}

// What one length offers the cell. That's 0 if too few backups come after it to make up the count.
spec fn best_with(chunks: [Chunk], longest: [Size], start: Int, count: Int, length: Int) -> Int {
  require start < longest.size, length >= 0
  decreases (max(longest.size - start, 0), 0, 0)

  next = start + length + 1
  if count - length > max(longest.size - 1 - next, 0) { return 0 }

  bytes_between(chunks, start, start + length) + best_from(chunks, longest, next, count - length)
}

spec fn is_best_row(
  row: [Int],
  chunks: [Chunk],
  longest: [Size],
  start: Int,
  max_count: Int,
) -> Bool {
  row.size == min(max_count, max(longest.size - 1 - start, 0)) + 1 and every count, freed in row {
    freed == best_from(chunks, longest, start, count)
      and freed <= bytes_between(chunks, start, longest.size - 1)
  }
}

spec fn is_best_table(best: [List<Int>], chunks: [Chunk], longest: [Size]) -> Bool {
  best.size == longest.size + 1
    and every start, row in best { is_best_row(row, chunks, longest, start, best[0].size - 1) }
}

proof fn most_is_largest(
  chunks: [Chunk],
  longest: [Size],
  start: Int,
  shortest: Int,
  tried: Int,
  length: Int,
) {
  require start < longest.size, 0 <= shortest <= length < tried

  claim bytes_between(chunks, start, start + length)
      + most_from(chunks, longest, start + length + 1)
    <= most_among(chunks, longest, start, shortest, tried)

  if length < tried - 1 {
    most_is_largest(chunks, longest, start, shortest, tried - 1, length)
  }
}

proof fn best_is_largest(chunks: [Chunk], longest: [Size], start: Int, count: Int, tried: Int) {
  require start < longest.size

  spec best = best_among(chunks, longest, start, count, tried)

  claim every length in 0..tried { best_with(chunks, longest, start, count, length) <= best }
  claim best == 0
    or any length in 0..tried { best_with(chunks, longest, start, count, length) == best }

  if tried > 0 { best_is_largest(chunks, longest, start, count, tried - 1) }
}

// The first backup from `start` on that a set spares, or else one past the newest.
spec fn next_kept(set: [Run], start: Int, backup_count: Int) -> Int {
  decreases max(backup_count - start, 0)
  claim start <= result <= max(start, backup_count)
  claim result >= backup_count or not runs.covers(set, result)
  claim every backup in start..result { runs.covers(set, backup) }

  if start < backup_count and runs.covers(set, start) {
    next_kept(set, start + 1, backup_count)
  } else {
    start
  }
}

// is_allowed, in terms of longest_runs' result.
spec fn is_within(set: [Run], longest: [Size]) -> Bool {
  opaque

  every start in 0..longest.size {
    next_kept(set, start, longest.size - 1) <= start + longest[start]
  }
}

// What a set frees of the chunks that begin at `start` or later.
spec fn freed_from(chunks: [Chunk], set: [Run], start: Int) -> Int {
  chunks.sum(chunk => if chunk.first >= start and is_freed(chunk, set) { chunk.size } else { 0 })
}

spec fn count_from(set: [Run], start: Int, backup_count: Int) -> Int {
  decreases max(backup_count - start, 0)
  claim 0 <= result <= max(backup_count - start, 0)

  if start >= backup_count { return 0 }

  Int(runs.covers(set, start)) + count_from(set, start + 1, backup_count)
}

proof fn freed_at_the_ends(chunks: [Chunk], backup_count: Int, set: [Run], start: Int) {
  require are_valid(chunks, backup_count)

  claim if start == 0 { freed_from(chunks, set, start) == freed_bytes(chunks, set) }
  claim if start >= backup_count { freed_from(chunks, set, start) == 0 }
}

// No chunk that spans a survivor is freed.
proof fn freed_splits(chunks: [Chunk], backup_count: Int, set: [Run], start: Int, kept: Int) {
  spec sides = bytes_between(chunks, start, kept) + freed_from(chunks, set, kept + 1)

  require are_valid(chunks, backup_count), start <= kept
  require kept >= backup_count or not runs.covers(set, kept)

  claim freed_from(chunks, set, start) <= sides
  claim if kept == next_kept(set, start, backup_count) { freed_from(chunks, set, start) == sides }

  if chunks.last() is some(chunk) {
    freed_splits(chunks[..chunks.size - 1], backup_count, set, start, kept)
  }
}

proof fn count_splits(set: [Run], start: Int, backup_count: Int) {
  spec kept = next_kept(set, start, backup_count)

  decreases max(backup_count - start, 0)

  claim count_from(set, start, backup_count)
    == kept - start + count_from(set, kept + 1, backup_count)

  if start < kept { count_splits(set, start + 1, backup_count) }
}

proof fn no_set_beats_most(
  chunks: [Chunk],
  backup_count: Int,
  longest: [Size],
  set: [Run],
  start: Int,
) {
  require are_valid(chunks, backup_count), are_limits(longest, backup_count)
  require is_within(set, longest), start >= 0

  decreases max(backup_count - start, 0)
  claim freed_from(chunks, set, start) <= most_from(chunks, longest, start)

  freed_at_the_ends(chunks, backup_count, set, start)
  if start < backup_count {
    end = start + longest[start]
    shortest = if longest[end] == 0 { longest[start] } else { 0 }
    kept = next_kept(set, start + shortest, backup_count)
    no_set_beats_most(chunks, backup_count, longest, set, kept + 1)
    most_is_largest(chunks, longest, start, shortest, longest[start] + 1, kept - start)
  }
}

proof fn no_set_beats_best(
  chunks: [Chunk],
  backup_count: Int,
  longest: [Size],
  set: [Run],
  start: Int,
) {
  spec count = count_from(set, start, backup_count)
  spec kept = next_kept(set, start, backup_count)

  require are_valid(chunks, backup_count), are_limits(longest, backup_count)
  require is_within(set, longest), start >= 0

  decreases max(backup_count - start, 0)

  claim if start < backup_count {
    kept - start <= min(longest[start], count)
      and freed_from(chunks, set, start) <= best_with(chunks, longest, start, count, kept - start)
  }

  claim freed_from(chunks, set, start) <= best_from(chunks, longest, start, count)

  if start < backup_count {
    freed_splits(chunks, backup_count, set, start, kept)
    count_splits(set, start, backup_count)
    no_set_beats_best(chunks, backup_count, longest, set, kept + 1)
    best_is_largest(chunks, longest, start, count, min(longest[start], count) + 1)
  }
}
