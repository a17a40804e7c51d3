// What the planner's tables hold, and why no allowed set beats them.

part of forecaster

// What the planner needs of first_backups' result.
spec fn are_firsts(firsts: [Size], backup_count: Int) -> Bool {
  2 <= firsts.size <= 1 << 48
    and firsts[0] == 0
    and backups_in(firsts) == backup_count
    and is_rising(firsts)
}

spec fn is_rising(firsts: [Size]) -> Bool {
  every later in 0..firsts.size {
    every start in 0..later { firsts[start] < firsts[later] }
  }
}

spec fn backups_in(firsts: [Size]) -> Int { first_at(firsts, firsts.size - 1) - 1 }

spec fn first_at(firsts: [Size], start: Int) -> Int { firsts.get(start) else 0 }

// Whether a backup isn't going, so that a run may begin just after it.
spec fn is_other(firsts: [Size], backup: Int) -> Bool {
  any first in firsts { first == backup + 1 }
}

// What the planner needs of longest_runs' result.
spec fn are_limits(firsts: [Size], longest: [Size], backup_count: Int) -> Bool {
  are_firsts(firsts, backup_count)
    and longest.size == firsts.size - 1
    and (every start in 0..longest.size { start + longest[start] < longest.size })
    and every later in 0..longest.size {
      every start in 0..=later { start + longest[start] <= later + longest[later] }
    }
}

// The bytes of the chunks that lie inside start..end.
spec fn bytes_between(chunks: [Chunk], start: Int, end: Int) -> Int {
  chunks.sum(chunk => if start <= chunk.first and chunk.last < end { chunk.size } else { 0 })
}

spec fn run_bytes(chunks: [Chunk], firsts: [Size], start: Int, length: Int) -> Int {
  bytes_between(chunks, first_at(firsts, start), first_at(firsts, start + length + 1) - 1)
}

// The prices on the two sides of a survivor can be added without overflow.
proof fn sides_fit(chunks: [Chunk], backup_count: Int, start: Int, kept: Int) {
  require are_valid(chunks, backup_count), start <= kept

  claim bytes_between(chunks, start, kept) >= 0
    and bytes_between(chunks, kept + 1, backup_count) >= 0
  claim bytes_between(chunks, start, kept) + bytes_between(chunks, kept + 1, backup_count)
    <= bytes_between(chunks, start, backup_count)
  claim bytes_between(chunks, start, backup_count) <= total_size(chunks)
}

proof fn run_frees_between(chunks: [Chunk], backup_count: Int, run: Run) {
  require are_valid(chunks, backup_count)

  claim freed_bytes(chunks, [run]) == bytes_between(chunks, run.first, run.last + 1)

  if chunks.last() is some(chunk) {
    run_frees_between(chunks[..chunks.size - 1], backup_count, run)
  }
}

// The shortest first run that a set from this start has to be tried with, to find the most.
spec fn shortest_needed(longest: [Size], start: Int) -> Int {
  require 0 <= start < longest.size

  if longest.get(start + longest[start]) == 0 { longest[start] } else { 0 }
}

// One item of most_found's list, in a full search.
spec fn most_from(chunks: [Chunk], firsts: [Size], longest: [Size], start: Int) -> Int {
  decreases (max(longest.size - start, 0), 1, 0)
  claim result >= 0

  if not (0 <= start < longest.size) { return 0 }

  shortest = shortest_needed(longest, start)
  most_among(chunks, firsts, longest, start, shortest, longest[start] + 1)
}

// The same, once the lengths in shortest..tried have been tried for the first run.
spec fn most_among(
  chunks: [Chunk],
  firsts: [Size],
  longest: [Size],
  start: Int,
  shortest: Int,
  tried: Int,
) -> Int {
  require start < longest.size, shortest >= 0
  decreases (max(longest.size - start, 0), 0, max(tried, 0))
  claim result >= 0

  if tried <= shortest { return 0 }

  max(
    most_among(chunks, firsts, longest, start, shortest, tried - 1),
    run_bytes(chunks, firsts, start, tried - 1) + most_from(chunks, firsts, longest, start + tried),
  )
}

// One cell of best_by_count's table.
spec fn best_from(chunks: [Chunk], firsts: [Size], longest: [Size], start: Int, count: Int) -> Int {
  decreases (max(longest.size - start, 0), 2, 0)
  claim result >= 0

  if not (0 <= start < longest.size) { return 0 }

  best_among(chunks, firsts, longest, start, count, min(longest[start], count) + 1)
}

// The same, once the lengths below `tried` have been tried for the first run.
spec fn best_among(
  chunks: [Chunk],
  firsts: [Size],
  longest: [Size],
  start: Int,
  count: Int,
  tried: Int,
) -> Int {
  require start < longest.size
  decreases (max(longest.size - start, 0), 1, max(tried, 0))
  claim result >= 0

  if tried <= 0 { return 0 }

  max(
    best_among(chunks, firsts, longest, start, count, tried - 1),
    best_with(chunks, firsts, longest, start, count, tried - 1),
  )
}

// What one length offers the cell. That's 0 if too few backups come after it to make up the count.
spec fn best_with(
  chunks: [Chunk],
  firsts: [Size],
  longest: [Size],
  start: Int,
  count: Int,
  length: Int,
) -> Int {
  require start < longest.size, length >= 0
  decreases (max(longest.size - start, 0), 0, 0)

  if not can_make_up(longest, start, count, length) { return 0 }

  next = start + length + 1
  run_bytes(chunks, firsts, start, length)
    + best_from(chunks, firsts, longest, next, count - length)
}

spec fn can_make_up(longest: [Size], start: Int, count: Int, length: Int) -> Bool {
  count - length <= max(longest.size - 2 - start - length, 0)
}

// Whether no set of `count` backups that begins with this run frees enough.
spec fn falls_short(
  chunks: [Chunk],
  firsts: [Size],
  longest: [Size],
  start: Int,
  count: Int,
  length: Int,
  wanted: Int,
) -> Bool {
  require start < longest.size, length >= 0

  not can_make_up(longest, start, count, length)
    or best_with(chunks, firsts, longest, start, count, length) < wanted
}

spec fn is_best_row(
  row: [Int],
  chunks: [Chunk],
  firsts: [Size],
  longest: [Size],
  start: Int,
  max_count: Int,
) -> Bool {
  row.size == min(max_count, max(longest.size - 1 - start, 0)) + 1 and every count, freed in row {
    freed == best_from(chunks, firsts, longest, start, count)
      and freed <= bytes_between(chunks, first_at(firsts, start), backups_in(firsts))
  }
}

spec fn is_best_table(best: [List<Int>], chunks: [Chunk], firsts: [Size], longest: [Size]) -> Bool {
  best.size == longest.size + 1 and every start, row in best {
    is_best_row(row, chunks, firsts, longest, start, best[0].size - 1)
  }
}

proof fn most_is_largest(
  chunks: [Chunk],
  firsts: [Size],
  longest: [Size],
  start: Int,
  shortest: Int,
  tried: Int,
  length: Int,
) {
  require start < longest.size, 0 <= shortest <= length < tried

  claim run_bytes(chunks, firsts, start, length)
      + most_from(chunks, firsts, longest, start + length + 1)
    <= most_among(chunks, firsts, longest, start, shortest, tried)

  if length < tried - 1 {
    most_is_largest(chunks, firsts, longest, start, shortest, tried - 1, length)
  }
}

proof fn best_is_largest(
  chunks: [Chunk],
  firsts: [Size],
  longest: [Size],
  start: Int,
  count: Int,
  tried: Int,
) {
  require start < longest.size

  spec best = best_among(chunks, firsts, longest, start, count, tried)

  claim every length in 0..tried {
    best_with(chunks, firsts, longest, start, count, length) <= best
  }

  claim best == 0 or any length in 0..tried {
    best_with(chunks, firsts, longest, start, count, length) == best
  }

  if tried > 0 {
    best_is_largest(chunks, firsts, longest, start, count, tried - 1)
  }
}

// Whether a set has the other backup with this number.
spec fn has_other(set: [Run], firsts: [Size], other: Int) -> Bool {
  0 <= other < firsts.size - 2 and runs.covers(set, firsts[other + 1] - 1)
}

// Whether a set has every going backup before `end`.
spec fn has_going(set: [Run], firsts: [Size], end: Int) -> Bool {
  opaque

  every backup in 0..end { is_other(firsts, backup) or runs.covers(set, backup) }
}

// The first other backup from `start` on that a set spares, or else one past the newest.
spec fn next_kept(set: [Run], firsts: [Size], start: Int) -> Int {
  decreases max(firsts.size - start, 0)
  claim start <= result <= max(start, firsts.size - 2)
  claim not has_other(set, firsts, result)
  claim every other in start..result { has_other(set, firsts, other) }

  if has_other(set, firsts, start) { next_kept(set, firsts, start + 1) } else { start }
}

// A set's run has the going backups among its others too.
proof fn run_is_unbroken(set: [Run], firsts: [Size], start: Int) {
  require are_firsts(firsts, backups_in(firsts)), 0 <= start < firsts.size - 1
  require has_going(set, firsts, backups_in(firsts))

  decreases firsts.size - start
  claim every backup in firsts[start]..firsts[next_kept(set, firsts, start) + 1] - 1 {
    runs.covers(set, backup)
  }

  if has_other(set, firsts, start) { run_is_unbroken(set, firsts, start + 1) }
}

// is_allowed and includes_all, in terms of the results of first_backups and longest_runs.
spec fn is_within(set: [Run], firsts: [Size], longest: [Size]) -> Bool {
  opaque

  has_going(set, firsts, backups_in(firsts))
    and every start in 0..longest.size { next_kept(set, firsts, start) <= start + longest[start] }
}

// What a set frees of the chunks that begin at `start` or later.
spec fn freed_from(chunks: [Chunk], set: [Run], start: Int) -> Int {
  chunks.sum(chunk => if chunk.first >= start and is_freed(chunk, set) { chunk.size } else { 0 })
}

// How many other backups a set has, from `start` on.
spec fn count_from(set: [Run], firsts: [Size], start: Int) -> Int {
  decreases max(firsts.size - start, 0)
  claim 0 <= result <= max(firsts.size - 2 - start, 0)

  if start >= firsts.size - 2 { return 0 }

  Int(has_other(set, firsts, start)) + count_from(set, firsts, start + 1)
}

// No chunk that spans a survivor is freed.
proof fn freed_splits(chunks: [Chunk], backup_count: Int, set: [Run], start: Int, kept: Int) {
  spec sides = bytes_between(chunks, start, kept) + freed_from(chunks, set, kept + 1)

  require are_valid(chunks, backup_count), start <= kept
  require kept >= backup_count or not runs.covers(set, kept)

  claim freed_from(chunks, set, start) <= sides
  claim if (every backup in start..kept { runs.covers(set, backup) }) {
    freed_from(chunks, set, start) == sides
  }

  if chunks.last() is some(chunk) {
    freed_splits(chunks[..chunks.size - 1], backup_count, set, start, kept)
  }
}

proof fn count_splits(set: [Run], firsts: [Size], start: Int) {
  spec kept = next_kept(set, firsts, start)

  decreases max(firsts.size - start, 0)

  claim count_from(set, firsts, start) == kept - start + count_from(set, firsts, kept + 1)

  if start < kept { count_splits(set, firsts, start + 1) }
}

proof fn no_set_beats_most(
  chunks: [Chunk],
  backup_count: Int,
  firsts: [Size],
  longest: [Size],
  set: [Run],
  start: Int,
) {
  require are_valid(chunks, backup_count), are_limits(firsts, longest, backup_count)
  require is_within(set, firsts, longest), 0 <= start < firsts.size

  decreases max(firsts.size - start, 0)
  claim freed_from(chunks, set, firsts[start]) <= most_from(chunks, firsts, longest, start)

  if start < longest.size {
    shortest = shortest_needed(longest, start)
    kept = next_kept(set, firsts, start + shortest)
    no_set_beats_most(chunks, backup_count, firsts, longest, set, kept + 1)
    most_is_largest(chunks, firsts, longest, start, shortest, longest[start] + 1, kept - start)
  }
}

proof fn no_set_beats_best(
  chunks: [Chunk],
  backup_count: Int,
  firsts: [Size],
  longest: [Size],
  set: [Run],
  start: Int,
) {
  spec count = count_from(set, firsts, start)
  spec kept = next_kept(set, firsts, start)

  require are_valid(chunks, backup_count), are_limits(firsts, longest, backup_count)
  require is_within(set, firsts, longest), 0 <= start < firsts.size

  decreases max(firsts.size - start, 0)

  claim if start < longest.size {
    kept - start <= min(longest[start], count)
      and freed_from(chunks, set, firsts[start])
        <= best_with(chunks, firsts, longest, start, count, kept - start)
  }

  claim freed_from(chunks, set, firsts[start]) <= best_from(chunks, firsts, longest, start, count)

  if start < longest.size {
    // The set's bytes and its count both divide at its first survivor.
    freed_splits(chunks, backup_count, set, firsts[start], firsts[kept + 1] - 1)
    count_splits(set, firsts, start)
    no_set_beats_best(chunks, backup_count, firsts, longest, set, kept + 1)
    best_is_largest(chunks, firsts, longest, start, count, min(longest[start], count) + 1)
  }
}
