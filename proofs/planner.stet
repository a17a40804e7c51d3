// Why no allowed set beats the planner's tables.

part of forecaster

// The prices on the two sides of a survivor can be added without overflow.
proof fn sides_fit(chunks: [Chunk], starts: Starts, start: Size, length: Size) {
  spec price = run_bytes(chunks, starts, start, length)
  spec later = bytes_from(chunks, starts, start + length + 1)

  require are_valid(chunks, starts.backup_count), start + length < starts.size

  claim price >= 0 and later >= 0
  claim price + later <= bytes_from(chunks, starts, start) <= total_size(chunks)
}

proof fn run_frees_between(chunks: [Chunk], backup_count: Int, run: Run) {
  require are_valid(chunks, backup_count)

  claim freed_bytes(chunks, [run]) == bytes_between(chunks, run.first, run.last + 1)

  if chunks.last() is some(chunk) {
    run_frees_between(chunks[..chunks.size - 1], backup_count, run)
  }
}

proof fn most_is_largest(
  chunks: [Chunk],
  starts: Starts,
  start: Int,
  shortest: Int,
  tried: Int,
  length: Int,
) {
  require start < starts.size, 0 <= shortest <= length < tried

  claim run_bytes(chunks, starts, start, length) + most_from(chunks, starts, start + length + 1)
    <= most_among(chunks, starts, start, shortest, tried)

  if length < tried - 1 {
    most_is_largest(chunks, starts, start, shortest, tried - 1, length)
  }
}

proof fn best_is_largest(chunks: [Chunk], starts: Starts, start: Int, count: Int, tried: Int) {
  require start < starts.size

  spec best = best_among(chunks, starts, start, count, tried)

  claim every length in 0..tried { best_with(chunks, starts, start, count, length) <= best }

  claim best == 0
    or any length in 0..tried { best_with(chunks, starts, start, count, length) == best }

  if tried > 0 { best_is_largest(chunks, starts, start, count, tried - 1) }
}

// A set's run has the going backups among its others too.
proof fn run_is_unbroken(set: [Run], starts: Starts, start: Int) {
  spec end = starts.backup_of(next_kept(set, starts, start))

  require 0 <= start < starts.size, has_going(set, starts, starts.backup_count)

  decreases starts.size - start

  claim every backup in starts.first_backup(start)..end { runs.covers(set, backup) }

  if has_other(set, starts, start) { run_is_unbroken(set, starts, start + 1) }
}

// What a set frees of the chunks that begin at backup `first` or later.
spec fn freed_from(chunks: [Chunk], set: [Run], first: Int) -> Int {
  chunks.sum(chunk => if chunk.first >= first and is_freed(chunk, set) { chunk.size } else { 0 })
}

// No chunk that spans a survivor is freed.
proof fn freed_splits(chunks: [Chunk], backup_count: Int, set: [Run], first: Int, kept: Int) {
  spec sides = bytes_between(chunks, first, kept) + freed_from(chunks, set, kept + 1)

  require are_valid(chunks, backup_count), first <= kept
  require kept >= backup_count or not runs.covers(set, kept)

  claim freed_from(chunks, set, first) <= sides
  claim if (every backup in first..kept { runs.covers(set, backup) }) {
    freed_from(chunks, set, first) == sides
  }

  if chunks.last() is some(chunk) {
    freed_splits(chunks[..chunks.size - 1], backup_count, set, first, kept)
  }
}

proof fn count_splits(set: [Run], starts: Starts, start: Int) {
  spec kept = next_kept(set, starts, start)

  decreases max(starts.size - start, 0)

  claim count_from(set, starts, start) == kept - start + count_from(set, starts, kept + 1)

  if start < kept { count_splits(set, starts, start + 1) }
}

proof fn no_set_beats_most(chunks: [Chunk], starts: Starts, set: [Run], start: Int) {
  require are_valid(chunks, starts.backup_count)
  require is_within(set, starts), 0 <= start <= starts.size

  decreases max(starts.size - start, 0)
  claim freed_from(chunks, set, starts.first_backup(start)) <= most_from(chunks, starts, start)

  if start < starts.size {
    shortest = starts.shortest_needed(start)
    kept = next_kept(set, starts, start + shortest)
    no_set_beats_most(chunks, starts, set, kept + 1)
    most_is_largest(chunks, starts, start, shortest, starts.longest[start] + 1, kept - start)
  }
}

proof fn no_set_beats_best(chunks: [Chunk], starts: Starts, set: [Run], start: Int) {
  spec count = count_from(set, starts, start)
  spec kept = next_kept(set, starts, start)

  require are_valid(chunks, starts.backup_count)
  require is_within(set, starts), 0 <= start <= starts.size

  decreases max(starts.size - start, 0)

  claim if start < starts.size {
    kept - start <= min(starts.longest[start], count)
      and freed_from(chunks, set, starts.first_backup(start))
        <= best_with(chunks, starts, start, count, kept - start)
  }

  claim freed_from(chunks, set, starts.first_backup(start))
    <= best_from(chunks, starts, start, count)

  if start < starts.size {
    // The set's bytes and its count both divide at its first survivor.
    (first, end) = (starts.first_backup(start), starts.backup_of(kept))
    freed_splits(chunks, starts.backup_count, set, first, end)
    count_splits(set, starts, start)
    no_set_beats_best(chunks, starts, set, kept + 1)
    best_is_largest(chunks, starts, start, count, min(starts.longest[start], count) + 1)
  }
}
