// Why taking the longest run that will do, at each start in turn, gives the oldest of the smallest
// sets.

part of forecaster

// Before `start`, a rival has either lost the tie already, or deleted just what the plan has. Then
// it has as many backups left to delete, and they free what's missing.
spec fn is_not_ahead(
  rival: [Run],
  set: [Run],
  chunks: [Chunk],
  starts: Starts,
  start: Int,
  left: Int,
  missing: Int,
) -> Bool {
  opaque

  first = starts.first_backup(start)
  is_older(set, rival, min(first, starts.backup_count))
    or (agree_before(set, rival, min(first, starts.backup_count))
      and count_from(rival, starts, start) == left
      and freed_from(chunks, rival, first) >= missing)
}

proof fn rival_stays_behind(
  rival: [Run],
  set: [Run],
  chunks: [Chunk],
  starts: Starts,
  start: Size,
  left: Int,
  missing: Int,
  length: Size,
) {
  spec (more, next) = (with_run(set, starts, start, length), start + length + 1)

  require are_valid(chunks, starts.backup_count)
  require is_laid_out(set, starts, start), start < starts.size, length <= starts.longest[start]
  require is_within(rival, starts), is_not_ahead(rival, set, chunks, starts, start, left, missing)
  require every longer in length + 1..=min(starts.longest[start], left) {
    falls_short(chunks, starts, start, left, longer, missing)
  }

  claim is_not_ahead(
    rival,
    more,
    chunks,
    starts,
    next,
    left - length,
    missing - run_bytes(chunks, starts, start, length),
  )

  if not is_older(set, rival, starts.first_backup(start)) {
    kept = next_kept(rival, starts, start)
    no_set_beats_best(chunks, starts, rival, start)

    // The rival's run can't be longer than the plan's, and if it's shorter, it has lost the tie.
    prove kept <= start + length
    run_is_unbroken(rival, starts, start)
    if kept == start + length { count_splits(rival, starts, start) }
  }
}

// Whether the part of a plan that's before `start` is as old as that of any rival of `count`
// backups.
spec fn leads(
  set: [Run],
  chunks: [Chunk],
  starts: Starts,
  wanted: Int,
  count: Int,
  start: Int,
  left: Int,
) -> Bool {
  opaque

  missing = wanted - freed_bytes(chunks, set)
  count_from(set, starts, 0) + left == count and every rival: List<Run> {
    if is_rival(rival, chunks, starts, wanted) and count_from(rival, starts, 0) == count {
      is_not_ahead(rival, set, chunks, starts, start, left, missing)
    }
  }
}

proof fn lead_begins(chunks: [Chunk], starts: Starts, wanted: Int, count: Int) {
  require are_valid(chunks, starts.backup_count)

  claim leads([], chunks, starts, wanted, count, 0, count)
}

proof fn lead_is_kept(
  set: [Run],
  chunks: [Chunk],
  starts: Starts,
  wanted: Int,
  count: Int,
  start: Size,
  left: Int,
  length: Size,
) {
  spec (more, next) = (with_run(set, starts, start, length), start + length + 1)
  spec missing = wanted - freed_bytes(chunks, set)

  require are_valid(chunks, starts.backup_count)
  require is_laid_out(set, starts, start), start < starts.size, length <= starts.longest[start]
  require leads(set, chunks, starts, wanted, count, start, left)
  require every longer in length + 1..=min(starts.longest[start], left) {
    falls_short(chunks, starts, start, left, longer, missing)
  }

  claim leads(more, chunks, starts, wanted, count, next, left - length)

  run_is_added(chunks, starts, set, start, length)
  still_missing = wanted - freed_bytes(chunks, more)
  prove every rival: List<Run> {
    if is_rival(rival, chunks, starts, wanted) and count_from(rival, starts, 0) == count {
      is_not_ahead(rival, more, chunks, starts, next, left - length, still_missing)
    }
  } by {
    rival_stays_behind(rival, set, chunks, starts, start, left, missing, length)
  }
}

proof fn leader_wins(
  set: [Run],
  chunks: [Chunk],
  starts: Starts,
  wanted: Int,
  count: Int,
  left: Size,
) {
  require is_laid_out(set, starts, starts.size), set.size <= starts.size
  require leads(set, chunks, starts, wanted, count, starts.size, left),
    freed_bytes(chunks, set) >= wanted
  require every rival: List<Run> {
    if is_rival(rival, chunks, starts, wanted) { count_from(rival, starts, 0) >= count }
  }

  claim beats_rivals(set, chunks, starts, wanted)

  laid_out_is_within(set, starts)

  // The plan would do too, so it can't have stopped short of the count.
  prove is_rival(set, chunks, starts, wanted) and left == 0
}
