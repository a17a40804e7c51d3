// Why taking the longest run that will do, at each start in turn, gives the oldest of the smallest
// sets.

part of forecaster

// Whether a set would do for the plan.
spec fn is_rival(set: [Run], chunks: [Chunk], longest: [Size], wanted: Int) -> Bool {
  is_within(set, longest) and freed_bytes(chunks, set) >= wanted
}

// Before `start`, a rival has either lost the tie already, or deleted just what the plan has. Then
// it has as many backups left to delete, and they free what's missing.
spec fn is_not_ahead(
  rival: [Run],
  set: [Run],
  chunks: [Chunk],
  backup_count: Int,
  start: Int,
  left: Int,
  missing: Int,
) -> Bool {
  opaque

  is_older(set, rival, min(start, backup_count))
    or (agree_before(set, rival, min(start, backup_count))
      and count_from(rival, start, backup_count) == left
      and freed_from(chunks, rival, start) >= missing)
}

proof fn rival_stays_behind(
  rival: [Run],
  set: [Run],
  chunks: [Chunk],
  longest: [Size],
  start: Size,
  left: Int,
  missing: Int,
  length: Size,
) {
  spec backup_count = longest.size - 1
  spec (more, next) = (with_run(set, start, length), start + length + 1)

  require are_valid(chunks, backup_count), are_limits(longest, backup_count)
  require is_laid_out(set, longest, start), start < backup_count, length <= longest[start]
  require is_within(rival, longest),
    is_not_ahead(rival, set, chunks, backup_count, start, left, missing)
  require every longer in length + 1..=min(longest[start], left) {
    best_with(chunks, longest, start, left, longer) < missing
  }

  claim is_not_ahead(
    rival,
    more,
    chunks,
    backup_count,
    next,
    left - length,
    missing - bytes_between(chunks, start, start + length),
  )

  if not is_older(set, rival, start) {
    kept = next_kept(rival, start, backup_count)
    no_set_beats_best(chunks, backup_count, longest, rival, start)

    // The rival's run can't be longer than the plan's, and if it's shorter, it has lost the tie.
    prove kept <= start + length
    if kept == start + length { count_splits(rival, start, backup_count) }
  }
}

// Whether the part of a plan that's before `start` is as old as that of any rival of `count`
// backups.
spec fn leads(
  set: [Run],
  chunks: [Chunk],
  longest: [Size],
  wanted: Int,
  count: Int,
  start: Int,
  left: Int,
) -> Bool {
  opaque

  (backup_count, missing) = (longest.size - 1, wanted - freed_bytes(chunks, set))
  count_from(set, 0, backup_count) + left == count and every rival: List<Run> {
    if is_rival(rival, chunks, longest, wanted) and count_from(rival, 0, backup_count) == count {
      is_not_ahead(rival, set, chunks, backup_count, start, left, missing)
    }
  }
}

spec fn beats_rivals(set: [Run], chunks: [Chunk], longest: [Size], wanted: Int) -> Bool {
  backup_count = longest.size - 1
  count = count_from(set, 0, backup_count)
  every rival: List<Run> {
    if is_rival(rival, chunks, longest, wanted) {
      count < count_from(rival, 0, backup_count)
        or (count == count_from(rival, 0, backup_count) and not is_older(rival, set, backup_count))
    }
  }
}

proof fn lead_begins(chunks: [Chunk], longest: [Size], wanted: Int, count: Int) {
  spec backup_count = longest.size - 1

  require are_valid(chunks, backup_count)

  claim leads([], chunks, longest, wanted, count, 0, count)
}

proof fn lead_is_kept(
  set: [Run],
  chunks: [Chunk],
  longest: [Size],
  wanted: Int,
  count: Int,
  start: Size,
  left: Int,
  length: Size,
) {
  spec backup_count = longest.size - 1
  spec (more, next) = (with_run(set, start, length), start + length + 1)
  spec missing = wanted - freed_bytes(chunks, set)

  require are_valid(chunks, backup_count), are_limits(longest, backup_count)
  require is_laid_out(set, longest, start), start < backup_count, length <= longest[start]
  require leads(set, chunks, longest, wanted, count, start, left)
  require every longer in length + 1..=min(longest[start], left) {
    best_with(chunks, longest, start, left, longer) < missing
  }

  claim leads(more, chunks, longest, wanted, count, next, left - length)

  run_is_added(chunks, backup_count, longest, set, start, length)
  still_missing = wanted - freed_bytes(chunks, more)
  prove every rival: List<Run> {
    if is_rival(rival, chunks, longest, wanted) and count_from(rival, 0, backup_count) == count {
      is_not_ahead(rival, more, chunks, backup_count, next, left - length, still_missing)
    }
  } by {
    rival_stays_behind(rival, set, chunks, longest, start, left, missing, length)
  }
}

proof fn leader_wins(
  set: [Run],
  chunks: [Chunk],
  longest: [Size],
  wanted: Int,
  count: Int,
  start: Size,
  left: Size,
) {
  spec backup_count = longest.size - 1

  require are_limits(longest, backup_count),
    is_laid_out(set, longest, start),
    set.size <= backup_count
  require leads(set, chunks, longest, wanted, count, start, left),
    freed_bytes(chunks, set) >= wanted
  require every rival: List<Run> {
    if is_rival(rival, chunks, longest, wanted) { count_from(rival, 0, backup_count) >= count }
  }

  claim beats_rivals(set, chunks, longest, wanted)

  laid_out_is_within(set, longest)

  // The plan would do too, so it can't have stopped short of the count.
  prove is_rival(set, chunks, longest, wanted) and left == 0
}
