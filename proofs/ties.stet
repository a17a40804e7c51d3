// Why taking the longest run that will do, at each start in turn, gives the oldest of the smallest
// sets.

part of forecaster

// Whether a set would do for the plan.
spec fn is_rival(
  set: [Run],
  chunks: [Chunk],
  firsts: [Size],
  longest: [Size],
  wanted: Int,
) -> Bool {
  is_within(set, firsts, longest) and freed_bytes(chunks, set) >= wanted
}

// Before `start`, a rival has either lost the tie already, or deleted just what the plan has. Then
// it has as many backups left to delete, and they free what's missing.
spec fn is_not_ahead(
  rival: [Run],
  set: [Run],
  chunks: [Chunk],
  firsts: [Size],
  start: Int,
  left: Int,
  missing: Int,
) -> Bool {
  opaque

  first = first_at(firsts, start)
  is_older(set, rival, min(first, backups_in(firsts)))
    or (agree_before(set, rival, min(first, backups_in(firsts)))
      and count_from(rival, firsts, start) == left
      and freed_from(chunks, rival, first) >= missing)
}

proof fn rival_stays_behind(
  rival: [Run],
  set: [Run],
  chunks: [Chunk],
  firsts: [Size],
  longest: [Size],
  start: Size,
  left: Int,
  missing: Int,
  length: Size,
) {
  spec backup_count = backups_in(firsts)
  spec (more, next) = (with_run(set, firsts, start, length), start + length + 1)

  require are_valid(chunks, backup_count), are_limits(firsts, longest, backup_count)
  require is_laid_out(set, firsts, longest, start), start < longest.size, length <= longest[start]
  require is_within(rival, firsts, longest),
    is_not_ahead(rival, set, chunks, firsts, start, left, missing)
  require every longer in length + 1..=min(longest[start], left) {
    falls_short(chunks, firsts, longest, start, left, longer, missing)
  }

  claim is_not_ahead(
    rival,
    more,
    chunks,
    firsts,
    next,
    left - length,
    missing - run_bytes(chunks, firsts, start, length),
  )

  if not is_older(set, rival, firsts[start]) {
    kept = next_kept(rival, firsts, start)
    no_set_beats_best(chunks, backup_count, firsts, longest, rival, start)

    // The rival's run can't be longer than the plan's, and if it's shorter, it has lost the tie.
    prove kept <= start + length
    run_is_unbroken(rival, firsts, start)
    if kept == start + length { count_splits(rival, firsts, start) }
  }
}

// Whether the part of a plan that's before `start` is as old as that of any rival of `count`
// backups.
spec fn leads(
  set: [Run],
  chunks: [Chunk],
  firsts: [Size],
  longest: [Size],
  wanted: Int,
  count: Int,
  start: Int,
  left: Int,
) -> Bool {
  opaque

  missing = wanted - freed_bytes(chunks, set)
  count_from(set, firsts, 0) + left == count and every rival: List<Run> {
    if is_rival(rival, chunks, firsts, longest, wanted) and count_from(rival, firsts, 0) == count {
      is_not_ahead(rival, set, chunks, firsts, start, left, missing)
    }
  }
}

spec fn beats_rivals(
  set: [Run],
  chunks: [Chunk],
  firsts: [Size],
  longest: [Size],
  wanted: Int,
) -> Bool {
  backup_count = backups_in(firsts)
  count = count_from(set, firsts, 0)
  every rival: List<Run> {
    if is_rival(rival, chunks, firsts, longest, wanted) {
      count < count_from(rival, firsts, 0)
        or (count == count_from(rival, firsts, 0) and not is_older(rival, set, backup_count))
    }
  }
}

proof fn lead_begins(chunks: [Chunk], firsts: [Size], longest: [Size], wanted: Int, count: Int) {
  spec backup_count = backups_in(firsts)

  require are_valid(chunks, backup_count), are_firsts(firsts, backup_count)

  claim leads([], chunks, firsts, longest, wanted, count, 0, count)
}

proof fn lead_is_kept(
  set: [Run],
  chunks: [Chunk],
  firsts: [Size],
  longest: [Size],
  wanted: Int,
  count: Int,
  start: Size,
  left: Int,
  length: Size,
) {
  spec backup_count = backups_in(firsts)
  spec (more, next) = (with_run(set, firsts, start, length), start + length + 1)
  spec missing = wanted - freed_bytes(chunks, set)

  require are_valid(chunks, backup_count), are_limits(firsts, longest, backup_count)
  require is_laid_out(set, firsts, longest, start), start < longest.size, length <= longest[start]
  require leads(set, chunks, firsts, longest, wanted, count, start, left)
  require every longer in length + 1..=min(longest[start], left) {
    falls_short(chunks, firsts, longest, start, left, longer, missing)
  }

  claim leads(more, chunks, firsts, longest, wanted, count, next, left - length)

  run_is_added(chunks, backup_count, firsts, longest, set, start, length)
  still_missing = wanted - freed_bytes(chunks, more)
  prove every rival: List<Run> {
    if is_rival(rival, chunks, firsts, longest, wanted) and count_from(rival, firsts, 0) == count {
      is_not_ahead(rival, more, chunks, firsts, next, left - length, still_missing)
    }
  } by {
    rival_stays_behind(rival, set, chunks, firsts, longest, start, left, missing, length)
  }
}

proof fn leader_wins(
  set: [Run],
  chunks: [Chunk],
  firsts: [Size],
  longest: [Size],
  wanted: Int,
  count: Int,
  left: Size,
) {
  spec backup_count = backups_in(firsts)

  require are_limits(firsts, longest, backup_count),
    is_laid_out(set, firsts, longest, longest.size),
    set.size <= longest.size
  require leads(set, chunks, firsts, longest, wanted, count, longest.size, left),
    freed_bytes(chunks, set) >= wanted
  require every rival: List<Run> {
    if is_rival(rival, chunks, firsts, longest, wanted) { count_from(rival, firsts, 0) >= count }
  }

  claim beats_rivals(set, chunks, firsts, longest, wanted)

  laid_out_is_within(set, firsts, longest)

  // The plan would do too, so it can't have stopped short of the count.
  prove is_rival(set, chunks, firsts, longest, wanted) and left == 0
}
