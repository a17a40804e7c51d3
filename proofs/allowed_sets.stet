// Why the planner's limits admit just the allowed sets, and what a set that's built within them
// frees.

part of forecaster

spec fn is_too_long(firsts: [Size], start: Int, length: Int, gap_limit: Int?) -> Bool {
  gap_limit is some(limit)
    and first_at(firsts, start + length + 1) - 1 - first_at(firsts, start) > limit
}

// One item of longest_runs' result. The end, a protected backup or the gap limit stops the run.
spec fn is_longest(
  firsts: [Size],
  start: Int,
  length: Int,
  is_protected: [Bool],
  gap_limit: Int?,
) -> Bool {
  not is_too_long(firsts, start, length, gap_limit)
    and (length == 0 or is_protected.get(first_at(firsts, start + 1) - 1) == false)
    and (start + length == firsts.size - 2
      or is_protected.get(first_at(firsts, start + length + 1) - 1) == true
      or is_too_long(firsts, start, length + 1, gap_limit))
}

// longest_runs' result, in terms of the caller's arguments.
spec fn are_limits_for(firsts: [Size], longest: [Size], protected: [Int], gap_limit: Int?) -> Bool {
  opaque

  every start, length in longest {
    not is_too_long(firsts, start, length, gap_limit)
      and (length == 0 or not protected.has(first_at(firsts, start + 1) - 1))
      and (start + length == firsts.size - 2
        or protected.has(first_at(firsts, start + length + 1) - 1)
        or is_too_long(firsts, start, length + 1, gap_limit))
  }
}

spec fn keeps_to_limits(run: Run, firsts: [Size], longest: [Size]) -> Bool {
  opaque

  any start, length in longest {
    run.first == first_at(firsts, start) and run.last + 1 < first_at(firsts, start + length + 1)
  }
}

// Whether the runs keep to the limits, a survivor follows each of them before `start`, and they
// have the going backups up to there.
spec fn is_laid_out(set: [Run], firsts: [Size], longest: [Size], start: Int) -> Bool {
  0 <= start < firsts.size
    and runs.are_apart(set)
    and has_going(set, firsts, firsts[start] - 1)
    and every run in set {
      0 <= run.first <= run.last < firsts[start] - 1 and keeps_to_limits(run, firsts, longest)
    }
}

spec fn with_run(set: [Run], firsts: [Size], start: Size, length: Size) -> [Run] {
  (first, end) = (first_at(firsts, start), first_at(firsts, start + length + 1) - 1)
  if first < end { set + [Run { first, last: end - 1 }] } else { set }
}

proof fn allowed_run_is_short(
  set: [Run],
  backup_count: Int,
  protected: [Int],
  gap_limit: Int?,
  first: Int,
  end: Int,
) {
  require is_allowed(set, backup_count, protected, gap_limit), 0 <= first, end <= backup_count
  require every backup in first..end { runs.covers(set, backup) }

  claim if gap_limit is some(limit) and first < end { end - first <= limit }
}

proof fn allowed_is_within(
  set: [Run],
  firsts: [Size],
  longest: [Size],
  protected: [Int],
  gap_limit: Int?,
) {
  spec backup_count = backups_in(firsts)

  require are_limits(firsts, longest, backup_count)
  require are_limits_for(firsts, longest, protected, gap_limit)
  require is_allowed(set, backup_count, protected, gap_limit), has_going(set, firsts, backup_count)

  claim is_within(set, firsts, longest)

  prove every start in 0..longest.size {
    next_kept(set, firsts, start) <= start + longest[start]
  } by {
    end = firsts[next_kept(set, firsts, start) + 1] - 1
    allowed_run_is_short(set, backup_count, protected, gap_limit, firsts[start], end)
  }
}

proof fn laid_out_is_allowed(
  set: [Run],
  firsts: [Size],
  longest: [Size],
  protected: [Int],
  gap_limit: Int?,
) {
  spec backup_count = backups_in(firsts)

  require are_limits(firsts, longest, backup_count)
  require are_limits_for(firsts, longest, protected, gap_limit)
  require is_laid_out(set, firsts, longest, longest.size)
  require every backup in protected { is_other(firsts, backup) }
  require if gap_limit is some(limit) { limit >= 1 }

  claim is_allowed(set, backup_count, protected, gap_limit)
  claim every run in set {
    every backup in protected { backup < run.first or backup > run.last }
  }

  claim if gap_limit is some(limit) {
    every run in set { run.last - run.first + 1 <= limit }
  }

  prove every run in set { not runs.covers(set, run.last + 1) }
}

// Carries best_plan's claims, which are about the limits, over to the caller's terms.
proof fn limits_are_the_rules(
  firsts: [Size],
  longest: [Size],
  protected: [Int],
  gap_limit: Int?,
  going: [Int],
) {
  spec backup_count = backups_in(firsts)

  require are_limits(firsts, longest, backup_count)
  require are_limits_for(firsts, longest, protected, gap_limit), are_firsts_for(firsts, going)
  require every backup in protected { is_other(firsts, backup) }
  require if gap_limit is some(limit) { limit >= 1 }

  claim every set: List<Run> {
    if is_allowed(set, backup_count, protected, gap_limit) and includes_all(set, going) {
      is_within(set, firsts, longest)
    }
  } by {
    allowed_is_within(set, firsts, longest, protected, gap_limit)
  }

  claim every set: List<Run> {
    if is_laid_out(set, firsts, longest, longest.size) {
      is_allowed(set, backup_count, protected, gap_limit)
        and includes_all(set, going)
        and every run in set {
          (every backup in protected { backup < run.first or backup > run.last })
            and if gap_limit is some(limit) { run.last - run.first + 1 <= limit }
        }
    }
  } by {
    laid_out_is_allowed(set, firsts, longest, protected, gap_limit)
  }

  claim every set: List<Run> {
    if includes_all(set, going) {
      deleted_count(set, backup_count) == count_from(set, firsts, 0) + going_count(firsts)
    }
  } by {
    going_adds_to_count(set, firsts, firsts.size - 2)
  }
}

proof fn counts_add_up(
  fewer: [Run],
  more: [Run],
  firsts: [Size],
  first: Int,
  end: Int,
  start: Int,
) {
  spec other_count = firsts.size - 2

  require first <= end <= other_count, 0 <= start <= other_count
  require every other in 0..other_count {
    Int(has_other(more, firsts, other))
      == Int(has_other(fewer, firsts, other)) + Int(first <= other < end)
  }

  decreases other_count - start

  claim count_from(more, firsts, start)
    == count_from(fewer, firsts, start) + max(end - max(first, start), 0)

  if start < other_count { counts_add_up(fewer, more, firsts, first, end, start + 1) }
}

proof fn run_is_added(
  chunks: [Chunk],
  backup_count: Int,
  firsts: [Size],
  longest: [Size],
  set: [Run],
  start: Size,
  length: Size,
) {
  spec more = with_run(set, firsts, start, length)

  require are_valid(chunks, backup_count), are_limits(firsts, longest, backup_count)
  require is_laid_out(set, firsts, longest, start), start < longest.size, length <= longest[start]

  claim is_laid_out(more, firsts, longest, start + length + 1)
  claim freed_bytes(chunks, more)
    == freed_bytes(chunks, set) + run_bytes(chunks, firsts, start, length)
  claim freed_bytes(chunks, more) <= total_size(chunks)
  claim count_from(more, firsts, 0) == count_from(set, firsts, 0) + length

  (first, end) = (firsts[start], firsts[start + length + 1] - 1)

  counts_add_up(set, more, firsts, start, start + length, 0)
  if first < end {
    apart_runs_add_up(chunks, backup_count, more, set.size)
    run_frees_between(chunks, backup_count, more[set.size])
  }
}

spec fn is_reached(chunks: [Chunk], firsts: [Size], longest: [Size], freed: Int) -> Bool {
  any set: List<Run> {
    is_laid_out(set, firsts, longest, longest.size) and freed_bytes(chunks, set) == freed
  }
}

// A length for the first run that gives most_among's result.
spec fn length_for_most(
  chunks: [Chunk],
  firsts: [Size],
  longest: [Size],
  start: Int,
  shortest: Int,
  tried: Int,
) -> Int {
  require start < longest.size, 0 <= shortest < tried, are_valid(chunks, backups_in(firsts))

  claim shortest <= result < tried
  claim most_among(chunks, firsts, longest, start, shortest, tried)
    == run_bytes(chunks, firsts, start, result)
      + most_from(chunks, firsts, longest, start + result + 1)

  if tried - 1 > shortest
      and most_among(chunks, firsts, longest, start, shortest, tried - 1)
        == most_among(chunks, firsts, longest, start, shortest, tried) {
    length_for_most(chunks, firsts, longest, start, shortest, tried - 1)
  } else {
    tried - 1
  }
}

proof fn most_is_reached(
  chunks: [Chunk],
  backup_count: Int,
  firsts: [Size],
  longest: [Size],
  earlier: [Run],
  start: Size,
) {
  require are_valid(chunks, backup_count), are_limits(firsts, longest, backup_count)
  require is_laid_out(earlier, firsts, longest, start), earlier.size <= start

  decreases longest.size - start
  claim is_reached(
    chunks,
    firsts,
    longest,
    freed_bytes(chunks, earlier) + most_from(chunks, firsts, longest, start),
  )

  if start < longest.size {
    shortest = shortest_needed(longest, start)
    length = length_for_most(chunks, firsts, longest, start, shortest, longest[start] + 1)
    run_is_added(chunks, backup_count, firsts, longest, earlier, start, length)
    most_is_reached(
      chunks,
      backup_count,
      firsts,
      longest,
      with_run(earlier, firsts, start, length),
      start + length + 1,
    )
  }
}

// So a table that's as wide as the history has a set for any amount that's within reach.
proof fn some_count_frees_most(
  chunks: [Chunk],
  backup_count: Int,
  firsts: [Size],
  longest: [Size],
) {
  require are_valid(chunks, backup_count), are_limits(firsts, longest, backup_count)

  claim is_reached(chunks, firsts, longest, most_from(chunks, firsts, longest, 0))
  claim any count in 0..longest.size {
    best_from(chunks, firsts, longest, 0, count) >= most_from(chunks, firsts, longest, 0)
  }

  nothing_is_freed(chunks, backup_count)
  most_is_reached(chunks, backup_count, firsts, longest, [], 0)
  prove every set: List<Run> {
    if is_laid_out(set, firsts, longest, longest.size) {
      freed_bytes(chunks, set) <= best_from(chunks, firsts, longest, 0, count_from(set, firsts, 0))
    }
  } by {
    laid_out_is_within(set, firsts, longest)
    tables_bound_set(chunks, backup_count, firsts, longest, set)
  }
}

proof fn laid_out_is_within(set: [Run], firsts: [Size], longest: [Size]) {
  require are_limits(firsts, longest, backups_in(firsts)),
    is_laid_out(set, firsts, longest, longest.size)

  claim is_within(set, firsts, longest)

  prove every run in set { not runs.covers(set, run.last + 1) }
}

proof fn tables_bound_set(
  chunks: [Chunk],
  backup_count: Int,
  firsts: [Size],
  longest: [Size],
  set: [Run],
) {
  require are_valid(chunks, backup_count),
    are_limits(firsts, longest, backup_count),
    is_within(set, firsts, longest)

  claim freed_bytes(chunks, set) <= most_from(chunks, firsts, longest, 0)
  claim freed_bytes(chunks, set)
    <= best_from(chunks, firsts, longest, 0, count_from(set, firsts, 0))

  no_set_beats_most(chunks, backup_count, firsts, longest, set, 0)
  no_set_beats_best(chunks, backup_count, firsts, longest, set, 0)
}

proof fn tables_bound_every_set(
  chunks: [Chunk],
  backup_count: Int,
  firsts: [Size],
  longest: [Size],
) {
  require are_valid(chunks, backup_count), are_limits(firsts, longest, backup_count)

  claim every set: List<Run> {
    if is_within(set, firsts, longest) {
      freed_bytes(chunks, set) <= most_from(chunks, firsts, longest, 0)
        and freed_bytes(chunks, set)
          <= best_from(chunks, firsts, longest, 0, count_from(set, firsts, 0))
    }
  } by {
    tables_bound_set(chunks, backup_count, firsts, longest, set)
  }
}
