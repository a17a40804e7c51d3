// Why the planner's limits admit just the allowed sets, and what a set that's built within them
// frees.

part of forecaster

// What Starts.new claims of the longest runs, in terms of the caller's arguments.
spec fn are_limits_for(starts: Starts, protected: [Int], gap_limit: Int?) -> Bool {
  opaque

  every start, length in starts.longest {
    not starts.is_too_long(start, length, gap_limit)
      and (length == 0 or not protected.has(starts.backup_of(start)))
      and (start + length == starts.other_count
        or protected.has(starts.backup_of(start + length))
        or starts.is_too_long(start, length + 1, gap_limit))
  }
}

spec fn with_run(set: [Run], starts: Starts, start: Size, length: Size) -> [Run] {
  (first, end) = (starts.first_backup(start), starts.backup_of(start + length))
  if first < end { set + [Run { first, last: end - 1 }] } else { set }
}

proof fn allowed_run_is_short(
  set: [Run],
  backup_count: Int,
  protected: [Int],
  gap_limit: Int?,
  first: Int,
  end: Int,
) {
  require is_allowed(set, backup_count, protected, gap_limit), 0 <= first, end <= backup_count
  require every backup in first..end { runs.covers(set, backup) }

  claim if gap_limit is some(limit) and first < end { end - first <= limit }
}

proof fn allowed_is_within(set: [Run], starts: Starts, protected: [Int], gap_limit: Int?) {
  require are_limits_for(starts, protected, gap_limit)
  require is_allowed(set, starts.backup_count, protected, gap_limit),
    has_going(set, starts, starts.backup_count)

  claim is_within(set, starts)

  prove every start in 0..starts.size {
    next_kept(set, starts, start) <= start + starts.longest[start]
  } by {
    (first, end) = (starts.first_backup(start), starts.backup_of(next_kept(set, starts, start)))
    allowed_run_is_short(set, starts.backup_count, protected, gap_limit, first, end)
  }
}

proof fn laid_out_is_allowed(set: [Run], starts: Starts, protected: [Int], gap_limit: Int?) {
  require are_limits_for(starts, protected, gap_limit)
  require is_laid_out(set, starts, starts.size)
  require every backup in protected { starts.is_other(backup) }
  require if gap_limit is some(limit) { limit >= 1 }

  claim is_allowed(set, starts.backup_count, protected, gap_limit)
  claim every run in set {
    every backup in protected { backup < run.first or backup > run.last }
  }

  claim if gap_limit is some(limit) {
    every run in set { run.last - run.first + 1 <= limit }
  }

  prove every run in set { not runs.covers(set, run.last + 1) }
}

// Carries best_plan's claims, which are about the limits, over to the caller's terms.
proof fn limits_are_the_rules(starts: Starts, protected: [Int], gap_limit: Int?, going: [Int]) {
  require are_limits_for(starts, protected, gap_limit), skips_going(starts, going)
  require every backup in protected { starts.is_other(backup) }
  require if gap_limit is some(limit) { limit >= 1 }

  claim every set: List<Run> {
    if is_allowed(set, starts.backup_count, protected, gap_limit) and includes_all(set, going) {
      is_within(set, starts)
    }
  } by {
    allowed_is_within(set, starts, protected, gap_limit)
  }

  claim every set: List<Run> {
    if is_laid_out(set, starts, starts.size) {
      is_allowed(set, starts.backup_count, protected, gap_limit)
        and includes_all(set, going)
        and every run in set {
          (every backup in protected { backup < run.first or backup > run.last })
            and if gap_limit is some(limit) { run.last - run.first + 1 <= limit }
        }
    }
  } by {
    laid_out_is_allowed(set, starts, protected, gap_limit)
  }

  claim every set: List<Run> {
    if includes_all(set, going) {
      deleted_count(set, starts.backup_count) == count_from(set, starts, 0) + going_count(starts)
    }
  } by {
    going_adds_to_count(set, starts, starts.other_count)
  }
}

proof fn counts_add_up(
  fewer: [Run],
  more: [Run],
  starts: Starts,
  first: Int,
  end: Int,
  start: Int,
) {
  spec other_count = starts.other_count

  require first <= end <= other_count, 0 <= start <= other_count
  require every other in 0..other_count {
    Int(has_other(more, starts, other))
      == Int(has_other(fewer, starts, other)) + Int(first <= other < end)
  }

  decreases other_count - start

  claim count_from(more, starts, start)
    == count_from(fewer, starts, start) + max(end - max(first, start), 0)

  if start < other_count { counts_add_up(fewer, more, starts, first, end, start + 1) }
}

proof fn run_is_added(chunks: [Chunk], starts: Starts, set: [Run], start: Size, length: Size) {
  spec more = with_run(set, starts, start, length)

  require are_valid(chunks, starts.backup_count)
  require is_laid_out(set, starts, start), start < starts.size, length <= starts.longest[start]

  claim is_laid_out(more, starts, start + length + 1)
  claim freed_bytes(chunks, more)
    == freed_bytes(chunks, set) + run_bytes(chunks, starts, start, length)
  claim freed_bytes(chunks, more) <= total_size(chunks)
  claim count_from(more, starts, 0) == count_from(set, starts, 0) + length

  (first, end) = (starts.first_backup(start), starts.backup_of(start + length))

  counts_add_up(set, more, starts, start, start + length, 0)
  if first < end {
    apart_runs_add_up(chunks, starts.backup_count, more, set.size)
    run_frees_between(chunks, starts.backup_count, more[set.size])
  }
}

// A length for the first run that gives most_among's result.
spec fn length_for_most(
  chunks: [Chunk],
  starts: Starts,
  start: Int,
  shortest: Int,
  tried: Int,
) -> Int {
  require start < starts.size, 0 <= shortest < tried, are_valid(chunks, starts.backup_count)

  claim shortest <= result < tried
  claim most_among(chunks, starts, start, shortest, tried)
    == run_bytes(chunks, starts, start, result) + most_from(chunks, starts, start + result + 1)

  if tried - 1 > shortest
      and most_among(chunks, starts, start, shortest, tried - 1)
        == most_among(chunks, starts, start, shortest, tried) {
    length_for_most(chunks, starts, start, shortest, tried - 1)
  } else {
    tried - 1
  }
}

proof fn most_is_reached(chunks: [Chunk], starts: Starts, earlier: [Run], start: Size) {
  require are_valid(chunks, starts.backup_count)
  require is_laid_out(earlier, starts, start), earlier.size <= start

  decreases starts.size - start
  claim is_reached(chunks, starts, freed_bytes(chunks, earlier) + most_from(chunks, starts, start))

  if start < starts.size {
    shortest = starts.shortest_needed(start)
    length = length_for_most(chunks, starts, start, shortest, starts.longest[start] + 1)
    run_is_added(chunks, starts, earlier, start, length)
    most_is_reached(chunks, starts, with_run(earlier, starts, start, length), start + length + 1)
  }
}

// So a table that's as wide as the history has a set for any amount that's within reach.
proof fn some_count_frees_most(chunks: [Chunk], starts: Starts) {
  require are_valid(chunks, starts.backup_count)

  claim is_reached(chunks, starts, most_from(chunks, starts, 0))
  claim any count in 0..starts.size {
    best_from(chunks, starts, 0, count) >= most_from(chunks, starts, 0)
  }

  nothing_is_freed(chunks, starts.backup_count)
  most_is_reached(chunks, starts, [], 0)
  prove every set: List<Run> {
    if is_laid_out(set, starts, starts.size) {
      freed_bytes(chunks, set) <= best_from(chunks, starts, 0, count_from(set, starts, 0))
    }
  } by {
    laid_out_is_within(set, starts)
    tables_bound_set(chunks, starts, set)
  }
}

proof fn laid_out_is_within(set: [Run], starts: Starts) {
  require is_laid_out(set, starts, starts.size)

  claim is_within(set, starts)

  prove every run in set { not runs.covers(set, run.last + 1) }
}

proof fn tables_bound_set(chunks: [Chunk], starts: Starts, set: [Run]) {
  require are_valid(chunks, starts.backup_count), is_within(set, starts)

  claim freed_bytes(chunks, set) <= most_from(chunks, starts, 0)
  claim freed_bytes(chunks, set) <= best_from(chunks, starts, 0, count_from(set, starts, 0))

  no_set_beats_most(chunks, starts, set, 0)
  no_set_beats_best(chunks, starts, set, 0)
}

proof fn tables_bound_every_set(chunks: [Chunk], starts: Starts) {
  require are_valid(chunks, starts.backup_count)

  claim every set: List<Run> {
    if is_within(set, starts) {
      freed_bytes(chunks, set) <= most_from(chunks, starts, 0)
        and freed_bytes(chunks, set) <= best_from(chunks, starts, 0, count_from(set, starts, 0))
    }
  } by {
    tables_bound_set(chunks, starts, set)
  }
}
