// Why the planner's limits admit just the allowed sets, and what a set that's built within them
// frees.

part of forecaster

// longest_runs' result, in terms of the caller's arguments.
spec fn are_limits_for(longest: [Size], protected: [Int], gap_limit: Int?) -> Bool {
  opaque

  every start in 0..longest.size - 1 {
    longest[start] == longest_before(longest[start + 1], protected.has(start), gap_limit)
  }
}

spec fn longest_before(next: Int, is_protected: Bool, gap_limit: Int?) -> Int {
  if is_protected { 0 } else if gap_limit is some(limit) { min(next + 1, limit) } else { next + 1 }
}

// Whether the runs keep to the limits, and a survivor follows each of them before `start`.
spec fn is_laid_out(set: [Run], longest: [Size], start: Int) -> Bool {
  runs.are_apart(set) and every run in set {
    0 <= run.first <= run.last < longest.size - 1
      and run.last + 1 < start
      and run.last < run.first + longest[run.first]
  }
}

spec fn with_run(set: [Run], start: Size, length: Size) -> [Run] {
  if length == 0 { set } else { set + [Run { first: start, last: start + length - 1 }] }
}

proof fn allowed_is_within(set: [Run], longest: [Size], protected: [Int], gap_limit: Int?) {
  require are_limits_for(longest, protected, gap_limit)
  require is_allowed(set, longest.size - 1, protected, gap_limit)

  claim is_within(set, longest)
}

proof fn laid_out_is_allowed(set: [Run], longest: [Size], protected: [Int], gap_limit: Int?) {
  spec backup_count = longest.size - 1

  require are_limits(longest, backup_count), are_limits_for(longest, protected, gap_limit)
  require is_laid_out(set, longest, backup_count + 1)
  require if gap_limit is some(limit) { limit >= 1 }

  claim is_allowed(set, backup_count, protected, gap_limit)
  claim every run in set {
    every backup in protected { backup < run.first or backup > run.last }
  }

  claim if gap_limit is some(limit) {
    every run in set { run.last - run.first + 1 <= limit }
  }

  prove every run in set { not runs.covers(set, run.last + 1) }

  prove every backup in protected {
    if 0 <= backup < backup_count { longest[backup] == 0 }
  }
}

// Carries best_plan's claims, which are about the limits, over to the caller's terms.
proof fn limits_are_the_rules(longest: [Size], protected: [Int], gap_limit: Int?) {
  spec backup_count = longest.size - 1

  require are_limits(longest, backup_count), are_limits_for(longest, protected, gap_limit)
  require if gap_limit is some(limit) { limit >= 1 }

  claim every set: List<Run> {
    if is_allowed(set, backup_count, protected, gap_limit) { is_within(set, longest) }
  } by {
    allowed_is_within(set, longest, protected, gap_limit)
  }

  claim every set: List<Run> {
    if is_laid_out(set, longest, longest.size) {
      is_allowed(set, backup_count, protected, gap_limit) and every run in set {
        (every backup in protected { backup < run.first or backup > run.last })
          and if gap_limit is some(limit) { run.last - run.first + 1 <= limit }
      }
    }
  } by {
    laid_out_is_allowed(set, longest, protected, gap_limit)
  }

  claim every set: List<Run> {
    count_from(set, 0, backup_count) == deleted_count(set, backup_count)
  }
}

proof fn counts_add_up(
  fewer: [Run],
  more: [Run],
  first: Int,
  end: Int,
  start: Int,
  backup_count: Int,
) {
  require first <= end <= backup_count, 0 <= start <= backup_count
  require every backup in 0..backup_count {
    Int(runs.covers(more, backup)) == Int(runs.covers(fewer, backup)) + Int(first <= backup < end)
  }

  decreases backup_count - start
  claim count_from(more, start, backup_count)
    == count_from(fewer, start, backup_count) + max(end - max(first, start), 0)

  if start < backup_count {
    counts_add_up(fewer, more, first, end, start + 1, backup_count)
  }
}

proof fn run_is_added(
  chunks: [Chunk],
  backup_count: Int,
  longest: [Size],
  set: [Run],
  start: Size,
  length: Size,
) {
  spec more = with_run(set, start, length)

  require are_valid(chunks, backup_count), are_limits(longest, backup_count)
  require is_laid_out(set, longest, start), start < backup_count, length <= longest[start]

  claim is_laid_out(more, longest, start + length + 1)
  claim freed_bytes(chunks, more)
    == freed_bytes(chunks, set) + bytes_between(chunks, start, start + length)
  claim freed_bytes(chunks, more) <= total_size(chunks)
  claim count_from(more, 0, backup_count) == count_from(set, 0, backup_count) + length

  if length > 0 {
    apart_runs_add_up(chunks, backup_count, more, set.size)
    run_frees_between(chunks, backup_count, more[set.size])
    counts_add_up(set, more, start, start + length, 0, backup_count)
  }
}

spec fn is_reached(chunks: [Chunk], longest: [Size], freed: Int) -> Bool {
  any set: List<Run> {
    is_laid_out(set, longest, longest.size) and freed_bytes(chunks, set) == freed
  }
}

// A length for the first run that gives most_among's result.
spec fn length_for_most(
  chunks: [Chunk],
  longest: [Size],
  start: Int,
  shortest: Int,
  tried: Int,
) -> Int {
  require start < longest.size, 0 <= shortest < tried, are_valid(chunks, longest.size - 1)

  claim shortest <= result < tried
  claim most_among(chunks, longest, start, shortest, tried)
    == bytes_between(chunks, start, start + result) + most_from(chunks, longest, start + result + 1)

  if tried - 1 > shortest
      and most_among(chunks, longest, start, shortest, tried - 1)
        == most_among(chunks, longest, start, shortest, tried) {
    length_for_most(chunks, longest, start, shortest, tried - 1)
  } else {
    tried - 1
  }
}

proof fn most_is_reached(
  chunks: [Chunk],
  backup_count: Int,
  longest: [Size],
  earlier: [Run],
  start: Size,
) {
  require are_valid(chunks, backup_count), are_limits(longest, backup_count)
  require is_laid_out(earlier, longest, start), earlier.size <= min(start, backup_count)

  decreases max(backup_count - start, 0)
  claim is_reached(
    chunks,
    longest,
    freed_bytes(chunks, earlier) + most_from(chunks, longest, start),
  )

  if start < backup_count {
    shortest = if longest[start + longest[start]] == 0 { longest[start] } else { 0 }
    length = length_for_most(chunks, longest, start, shortest, longest[start] + 1)
    run_is_added(chunks, backup_count, longest, earlier, start, length)
    most_is_reached(
      chunks,
      backup_count,
      longest,
      with_run(earlier, start, length),
      start + length + 1,
    )
  }
}

// So a table that's as wide as the history has a set for any amount that's within reach.
proof fn some_count_frees_most(chunks: [Chunk], backup_count: Int, longest: [Size]) {
  require are_valid(chunks, backup_count), are_limits(longest, backup_count)

  claim is_reached(chunks, longest, most_from(chunks, longest, 0))
  claim any count in 0..=backup_count {
    best_from(chunks, longest, 0, count) >= most_from(chunks, longest, 0)
  }

  nothing_is_freed(chunks, backup_count)
  most_is_reached(chunks, backup_count, longest, [], 0)
  prove every set: List<Run> {
    if is_laid_out(set, longest, longest.size) {
      freed_bytes(chunks, set) <= best_from(chunks, longest, 0, count_from(set, 0, backup_count))
    }
  } by {
    laid_out_is_within(set, longest)
    tables_bound_set(chunks, backup_count, longest, set)
  }
}

proof fn laid_out_is_within(set: [Run], longest: [Size]) {
  require are_limits(longest, longest.size - 1), is_laid_out(set, longest, longest.size)

  claim is_within(set, longest)

  prove every run in set { not runs.covers(set, run.last + 1) }
}

proof fn tables_bound_set(chunks: [Chunk], backup_count: Int, longest: [Size], set: [Run]) {
  require are_valid(chunks, backup_count),
    are_limits(longest, backup_count),
    is_within(set, longest)

  claim freed_bytes(chunks, set) <= most_from(chunks, longest, 0)
  claim freed_bytes(chunks, set) <= best_from(chunks, longest, 0, count_from(set, 0, backup_count))

  no_set_beats_most(chunks, backup_count, longest, set, 0)
  no_set_beats_best(chunks, backup_count, longest, set, 0)
}

proof fn tables_bound_every_set(chunks: [Chunk], backup_count: Int, longest: [Size]) {
  require are_valid(chunks, backup_count), are_limits(longest, backup_count)

  claim every set: List<Run> {
    if is_within(set, longest) {
      freed_bytes(chunks, set) <= most_from(chunks, longest, 0)
        and freed_bytes(chunks, set)
          <= best_from(chunks, longest, 0, count_from(set, 0, backup_count))
    }
  } by {
    tables_bound_set(chunks, backup_count, longest, set)
  }
}
