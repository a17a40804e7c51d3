// What the claims of the public types and calls mean, mostly as plain sums over the chunks.

part of forecaster

// A chunk counts as freed only when every backup that holds it is gone, and then it counts once.
pub spec fn freed_bytes(chunks: [Chunk], deleted: [Run]) -> Int {
  chunks.sum(chunk => if is_freed(chunk, deleted) { chunk.size } else { 0 })
}

pub spec fn is_freed(chunk: Chunk, deleted: [Run]) -> Bool {
  opaque

  every backup in chunk.first..=chunk.last { runs.covers(deleted, backup) }
}

// The bytes of the chunks that begin in one run and end in another.
pub spec fn bytes_within(chunks: [Chunk], firsts: Run, lasts: Run) -> Int {
  chunks.sum(chunk => {
    is_inside =
      firsts.first <= chunk.first <= firsts.last and lasts.first <= chunk.last <= lasts.last
    if is_inside { chunk.size } else { 0 }
  })
}

pub spec fn is_valid(chunk: Chunk, backup_count: Int) -> Bool {
  0 <= chunk.first <= chunk.last < backup_count and chunk.size >= 0
}

pub spec fn total_size(chunks: [Chunk]) -> Int { chunks.sum(chunk => chunk.size) }

// Whether the grid's points are the chunks, in the same order.
spec fn are_points_of(points: [Point], chunks: [Chunk]) -> Bool {
  points.size == chunks.size and every at, chunk in chunks {
    points[at].x == chunk.first and points[at].y == chunk.last and points[at].weight == chunk.size
  }
}

// Whether a set of backups has none that's protected, and no more in a row than the gap limit. Its
// runs may touch, overlap or repeat, and be in any order.
pub spec fn is_allowed(set: [Run], backup_count: Int, protected: [Int], gap_limit: Int?) -> Bool {
  opaque

  (every backup in protected { not runs.covers(set, backup) })
    and if gap_limit is some(limit) {
      every first in 0..backup_count {
        any backup in first..=first + limit { not runs.covers(set, backup) }
      }
    }
}

pub spec fn includes_all(set: [Run], going: [Int]) -> Bool {
  every backup in going { runs.covers(set, backup) }
}

pub spec fn are_all_going(first: Int, last: Int, going: [Int]) -> Bool {
  every backup in first..=last { going.has(backup) }
}

pub spec fn deleted_count(set: [Run], backup_count: Int) -> Int {
  range_list(0, backup_count).count(backup => runs.covers(set, backup))
}

// Whether the oldest backup that's in just one of the sets is in `set`. If they're equally small,
// that's the older backup at the first place where their lists differ.
pub spec fn is_older(set: [Run], other: [Run], backup_count: Int) -> Bool {
  any backup in 0..backup_count {
    runs.covers(set, backup) and not runs.covers(other, backup) and agree_before(set, other, backup)
  }
}

pub spec fn agree_before(set: [Run], other: [Run], end: Int) -> Bool {
  every backup in 0..end { runs.covers(set, backup) == runs.covers(other, backup) }
}

// Whether a plan has to accept these arguments.
pub spec fn can_plan(backup_count: Int, protected: [Int], gap_limit: Int?, going: [Int]) -> Bool {
  (every backup in protected { 0 <= backup < backup_count })
    and (every backup in going { 0 <= backup < backup_count and not protected.has(backup) })
    and if gap_limit is some(limit) {
      limit >= 1 and every first in going { not are_all_going(first, first + limit, going) }
    }
}

// Whether the failure says something that's really wrong with the run.
pub spec fn is_fault_of_run(problem: Invalid, run: Run, backup_count: Int) -> Bool {
  match problem {
    :no_such_backup(backup) =>
      (backup == run.first or backup == run.last) and not (0 <= backup < backup_count)
    :reversed(named) => named == run and run.first > run.last
    :negative_size(_) | :too_many_bytes => false
    :gap_limit_below_one(_) | :going_but_protected(_) | :going_over_gap_limit(_) => false
  }
}

// The same for a chunk that comes after the earlier ones.
pub spec fn is_fault_of_chunk(
  problem: Invalid,
  chunk: Chunk,
  earlier: [Chunk],
  backup_count: Int,
) -> Bool {
  match problem {
    :no_such_backup(_) | :reversed(_) =>
      is_fault_of_run(problem, Run { first: chunk.first, last: chunk.last }, backup_count)
    :negative_size(size) => size == chunk.size and size < 0
    :too_many_bytes => total_size(earlier) + chunk.size > Int.max_value()
    :gap_limit_below_one(_) | :going_but_protected(_) | :going_over_gap_limit(_) => false
  }
}

// The same for a plan's arguments.
pub spec fn is_fault_of_plan(
  problem: Invalid,
  backup_count: Int,
  protected: [Int],
  gap_limit: Int?,
  going: [Int],
) -> Bool {
  match problem {
    :no_such_backup(backup) =>
      (protected.has(backup) or going.has(backup)) and not (0 <= backup < backup_count)
    :gap_limit_below_one(limit) => gap_limit == limit and limit < 1
    :going_but_protected(backup) => going.has(backup) and protected.has(backup)
    :going_over_gap_limit(run) => are_all_going(run.first, run.last, going)
      and gap_limit is some(limit)
      and run.last - run.first + 1 > limit
    :reversed(_) | :negative_size(_) | :too_many_bytes => false
  }
}
