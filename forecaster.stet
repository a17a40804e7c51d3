// Says exactly how many bytes deleting any run of backups would free.
//
// Backups are numbered from 0, oldest first. Each chunk is a point on a grid, with its first backup
// as the column, its last as the row and its size as the weight. A run frees the chunks whose first
// and last backups are both inside it, and those make a square of the grid.
//
// This file has the public types and calls. Their claims are stated in the terms of terms.stet.

pub module

must only panic explicitly

part terms, refusals, printing, planner, planner_terms
part proofs/forecaster, proofs/planner, proofs/allowed_sets, proofs/going, proofs/ties

import ./grid/grid { Grid }
import ./grid/tally { Tally }
import ./grid/weights { Point, corner_weight, grid_weight, rectangle_weight }
import ./runs
import ./search
import ./starts { Starts, are_all_marked, going_runs_fit }

// A stored chunk of `size` bytes, with the first and last backups that hold it. Give it once, even
// if it left and came back. It counts as held by every backup in between, so a price is then never
// too high but may be too low, and an answer may delete more than it needs to, or be out of reach.
pub data Chunk { size: Int, first: Int, last: Int }

// `Run { first, last }` is the backups from first to last, inclusive.
pub type Run = runs.Run

pub type Suggestion =
  | delete(Run)
  | not_needed    // The wanted amount was zero or less.
  | out_of_reach  // No run of unprotected backups frees that much.

// The runs are oldest first, with a surviving backup between each and the next. Deleting them all
// frees exactly `freed` bytes.
pub data Deletion { runs: List<Run>, freed: Int }

pub type Plan =
  | delete(Deletion)
  | not_needed         // The wanted amount was zero or less, and no backup is going.
  | out_of_reach(Int)  // No allowed set with the going backups frees that much. This is the most.

pub type Invalid =
  | no_such_backup(Int)
  | reversed(Run)
  | negative_size(Int)
  | too_many_bytes
  | gap_limit_below_one(Int)
  | going_but_protected(Int)
  | going_over_gap_limit(Run)

// Takes chunks one at a time, in any order, so that they needn't all fit in memory.
pub type Builder {
  total_bytes: Int,
  tally: Tally,

  // The chunks that were accepted. Only proofs keep them.
  pub readonly chunks: ProofOnly<List<Chunk>> = proof_only([]),
}
  claim @total_bytes == total_size(@chunks) and are_points_of(@tally.added, @chunks)

pub spec fn Builder.backup_count(self) -> Int { @tally.side }

// Whether a builder has to accept the chunk.
pub spec fn Builder.has_room_for(self, chunk: Chunk) -> Bool {
  is_valid(chunk, @backup_count()) and total_size(@chunks) + chunk.size <= Int.max_value()
}

pub fn Builder.new(backup_count: Size) -> Builder {
  claim result.backup_count() == backup_count and result.chunks.is_empty()

  Builder { total_bytes: 0, tally: Tally.new(backup_count) }
}

// Add each stored chunk once, however many backups hold it. A chunk that's refused changes nothing.
pub inline fn Builder.add(edit self, chunk: Chunk) fails Invalid {
  claim succeeds == (old self).has_room_for(chunk)
  claim if fails problem { is_fault_of_chunk(problem, chunk, @chunks, @backup_count()) }
  claim if succeeds {
    @chunks == old @chunks + [chunk] and @backup_count() == (old self).backup_count()
  } else {
    identical(self, old self)
  }

  claim terminates

  // Only a valid span has a counter, so the usual chunk needs no other check.
  increment = @tally.increment_for(chunk.first, chunk.last, chunk.size) catch _ {
    return @check_and_add(chunk)
  }

  @total_bytes = total_with(@total_bytes, chunk.size)
  @tally.count(increment)
  @chunks = proof_only(@chunks + [chunk])
}

// This is simd only to keep it from being inlined.
simd fn Builder.check_and_add(edit self, chunk: Chunk) fails Invalid {
  check_run(Run { first: chunk.first, last: chunk.last }, @tally.side)
  if chunk.size < 0 { fail :negative_size(chunk.size) }

  @total_bytes = total_with(@total_bytes, chunk.size)
  @tally.add(chunk.first, chunk.last, chunk.size)
  @chunks = proof_only(@chunks + [chunk])
}

// Every other sum is a part of this one, so none of them can overflow.
fn total_with(total: Int, size: Int) -> Int fails Invalid {
  total.checked_add(size) else fail :too_many_bytes
}

pub fn Builder.build(take self) -> Forecaster {
  claim result.chunks == @chunks and result.backup_count == @backup_count()
  claim terminates

  Forecaster {
    backup_count: @tally.side,
    total_bytes: @total_bytes,
    grid: Grid.new(@tally),
    chunks: @chunks,
  }
}

// Answers questions about a fixed set of backups. It never changes, and deletes nothing itself.
pub type Forecaster {
  pub readonly backup_count: Size,
  pub readonly total_bytes: Int,
  grid: Grid,

  // The chunks that it was built from. Only proofs keep them.
  pub readonly chunks: ProofOnly<List<Chunk>>,
}
  claim @total_bytes == total_size(@chunks)
    and every chunk in @chunks { is_valid(chunk, @backup_count) }
  claim @grid.is_finished() and @grid.side == @backup_count and are_points_of(@grid.points, @chunks)

pub fn Forecaster.new(backup_count: Size, chunks: [Chunk]) -> Forecaster fails Invalid {
  claim succeeds
    == (total_size(chunks) <= Int.max_value()
      and every chunk in chunks { is_valid(chunk, backup_count) })
  claim if succeeds {
    result.chunks == chunks and result.backup_count == backup_count
  }

  claim if fails problem {
    any at, chunk in chunks {
      is_fault_of_chunk(problem, chunk, chunks[..at], backup_count)
    }
  }

  claim terminates

  var builder = Builder.new(backup_count)
  for done, chunk in chunks {
    proof part_is_no_larger(chunks, done, backup_count)
    builder.add(chunk)
  }

  builder.build()
}

// Returns the bytes that deleting the run would free.
pub fn Forecaster.freed_by(self, run: Run) -> Int fails Invalid {
  claim succeeds == (0 <= run.first <= run.last < @backup_count)
  claim if fails problem { is_fault_of_run(problem, run, @backup_count) }
  claim if succeeds { result == freed_bytes(@chunks, [run]) }
  claim never panics
  claim terminates
  claim never allocates

  check_run(run, @backup_count)
  @price(run.first, run.last)
}

// Returns the bytes that deleting all of the runs would free. They may touch, overlap or repeat,
// and be in any order.
pub simd fn Forecaster.freed_by_all(self, deleted: [Run]) -> Int fails Invalid {
  claim succeeds == every run in deleted { 0 <= run.first <= run.last < @backup_count }
  claim if fails problem {
    deleted.any(run => is_fault_of_run(problem, run, @backup_count))
  }

  claim if succeeds { result == freed_bytes(@chunks, deleted) }
  claim never panics
  claim terminates

  for run in deleted { check_run(run, @backup_count) }

  // A chunk's span is unbroken, so a chunk that's freed lies inside exactly one joined run.
  joined = runs.joined(deleted)
  proof nothing_is_freed(@chunks, @backup_count)

  var freed = 0
  for done, run in joined {
    invariant freed == freed_bytes(@chunks, joined[..done])

    proof run_is_corner(@grid.points, @chunks, @backup_count, run)
    proof apart_runs_add_up(@chunks, @backup_count, joined, done)
    freed += @grid.corner(run.first, run.last)
  }

  proof larger_sets_free_no_less(@chunks, @backup_count, joined, deleted)
  proof larger_sets_free_no_less(@chunks, @backup_count, deleted, joined)
  freed
}

// Totals any rectangle of the grid: the chunks whose first backup is one of `firsts`, and whose
// last is one of `lasts`.
pub fn Forecaster.bytes_in(self, firsts: Run, lasts: Run) -> Int fails Invalid {
  claim succeeds == every run in [firsts, lasts] { 0 <= run.first <= run.last < @backup_count }
  claim if succeeds { result == bytes_within(@chunks, firsts, lasts) }
  claim if fails problem {
    any run in [firsts, lasts] { is_fault_of_run(problem, run, @backup_count) }
  }

  claim never panics
  claim terminates
  claim never allocates

  check_run(firsts, @backup_count)
  check_run(lasts, @backup_count)
  @grid.total(firsts.first, firsts.last + 1, lasts.first, lasts.last + 1)
}

// Finds the shortest run that frees at least `wanted` bytes and includes no protected backup. Of
// equally short runs, it chooses the oldest. `protected` may be in any order, and have repeats.
pub fn Forecaster.suggest(self, wanted: Int, protected: [Int]) -> Suggestion fails Invalid {
  claim succeeds == every backup in protected { 0 <= backup < @backup_count }
  claim if succeeds { (result is :not_needed) == (wanted <= 0) }
  claim if fails problem {
    problem is :no_such_backup(backup)
      and protected.has(backup)
      and not (0 <= backup < @backup_count)
  }

  claim never panics
  claim terminates

  // Following a suggestion never loses a protected backup, or leaves the caller short of space.
  claim if succeeds and result is :delete(run) {
    every backup in protected { backup < run.first or backup > run.last }
  }

  claim if succeeds and result is :delete(run) {
    0 <= run.first <= run.last < @backup_count and freed_bytes(@chunks, [run]) >= wanted
  }

  // Nor does it lose more backups, or newer ones, than another run would have.
  claim if succeeds and wanted > 0 {
    every last in 0..@backup_count {
      every first in 0..=last {
        if freed_bytes(@chunks, [Run { first, last }]) >= wanted
            and every backup in protected { backup < first or backup > last } {
          result is :delete(run)
            and (run.last - run.first < last - first
              or (run.last - run.first == last - first and run.first <= first))
        }
      }
    }
  }

  is_protected = mark_backups(protected, @backup_count)
  if wanted <= 0 { return :not_needed }

  proof longer_runs_free_no_less(@chunks, @backup_count)
  found =
    search.shortest_run(is_protected, (first, last) => @frees_at_least(wanted, Run { first, last }))
  if found is some(run) { :delete(run) } else { :out_of_reach }
}

// Finds the fewest backups that free at least `wanted` bytes, in any number of runs. None of them
// is protected, and no more than `gap_limit` are in a row. Of equally small sets, it chooses the
// oldest.
//
// The gap limit counts only the backups that exist now. To stop the gap from an earlier deletion
// from growing, protect the backup on each side of it.
//
// `going` lists the backups that will be deleted anyway, and the plan's runs and bytes include
// them. Both lists may be in any order, and have repeats. The going backups still have to be
// deleted if `wanted` is out of reach, so then ask again for 0 bytes, which gets just those.
//
// Whatever is wanted, it refuses a backup that doesn't exist, a gap limit below 1, a backup that's
// both going and protected, and more going backups in a row than the gap limit.
pub fn Forecaster.plan(
  self,
  wanted: Int,
  protected: [Int],
  gap_limit: Int? = none,
  going: [Int] = [],
) -> Plan fails Invalid {
  claim succeeds == can_plan(@backup_count, protected, gap_limit, going)
  claim if fails problem {
    is_fault_of_plan(problem, @backup_count, protected, gap_limit, going)
  }

  claim if succeeds {
    (result is :not_needed) == (wanted <= 0 and going.is_empty())
  }

  claim never panics
  claim terminates

  // Following a plan never loses a protected backup, opens too long a gap, or leaves the caller
  // short of space.
  claim if succeeds and result is :delete(deletion) {
    is_allowed(deletion.runs, @backup_count, protected, gap_limit)
      and deletion.freed == freed_bytes(@chunks, deletion.runs)
      and deletion.freed >= wanted
  }

  // It leaves no going backup behind.
  claim if succeeds and result is :delete(deletion) { includes_all(deletion.runs, going) }

  // Its runs exist and are apart. This also says that they're safe without relying on is_allowed.
  claim if succeeds and result is :delete(deletion) {
    runs.are_apart(deletion.runs) and every run in deletion.runs {
      0 <= run.first <= run.last < @backup_count
        and (every backup in protected { backup < run.first or backup > run.last })
        and if gap_limit is some(limit) { run.last - run.first + 1 <= limit }
    }
  }

  // It doesn't lose more backups, or newer ones, than another set would have.
  claim if succeeds and (wanted > 0 or not going.is_empty()) {
    every other: List<Run> {
      if is_allowed(other, @backup_count, protected, gap_limit)
          and includes_all(other, going)
          and freed_bytes(@chunks, other) >= wanted {
        result is :delete(deletion)
          and (deleted_count(deletion.runs, @backup_count) < deleted_count(other, @backup_count)
            or (deleted_count(deletion.runs, @backup_count) == deleted_count(other, @backup_count)
              and not is_older(other, deletion.runs, @backup_count)))
      }
    }
  }

  // The most can really be freed, and no more can.
  claim if succeeds and result is :out_of_reach(most) {
    most < wanted
      and (any set: List<Run> {
        is_allowed(set, @backup_count, protected, gap_limit)
          and includes_all(set, going)
          and freed_bytes(@chunks, set) == most
      })
      and every other: List<Run> {
        if is_allowed(other, @backup_count, protected, gap_limit) and includes_all(other, going) {
          freed_bytes(@chunks, other) <= most
        }
      }
  }

  (is_protected, is_going) = check_plan(@backup_count, protected, gap_limit, going)
  if wanted <= 0 and going.is_empty() { return :not_needed }

  proof accepted_runs_fit(is_going, going, gap_limit)
  starts = Starts.new(is_protected, is_going, gap_limit)
  proof limits_are_the_rules(starts, protected, gap_limit, going)

  // Every set frees 0 or more, so wanting less is the same as wanting 0.
  @best_plan(max(wanted, 0), starts)
}

// Returns the size of the forecaster's tables.
pub fn Forecaster.memory_bytes(self) -> Int { @grid.memory_bytes() }

// freed_by, for a run that's known to be valid.
simd fn Forecaster.price(self, first: Size, last: Size) -> Int {
  proved require first <= last < @backup_count

  claim result == freed_bytes(@chunks, [Run { first, last }])

  proof run_is_corner(@grid.points, @chunks, @backup_count, Run { first, last })
  @grid.corner(first, last)
}

// Whether the run exists, and frees the wanted amount.
inline fn Forecaster.frees_at_least(self, wanted: Int, run: Run) -> Bool {
  claim never panics
  claim terminates
  claim result
    == (0 <= run.first <= run.last < @backup_count and freed_bytes(@chunks, [run]) >= wanted)

  0 <= run.first <= run.last < @backup_count and @price(run.first, run.last) >= wanted
}
