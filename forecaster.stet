// Says exactly how many bytes deleting any run of backups would free.
//
// Backups are numbered from 0, oldest first. Each chunk is a point on a grid, with its first backup
// as the column, its last as the row and its size as the weight. A run frees the chunks whose first
// and last backups are both inside it, and those make a square of the grid.

pub module

import ./grid/grid { Grid }
import ./grid/tally { Tally }
import ./grid/weights { grid_weight }
import ./runs
import ./search

// A chunk of `size` bytes that's held by every backup from first to last, inclusive, and no other.
pub data Chunk { size: Int, first: Int, last: Int }

// `Run { first, last }` is the backups from first to last, inclusive.
pub type Run = runs.Run

pub type Suggestion =
  | delete(Run)
  | not_needed    // The wanted amount was zero or less.
  | out_of_reach  // No run of unprotected backups frees that much.

pub type Invalid = no_such_backup(Int) | reversed(Run) | negative_size(Int) | too_many_bytes

Invalid is Shown {
  fn text(self) -> Text {
    match self {
      :no_such_backup(backup) => "there's no backup {backup}"
      :reversed(run) => "the first backup, {run.first}, is after the last, {run.last}"
      :negative_size(size) => "a chunk can't have {size} bytes"
      :too_many_bytes => "the chunks add up to more than {Int.max_value()} bytes"
    }
  }
}

// Takes chunks one at a time, in any order, so that they needn't all fit in memory.
pub type Builder { total_bytes: Int, points: Tally }
  claim @total_bytes == grid_weight(@points.added)

pub fn Builder.new(backup_count: Size) -> Builder {
  Builder { total_bytes: 0, points: Tally.new(backup_count) }
}

// Add each stored chunk once, however many backups hold it. A chunk that's refused changes nothing.
pub inline fn Builder.add(edit self, chunk: Chunk) fails Invalid {
  claim succeeds
    == (0 <= chunk.first <= chunk.last < @points.side
      and chunk.size >= 0
      and old @total_bytes + chunk.size <= Int.max_value())

  claim if succeeds {
    @total_bytes == old @total_bytes + chunk.size
  } else {
    identical(self, old self)
  }

  // Only a valid span has a counter, so the usual chunk needs no other check.
  increment = @points.increment_for(chunk.first, chunk.last, chunk.size) catch _ {
    return @check_and_add(chunk)
  }

  @total_bytes = total_with(@total_bytes, chunk.size)
  @points.count(increment)
}

// This is simd only to keep it from being inlined.
simd fn Builder.check_and_add(edit self, chunk: Chunk) fails Invalid {
  check_run(Run { first: chunk.first, last: chunk.last }, @points.side)
  if chunk.size < 0 { fail :negative_size(chunk.size) }

  @total_bytes = total_with(@total_bytes, chunk.size)
  @points.add(chunk.first, chunk.last, chunk.size)
}

// Every other sum is a part of this one, so none of them can overflow.
fn total_with(total: Int, size: Int) -> Int fails Invalid {
  total.checked_add(size) else fail :too_many_bytes
}

pub fn Builder.build(take self) -> Forecaster {
  Forecaster { backup_count: @points.side, total_bytes: @total_bytes, grid: Grid.new(@points) }
}

// Answers questions about a fixed set of backups. It never changes, and deletes nothing itself.
pub type Forecaster { pub readonly backup_count: Size, pub readonly total_bytes: Int, grid: Grid }

pub fn Forecaster.new(backup_count: Size, chunks: [Chunk]) -> Forecaster fails Invalid {
  var builder = Builder.new(backup_count)
  for chunk in chunks { builder.add(chunk) }
  builder.build()
}

// Returns the bytes that deleting the run would free.
pub fn Forecaster.freed_by(self, run: Run) -> Int fails Invalid {
  claim succeeds == (0 <= run.first <= run.last < @backup_count)
  claim if succeeds { result == @price(run.first, run.last) }

  check_run(run, @backup_count)
  @price(run.first, run.last)
}

// Returns the bytes that deleting all of the runs would free. They may touch, overlap or repeat,
// and be in any order.
pub simd fn Forecaster.freed_by_all(self, deleted: [Run]) -> Int fails Invalid {
  claim succeeds == every run in deleted { 0 <= run.first <= run.last < @backup_count }

  for run in deleted { check_run(run, @backup_count) }

  // A chunk's span is unbroken, so a chunk that's freed lies inside exactly one joined run.
  var freed = 0
  for run in runs.joined(deleted) { freed += @grid.corner(run.first, run.last) }
  freed
}

// Totals any rectangle of the grid: the chunks whose first backup is one of `firsts`, and whose
// last is one of `lasts`.
pub fn Forecaster.bytes_in(self, firsts: Run, lasts: Run) -> Int fails Invalid {
  claim succeeds == every run in [firsts, lasts] { 0 <= run.first <= run.last < @backup_count }

  check_run(firsts, @backup_count)
  check_run(lasts, @backup_count)
  @grid.total(firsts.first, firsts.last + 1, lasts.first, lasts.last + 1)
}

// Finds the shortest run that frees at least `wanted` bytes and includes no protected backup. Of
// equally short runs, it chooses the oldest. `protected` may be in any order, and have repeats.
pub fn Forecaster.suggest(self, wanted: Int, protected: [Int]) -> Suggestion fails Invalid {
  claim succeeds == every backup in protected { 0 <= backup < @backup_count }
  claim if succeeds { (result is :not_needed) == (wanted <= 0) }

  // Following a suggestion never loses a protected backup, or leaves the caller short of space.
  claim if succeeds and result is :delete(run) {
    every backup in protected { backup < run.first or backup > run.last }
  }

  claim if succeeds and result is :delete(run) {
    0 <= run.first <= run.last < @backup_count and @freed_by(run) >= wanted
  }

  // Nor does it lose more backups, or newer ones, than another run would have.
  claim if succeeds and wanted > 0 and @more_never_frees_less() {
    every last in 0..@backup_count {
      every first in 0..=last {
        if @price(first, last) >= wanted
            and every backup in protected { backup < first or backup > last } {
          result is :delete(run) and search.is_no_worse(run, first, last)
        }
      }
    }
  }

  is_protected = mark_backups(protected, @backup_count)
  prove every backup in protected { is_protected[backup] }
  if wanted <= 0 { return :not_needed }

  found = search.shortest_run(is_protected, (first, last) => @price(first, last) >= wanted)
  if found is some(run) { :delete(run) } else { :out_of_reach }
}

// Returns the size of the forecaster's tables.
pub fn Forecaster.memory_bytes(self) -> Int { @grid.memory_bytes() }

// freed_by, for a run that's known to be valid.
simd fn Forecaster.price(self, first: Size, last: Size) -> Int { @grid.corner(first, last) }

// This holds whenever the totals are exact, since no chunk has a negative size.
spec fn Forecaster.more_never_frees_less(self) -> Bool {
  every later in 0..@backup_count {
    every last in 0..=later {
      every first in 0..=last {
        every earlier in 0..=first { @price(earlier, later) >= @price(first, last) }
      }
    }
  }
}

// Returns whether each backup is one of those chosen.
fn mark_backups(chosen: [Int], backup_count: Size) -> List<Bool> fails Invalid {
  claim succeeds == every backup in chosen { 0 <= backup < backup_count }
  claim if succeeds {
    result.size == backup_count
      and every backup in 0..backup_count { result[backup] == chosen.has(backup) }
  }

  var marks = List.filled(backup_count, false)
  for backup in chosen {
    check_backup(backup, backup_count)
    marks[backup] = true
  }

  marks
}

fn check_run(run: Run, backup_count: Size) fails Invalid {
  check_backup(run.first, backup_count)
  check_backup(run.last, backup_count)
  if run.first > run.last { fail :reversed(run) }
}

fn check_backup(backup: Int, backup_count: Size) fails Invalid {
  if not (0 <= backup < backup_count) { fail :no_such_backup(backup) }
}
