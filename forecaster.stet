// Says exactly how many bytes deleting any run of backups would free.
//
// Backups are numbered from 0, oldest first. Each chunk is a point on a grid, with its first backup
// as the column, its last as the row and its size as the weight. A run frees the chunks whose first
// and last backups are both inside it, and those make a square of the grid.

pub module

import ./grid/grid { Grid, GridBuilder }
import ./runs

// A chunk of `size` bytes that's held by every backup from first to last, inclusive, and no other.
pub data Chunk { size: Int, first: Int, last: Int }

// `Run { first, last }` is the backups from first to last, inclusive.
pub type Run = runs.Run

pub type Invalid = no_such_backup(Int) | reversed(Run) | negative_size(Int) | too_many_bytes

Invalid is Shown {
  fn text(self) -> Text {
    match self {
      :no_such_backup(backup) => "there's no backup {backup}"
      :reversed(run) => "the first backup, {run.first}, is after the last, {run.last}"
      :negative_size(size) => "a chunk can't have {size} bytes"
      :too_many_bytes => "the chunks add up to more than {Int.max_value()} bytes"
    }
  }
}

// Takes chunks one at a time, in any order, so that they needn't all fit in memory.
pub type Builder { backup_count: Size, total_bytes: Int, grid: GridBuilder }

pub fn Builder.new(backup_count: Size) -> Builder {
  Builder { backup_count, total_bytes: 0, grid: GridBuilder.new(backup_count) }
}

// Add each stored chunk once, however many backups hold it. A chunk that's refused changes nothing.
pub fn Builder.add(edit self, chunk: Chunk) fails Invalid {
  claim succeeds
    == (0 <= chunk.first <= chunk.last < @backup_count
      and chunk.size >= 0
      and old @total_bytes + chunk.size <= Int.max_value())

  claim if succeeds {
    @total_bytes == old @total_bytes + chunk.size
  } else {
    identical(self, old self)
  }

  check_run(Run { first: chunk.first, last: chunk.last }, @backup_count)
  if chunk.size < 0 { fail :negative_size(chunk.size) }

  // Every other sum is a part of this one, so none of them can overflow.
  @total_bytes = @total_bytes.checked_add(chunk.size) else fail :too_many_bytes
  @grid.add(chunk.first, chunk.last, chunk.size)
}

pub fn Builder.build(take self) -> Forecaster {
  Forecaster { backup_count: @backup_count, total_bytes: @total_bytes, grid: @grid.build() }
}

// Answers questions about a fixed set of backups. It never changes, and deletes nothing itself.
pub type Forecaster { pub readonly backup_count: Size, pub readonly total_bytes: Int, grid: Grid }

pub fn Forecaster.new(backup_count: Size, chunks: [Chunk]) -> Forecaster fails Invalid {
  var builder = Builder.new(backup_count)
  for chunk in chunks { builder.add(chunk) }
  builder.build()
}

// Returns the bytes that deleting the run would free.
pub fn Forecaster.freed_by(self, run: Run) -> Int fails Invalid {
  claim succeeds == (0 <= run.first <= run.last < @backup_count)

  @bytes_in(firsts: run, lasts: run)
}

// Returns the bytes that deleting all of the runs would free. They may touch, overlap or repeat,
// and be in any order.
pub fn Forecaster.freed_by_all(self, deleted: [Run]) -> Int fails Invalid {
  claim succeeds == every run in deleted { 0 <= run.first <= run.last < @backup_count }

  for run in deleted { check_run(run, @backup_count) }

  // A chunk's span is unbroken, so a chunk that's freed lies inside exactly one joined run.
  var freed = 0
  for run in runs.joined(deleted) { freed += @freed_by(run) }
  freed
}

// Totals any rectangle of the grid: the chunks whose first backup is one of `firsts`, and whose
// last is one of `lasts`.
pub fn Forecaster.bytes_in(self, firsts: Run, lasts: Run) -> Int fails Invalid {
  check_run(firsts, @backup_count)
  check_run(lasts, @backup_count)
  @grid.total(firsts.first, firsts.last + 1, lasts.first, lasts.last + 1)
}

// Returns the size of the forecaster's tables.
pub fn Forecaster.memory_bytes(self) -> Int { @grid.memory_bytes() }

fn check_run(run: Run, backup_count: Size) fails Invalid {
  check_backup(run.first, backup_count)
  check_backup(run.last, backup_count)
  if run.first > run.last { fail :reversed(run) }
}

fn check_backup(backup: Int, backup_count: Size) fails Invalid {
  if not (0 <= backup < backup_count) { fail :no_such_backup(backup) }
}
