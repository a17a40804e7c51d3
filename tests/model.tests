// A slow, plain version of the package, written from SPEC.md's words. It uses only the package's
// data types, and calls none of its code.

import forecaster { Chunk, Run, Suggestion }
import random

// A chunk counts as freed only when every backup holding it is gone.
pub fn freed(chunks: [Chunk], deleted: [Run]) -> Int {
  chunks.sum(chunk => if is_still_held(chunk, deleted) { 0 } else { chunk.size })
}

fn is_still_held(chunk: Chunk, deleted: [Run]) -> Bool {
  for backup in chunk.first..=chunk.last {
    if not deleted.any(gone => includes(gone, backup)) { return true }
  }

  false
}

// Tries every run, in order of preference.
pub fn suggest(backup_count: Int, chunks: [Chunk], wanted: Int, protected: [Int]) -> Suggestion {
  if freed(chunks, []) >= wanted { return :not_needed }
  for candidate in all_runs(backup_count) {
    if protected.any(backup => includes(candidate, backup)) { continue }
    if freed(chunks, [candidate]) >= wanted { return :delete(candidate) }
  }

  :out_of_reach
}

pub fn includes(backups: Run, backup: Int) -> Bool { backups.first <= backup <= backups.last }

pub fn run(first: Int, last: Int) -> Run { Run { first, last } }

// Lists the shortest runs first, and the oldest first among those of one length.
pub fn all_runs(backup_count: Int) -> List<Run> {
  var runs = List<Run>()
  for length in 1..=backup_count {
    for first in 0..=backup_count - length { runs.push(run(first, first + length - 1)) }
  }

  runs
}

// Short runs are likelier than long ones, as they are for real chunks.
pub fn random_run(edit rng: random.Rng, backup_count: Int) -> Run {
  first = rng.below(backup_count)
  run(first, first + rng.below(1 + rng.below(backup_count - first)))
}

pub fn random_chunks(
  edit rng: random.Rng,
  backup_count: Int,
  count: Int,
  max_size: Int,
) -> List<Chunk> {
  List.filled_by(count, _ => {
    span = random_run(edit rng, backup_count)
    Chunk { size: rng.below(max_size + 1), first: span.first, last: span.last }
  })
}

// Five backups. Each size has its own digit, so a total shows which chunks are in it.
pub const sample: List<Chunk> = [
  Chunk { size: 1, first: 0, last: 0 },
  Chunk { size: 20, first: 0, last: 1 },
  Chunk { size: 300, first: 1, last: 2 },
  Chunk { size: 4000, first: 3, last: 4 },
  Chunk { size: 50_000, first: 0, last: 4 },
]
