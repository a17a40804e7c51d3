// A slow, plain version of the package, written from the words of SPEC.md and the tickets. It uses
// only the package's data types, and calls none of its code.

import forecaster { Chunk, Deletion, Plan, Run, Suggestion }
import random

// A chunk counts as freed only when every backup holding it is gone.
pub fn freed(chunks: [Chunk], deleted: [Run]) -> Int {
  chunks.sum(chunk => if is_still_held(chunk, deleted) { 0 } else { chunk.size })
}

fn is_still_held(chunk: Chunk, deleted: [Run]) -> Bool {
  for backup in chunk.first..=chunk.last {
    if not deleted.any(gone => includes(gone, backup)) { return true }
  }

  false
}

// Tries every run, in order of preference.
pub fn suggest(backup_count: Int, chunks: [Chunk], wanted: Int, protected: [Int]) -> Suggestion {
  if freed(chunks, []) >= wanted { return :not_needed }
  for candidate in all_runs(backup_count) {
    if protected.any(backup => includes(candidate, backup)) { continue }
    if freed(chunks, [candidate]) >= wanted { return :delete(candidate) }
  }

  :out_of_reach
}

// Tries every set that has the going backups, and lists the allowed ones in order of preference.
pub fn allowed_deletions(
  backup_count: Int,
  chunks: [Chunk],
  protected: [Int],
  gap_limit: Int?,
  going: [Int] = [],
) -> List<Deletion> {
  var sets: List<List<Int>> = [[]]
  for backup in 0..backup_count {
    if not protected.has(backup) { sets += sets.map(set => set + [backup]) }
  }

  sets
    .filter(set => going.all(backup => set.has(backup)))
    .sorted_by(set => (set.count(backup => not going.has(backup)), set))
    .map(set => as_runs(set))
    .filter(
      runs => not runs.any(gap => gap_limit is some(limit) and gap.last - gap.first + 1 > limit)
    )
    .map(runs => Deletion { runs, freed: freed(chunks, runs) })
}

pub fn plan(allowed: [Deletion], wanted: Int, going: [Int] = []) -> Plan {
  if wanted <= 0 and going.is_empty() { return :not_needed }
  if allowed.first_where(set => set.freed >= wanted) is some(chosen) { return :delete(chosen) }

  :out_of_reach(allowed.map(set => set.freed).max() else panic("no set is allowed"))
}

// The backups have to be oldest first.
fn as_runs(backups: [Int]) -> List<Run> {
  firsts = backups.filter(backup => not backups.has(backup - 1))
  lasts = backups.filter(backup => not backups.has(backup + 1))
  List.filled_by(firsts.size, at => run(firsts[at], lasts[at]))
}

pub fn includes(backups: Run, backup: Int) -> Bool { backups.first <= backup <= backups.last }

pub fn run(first: Int, last: Int) -> Run { Run { first, last } }

// Lists the shortest runs first, and the oldest first among those of one length.
pub fn all_runs(backup_count: Int) -> List<Run> {
  var runs = List<Run>()
  for length in 1..=backup_count {
    for first in 0..=backup_count - length { runs.push(run(first, first + length - 1)) }
  }

  runs
}

// Short runs are likelier than long ones, as they are for real chunks.
pub fn random_run(edit rng: random.Rng, backup_count: Int) -> Run {
  first = rng.below(backup_count)
  run(first, first + rng.below(1 + rng.below(backup_count - first)))
}

pub fn random_chunks(
  edit rng: random.Rng,
  backup_count: Int,
  count: Int,
  max_size: Int,
) -> List<Chunk> {
  List.filled_by(count, _ => {
    span = random_run(edit rng, backup_count)
    Chunk { size: rng.below(max_size + 1), first: span.first, last: span.last }
  })
}

// Five backups. Each size has its own digit, so a total shows which chunks are in it.
pub const sample: List<Chunk> = [
  Chunk { size: 1, first: 0, last: 0 },
  Chunk { size: 20, first: 0, last: 1 },
  Chunk { size: 300, first: 1, last: 2 },
  Chunk { size: 4000, first: 3, last: 4 },
  Chunk { size: 50_000, first: 0, last: 4 },
]
