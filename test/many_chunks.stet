// Checks histories of up to millions of chunks against a plain scan of the chunks. Between them
// they reach the ways of counting and storing that only large inputs do.

import forecaster { Chunk, Forecaster, Run }
import random
import ./helpers { Mismatch }

fn main() {
  var rng = random.new(1)

  // Most chunks crowd into a few spans, whose counters overflow many times.
  check(edit rng, 3650, chunk_count: 4_000_000, crowded_percent: 80, max_size: 1 << 27)

  // This many backups get a table only after millions of different spans.
  check(edit rng, 6001, chunk_count: 3_000_000, crowded_percent: 0, max_size: 1 << 22)

  // These never get a table, and their wavelet has five levels, with high words.
  check(edit rng, 300_000, chunk_count: 500_000, crowded_percent: 50, max_size: 1 << 40)
}

fn check(
  edit rng: random.Rng,
  backup_count: Size,
  chunk_count: Size,
  crowded_percent: Int,
  max_size: Int,
) {
  chunks = List.filled_by(chunk_count, _ => {
    is_crowded = rng.below(100) < crowded_percent
    span = if is_crowded {
      common_run(edit rng, backup_count)
    } else {
      any_run(edit rng, backup_count)
    }

    Chunk { size: rng.below(max_size), first: span.first, last: span.last }
  })

  backups = Forecaster.new(backup_count, chunks)
  for _ in 0..15 {
    runs = [common_run(edit rng, backup_count), any_run(edit rng, backup_count)]
    for at, run in runs {
      if backups.freed_by(run) != plain_bytes_in(chunks, run, run) {
        fail Mismatch { question: "the price of {run}, in {backup_count} backups" }
      }

      other = runs[1 - at]
      if backups.bytes_in(run, other) != plain_bytes_in(chunks, run, other) {
        fail Mismatch { question: "the bytes from {run} to {other}, in {backup_count} backups" }
      }
    }
  }
}

fn any_run(edit rng: random.Rng, backup_count: Size) -> Run {
  (one, other) = (rng.below(backup_count), rng.below(backup_count))
  Run { first: min(one, other), last: max(one, other) }
}

// Returns a run that begins at the oldest backup, ends at the newest or lasts a few nights.
fn common_run(edit rng: random.Rng, backup_count: Size) -> Run {
  backup = rng.below(backup_count)
  match rng.below(3) {
    0 => Run { first: 0, last: backup }
    1 => Run { first: backup, last: backup_count - 1 }
    else => Run { first: max(backup - rng.below(3), 0), last: backup }
  }
}

fn plain_bytes_in(chunks: [Chunk], firsts: Run, lasts: Run) -> Int {
  chunks.sum(chunk => {
    is_inside =
      firsts.first <= chunk.first <= firsts.last and lasts.first <= chunk.last <= lasts.last
    if is_inside { chunk.size } else { 0 }
  })
}
