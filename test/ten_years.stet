// Checks ten years of nightly backups, with a chunk in every possible span, against a plain table
// of what each run frees.

import forecaster { Builder, Chunk, Forecaster, Run, Suggestion }
import random
import ./helpers { Mismatch }

const backup_count = 3650

fn main() {
  var rng = random.new(1), builder = Builder.new(backup_count)

  // A run frees the chunks that begin at its first backup and end inside it, and whatever the rest
  // of the run frees.
  var freed = List.filled(backup_count + 1, List.filled(backup_count, 0))
  for first in reverse 0..backup_count {
    var begun_at_first = 0
    for last in first..backup_count {
      size = 1 + rng.below(1 << rng.below(44))
      builder.add(Chunk { size, first, last })
      begun_at_first += size
      freed[first][last] = begun_at_first + freed[first + 1][last]
    }
  }

  backups = builder.build()
  check_every_price(backups, freed)
  check_suggestions(backups, freed, edit rng)
}

fn check_every_price(backups: Forecaster, freed: [List<Int>]) {
  for first in 0..backup_count {
    for last in first..backup_count {
      if backups.freed_by(Run { first, last }) != freed[first][last] {
        fail Mismatch { question: "the price of {first} to {last}" }
      }
    }
  }
}

fn check_suggestions(backups: Forecaster, freed: [List<Int>], edit rng: random.Rng) {
  for halvings in 0..30 {
    wanted = backups.total_bytes >> halvings
    protected = List.filled_by(halvings % 6, _ => rng.below(backup_count))
    if backups.suggest(wanted, protected) != plain_suggestion(freed, wanted, protected) {
      fail Mismatch { question: "the run that frees {wanted} bytes and keeps {protected}" }
    }
  }
}

fn plain_suggestion(freed: [List<Int>], wanted: Int, protected: [Int]) -> Suggestion {
  for length in 1..=backup_count {
    for first in 0..=backup_count - length {
      last = first + length - 1
      if freed[first][last] >= wanted and not protected.any(backup => first <= backup <= last) {
        return :delete(Run { first, last })
      }
    }
  }

  :out_of_reach
}
