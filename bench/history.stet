// The made-up history that main.stet and plan.stet time. Its spans are spread over the whole grid,
// which makes prices their slowest.

import forecaster { Builder, Chunk, Run }
import random

const max_chunk_size = 1 << 20

// Short runs are likelier than long ones, as they are for real chunks.
pub fn random_run(edit rng: random.Rng, backup_count: Size) -> Run {
  first = rng.below(backup_count)
  Run { first, last: first + rng.below(1 + rng.below(backup_count - first)) }
}

// Returns the builder, so that adding and building can be timed apart.
pub fn random_history(edit rng: random.Rng, backup_count: Size, chunk_count: Size) -> Builder {
  var builder = Builder.new(backup_count)
  for _ in 0..chunk_count {
    span = random_run(edit rng, backup_count)
    builder.add(Chunk { size: 1 + rng.below(max_chunk_size), first: span.first, last: span.last })
  }

  builder
}
