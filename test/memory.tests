import bytes
import forecaster { Chunk, Forecaster }
import random
import ./model

// The sizes of the tables' items in an optimized build.
const band = 16
const sample = 16
const block = 16 * 12 + 32 * 4  // 16 parts of bitmaps, and the low words of 32 weights
const high_words = 16 * 4
const places = 16 * 8

fn in_every_span(backup_count: Size, size: Int) -> List<Chunk> {
  model.all_runs(backup_count).map(span => Chunk { size, first: span.first, last: span.last })
}

test "memory_bytes counts each table, as worked out by hand" {
  small = Chunk { size: 1, first: 0, last: 0 }
  huge = Chunk { ..small, size: 1 << 40 }
  expect Forecaster.new(0, []).memory_bytes() == 0
  expect Forecaster.new(16, [small]).memory_bytes() == band + 16 * sample + block
  expect Forecaster.new(16, [huge]).memory_bytes() == band + 16 * sample + block + high_words

  // Each level but the lowest also has places.
  expect Forecaster.new(17, [small]).memory_bytes() == band + 17 * sample + 2 * block + places
  expect Forecaster.new(257, [huge]).memory_bytes()
    == band + 257 * sample + 3 * (block + high_words) + 2 * places

  // The first band has 16 columns and 136 cells, and the second 32 and 392.
  expect Forecaster.new(32, in_every_span(32, 1)).memory_bytes()
    == 2 * band + (16 + 32) * sample + (5 + 13) * block
}

// This would notice a new table that isn't counted. The estimate is the larger, since it takes a
// bitmap's part to be 16 bytes, rounds up each list and includes the records that hold the lists.
test "memory_bytes is near the runtime's own estimate" {
  (backup_count, chunk_count) = each((100, 5000), (600, 5000), (4000, 5000), (20_000, 5000))
  var rng = random.new(backup_count)
  chunks = model.random_chunks(edit rng, backup_count, chunk_count, each(1 << 20, 1 << 48))
  backups = Forecaster.new(backup_count, chunks)

  estimate = bytes.memory_size(backups) else panic("a forecaster holds only lists and numbers")
  expect estimate * 3 / 4 <= backups.memory_bytes() <= estimate
}

test "a year with a megabyte in every possible span takes under 20 bytes a span" {
  chunks = in_every_span(365, 1 << 20)
  expect Forecaster.new(365, chunks).memory_bytes() < 20 * chunks.size
}

test "a span takes no more room for having its bytes in several chunks" {
  whole = Forecaster.new(32, in_every_span(32, 15_000_000_000))
  fifths = List.filled(5, in_every_span(32, 3_000_000_000)).join([])
  expect Forecaster.new(32, fifths).memory_bytes() == whole.memory_bytes()
}
