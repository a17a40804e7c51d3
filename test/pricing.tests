import forecaster { Builder, Chunk, Forecaster, Invalid, Run }
import random
import ./helpers { deletes, readme_backups }
import ./model { run, sample }

test "a chunk is freed only when all of its backups are gone" {
  backups = Forecaster.new(5, sample)
  expect backups.freed_by(run(2, 2)) == 0
  expect backups.freed_by(run(0, 0)) == 1
  expect backups.freed_by(run(0, 1)) == 21
  expect backups.freed_by(run(0, 3)) == 321
  expect backups.freed_by(run(1, 4)) == 4300
  expect backups.freed_by(run(0, 4)) == 54_321
  expect backups.total_bytes == 54_321 and backups.backup_count == 5
}

test "every run is priced as the model prices it" (seed: u64) {
  var rng = random.new(seed)
  backup_count = 1 + rng.below(18)
  chunk_count = rng.below(80)
  chunks = model.random_chunks(edit rng, backup_count, chunk_count, 1 << 40)
  backups = Forecaster.new(backup_count, chunks)
  for deleted in model.all_runs(backup_count) {
    expect backups.freed_by(deleted) == model.freed(chunks, [deleted])
  }
}

test "runs and rectangles of a long history" {
  backup_count = each(255, 256, 257, 1000)
  var rng = random.new(backup_count)
  chunks = model.random_chunks(edit rng, backup_count, 10_000, 1 << 48)
  backups = Forecaster.new(backup_count, chunks)
  for _ in 0..50 {
    firsts = model.random_run(edit rng, backup_count)
    lasts = model.random_run(edit rng, backup_count)
    inside = chunks.filter(
      chunk => model.includes(firsts, chunk.first) and model.includes(lasts, chunk.last)
    )
    expect backups.bytes_in(firsts, lasts) == inside.sum(chunk => chunk.size)
    expect backups.freed_by(firsts) == model.freed(chunks, [firsts])
  }
}

test "a rectangle has the chunks that begin in one run and end in another, if any do" {
  backups = readme_backups()
  expect backups.bytes_in(run(0, 5), run(5, 7)) == 10_000
  expect backups.bytes_in(run(0, 1), run(1, 7)) == 9800
  expect backups.bytes_in(run(4, 7), run(0, 3)) == 0
}

test "runs that touch free the chunks that cross between them" {
  backups = Forecaster.new(5, sample)
  expect backups.freed_by_all([run(2, 3), run(0, 1)]) == 321
  expect backups.freed_by_all([run(0, 1), run(3, 4)]) == 4021
  expect backups.freed_by_all([]) == 0
}

test "runs that overlap or repeat count each chunk once" {
  backups = Forecaster.new(5, sample)
  expect backups.freed_by_all([run(0, 1), run(0, 1)]) == 21
  expect backups.freed_by_all([run(0, 2), run(1, 3)]) == 321
  expect backups.freed_by_all([run(0, 4), run(1, 1), run(3, 4)]) == 54_321
}

test "any list of runs is priced as the model prices it" (seed: u64) {
  var rng = random.new(seed)
  backup_count = 1 + rng.below(18)
  chunks = model.random_chunks(edit rng, backup_count, 80, 1 << 40)
  backups = Forecaster.new(backup_count, chunks)
  var deleted = List<Run>()
  for _ in 0..8 {
    deleted.push(model.random_run(edit rng, backup_count))
    expect backups.freed_by_all(deleted) == model.freed(chunks, deleted)
  }
}

test "totals are exact up to the largest Int, and a byte more is refused" {
  var builder = Builder.new(3)
  builder.add(Chunk { size: Int.max_value() - 1, first: 0, last: 1 })
  builder.add(Chunk { size: 1, first: 1, last: 2 })
  expect builder.add(Chunk { size: 1, first: 2, last: 2 }) fails :too_many_bytes

  backups = builder.build()
  expect backups.freed_by(run(0, 2)) == Int.max_value()
  expect backups.freed_by(run(0, 1)) == Int.max_value() - 1
  expect backups.freed_by(run(1, 2)) == 1
}

// Of these, only backups 0 to 2 exist.
type NearBackup = Int where -1 <= it <= 3

test "refused chunks among good ones of any size change no price" (
  offered: List<(Int, NearBackup, NearBackup)>,
) {
  var builder = Builder.new(3), accepted = List<Chunk>(), room = Int.max_value()
  for (size, first, last) in offered {
    chunk = Chunk { size, first, last }
    if 0 <= first <= last < 3 and 0 <= size <= room {
      builder.add(chunk)
      accepted.push(chunk)
      room -= size
    } else {
      expect builder.add(chunk) fails _
    }
  }

  backups = builder.build()
  expect backups.total_bytes == Int.max_value() - room
  for deleted in model.all_runs(3) {
    expect backups.freed_by(deleted) == model.freed(accepted, [deleted])
  }
}

test "two chunks that are alike both count, and one of 0 bytes is accepted" {
  twin = Chunk { size: 100, first: 0, last: 0 }
  backups = Forecaster.new(3, [twin, twin, Chunk { size: 0, first: 1, last: 1 }])
  expect backups.freed_by(run(0, 0)) == 200 and backups.freed_by(run(1, 1)) == 0
  expect backups.suggest(200, [2]) == :delete(run(0, 0))
  expect backups.plan(200, [2]) == deletes([run(0, 0)], 200)
  expect backups.plan(201, [2]) == :out_of_reach(200)
}

test "there needn't be any chunks, or any backups" {
  expect Forecaster.new(3, []).freed_by(run(0, 2)) == 0
  expect Forecaster.new(0, []).total_bytes == 0
  expect Forecaster.new(0, []).freed_by(run(0, 0)) fails :no_such_backup(0)
}

test "an impossible chunk is refused" {
  expect Forecaster.new(5, [Chunk { size: -1, first: 0, last: 0 }]) fails :negative_size(-1)
  expect Forecaster.new(5, [Chunk { size: 1, first: -1, last: 0 }]) fails :no_such_backup(-1)
  expect Forecaster.new(5, [Chunk { size: 1, first: 0, last: 5 }]) fails :no_such_backup(5)
  expect Forecaster.new(5, [Chunk { size: 1, first: 3, last: 2 }]) fails :reversed(_)
}

test "an impossible run is refused" {
  backups = Forecaster.new(5, sample)
  expect backups.freed_by(run(0, 5)) fails :no_such_backup(5)
  expect backups.freed_by(run(Int.min_value(), Int.max_value())) fails :no_such_backup(_)
  expect backups.freed_by(run(3, 2)) fails :reversed(_)
  expect backups.freed_by_all([run(0, 4), run(3, 2)]) fails :reversed(_)
  expect backups.bytes_in(run(-1, 4), run(0, 4)) fails :no_such_backup(-1)
  expect backups.bytes_in(run(0, 4), run(0, 5)) fails :no_such_backup(5)
}

test "a failure says what was wrong" {
  expect "{Invalid.no_such_backup(5)}" == "there's no backup 5"
  expect "{Invalid.reversed(run(3, 2))}" == "the first backup, 3, is after the last, 2"
  expect "{Invalid.negative_size(-1)}" == "a chunk can't have -1 bytes"
  expect "{Invalid.too_many_bytes}" == "the chunks add up to more than 9223372036854775807 bytes"
  expect "{Invalid.gap_limit_below_one(-2)}" == "the gap limit, -2, is below 1"
}
