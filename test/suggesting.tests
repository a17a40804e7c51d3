import forecaster { Chunk, Forecaster }
import random
import ./model { run, sample }

test "the shortest run that frees enough is suggested" {
  backups = Forecaster.new(5, sample)
  expect backups.suggest(1, []) == :delete(run(0, 0))
  expect backups.suggest(22, []) == :delete(run(1, 2))
  expect backups.suggest(4000, []) == :delete(run(3, 4))
  expect backups.suggest(4001, []) == :delete(run(1, 4))
  expect backups.suggest(54_321, []) == :delete(run(0, 4))
  expect backups.suggest(54_322, []) == :out_of_reach
}

test "of equally short runs the oldest is chosen, though a newer one frees more" {
  expect Forecaster.new(5, sample).suggest(2, []) == :delete(run(0, 1))
}

test "a run never includes a protected backup" {
  backups = Forecaster.new(5, sample)
  expect backups.suggest(1, protected: [0]) == :delete(run(1, 2))
  expect backups.suggest(1, protected: [2, 0, 2]) == :delete(run(3, 4))
  expect backups.suggest(1, protected: [0, 2, 4]) == :out_of_reach
  expect backups.suggest(1, protected: [0, 1, 2, 3, 4]) == :out_of_reach

  // The two sides of backup 2 would free this much together, but they aren't one run.
  expect backups.suggest(4021, protected: [2]) == :out_of_reach
}

test "nothing is deleted when nothing is wanted" {
  expect Forecaster.new(5, sample).suggest(each(0, -1, Int.min_value()), []) == :not_needed
}

test "nothing can be freed without chunks or backups" {
  expect Forecaster.new(each(0, 3), []).suggest(1, []) == :out_of_reach
}

test "the largest amount can be wanted" {
  backups = Forecaster.new(3, [Chunk { size: Int.max_value(), first: 1, last: 2 }])
  expect backups.suggest(Int.max_value(), []) == :delete(run(1, 2))
}

test "protecting a backup that doesn't exist is refused" {
  backups = Forecaster.new(5, sample)
  expect backups.suggest(1, protected: [0, 5]) fails :no_such_backup(5)
  expect backups.suggest(0, protected: [-1]) fails :no_such_backup(-1)
}

// The sizes are tiny, so that there are many ties and every amount can be tried.
test "every amount gets the suggestion that the model gives" (seed: u64) {
  var rng = random.new(seed)
  backup_count = 1 + rng.below(16)
  chunk_count = rng.below(24)
  chunks = model.random_chunks(edit rng, backup_count, chunk_count, 3)
  protected = List.filled_by(rng.below(4), _ => rng.below(backup_count))
  backups = Forecaster.new(backup_count, chunks)
  for wanted in 0..=backups.total_bytes + 1 {
    expect backups.suggest(wanted, protected)
      == model.suggest(backup_count, chunks, wanted, protected)
  }
}
