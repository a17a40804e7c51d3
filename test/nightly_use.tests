// README.md's advice for a store that's pruned night after night.

import forecaster { Chunk, Forecaster }
import random
import ./helpers { deletes, readme_backups }
import ./model { run }

test "a chunk that left and came back is priced as if it had stayed" {
  // It's really in 0 to 1 and 4 to 5.
  backups = Forecaster.new(6, [Chunk { size: 100, first: 0, last: 5 }])
  expect backups.freed_by(run(0, 1)) == 0
  expect backups.freed_by(run(0, 5)) == 100
  expect backups.freed_by_all([run(0, 1), run(4, 5)]) == 0
  expect backups.suggest(100, protected: [5]) == :out_of_reach
  expect backups.plan(100, protected: [5]) == :out_of_reach(0)
}

test "when an amount is out of reach, asking for 0 bytes lists just the going backups" {
  backups = readme_backups()
  expect backups.plan(2201, [0, 3, 7], going: [4, 5]) == :out_of_reach(2200)
  expect backups.plan(0, [0, 3, 7], going: [4, 5]) == deletes([run(4, 5)], 0)
}

test "the gap limit doesn't count an earlier gap, but protecting its two sides keeps it as it is" {
  chunk = Chunk { size: 10, first: 1, last: 2 }
  plan = deletes([run(1, 2)], 10)
  seven = Forecaster.new(7, [chunk, Chunk { size: 10, first: 3, last: 4 }])
  expect seven.plan(10, [], gap_limit: 2) == plan

  renumbered = Forecaster.new(5, [chunk])
  expect renumbered.plan(10, [], gap_limit: 2) == plan
  expect renumbered.plan(10, [0, 1], gap_limit: 2) == :out_of_reach(0)
}

test "with the sides of each earlier gap protected, no gap grows past the limit" (seed: u64) {
  var rng = random.new(seed)
  (night_count, limit) = (1 + rng.below(30), 1 + rng.below(4))

  // The night on which each remaining backup was made.
  var nights = List.filled_by(night_count, night => Int(night))
  while not nights.is_empty() {
    backups = Forecaster.new(nights.size, model.random_chunks(edit rng, nights.size, 40, 3))
    sides = List.filled_by(nights.size, backup => Int(backup)).filter(backup => {
      night = nights[backup]
      [night - 1, night + 1].any(next => 0 <= next < night_count and not nights.has(next))
    })

    :delete(deletion) = backups.plan(1 + rng.below(6), sides, limit) else break
    for gone in reverse deletion.runs { nights.remove_range(gone.first, gone.last + 1) }

    edges = [-1] + nights + [night_count]
    for at in 1..edges.size { expect edges[at] - edges[at - 1] - 1 <= limit }
  }
}
