// README.md's advice for a store that's pruned night after night.

import forecaster { Chunk, Deletion, Forecaster }
import ./model { run }

test "a chunk that left and came back is priced as if it had stayed" {
  // It's really in 0 to 1 and 4 to 5.
  backups = Forecaster.new(6, [Chunk { size: 100, first: 0, last: 5 }])
  expect backups.freed_by(run(0, 1)) == 0
  expect backups.freed_by(run(0, 5)) == 100
  expect backups.freed_by_all([run(0, 1), run(4, 5)]) == 0
  expect backups.suggest(100, protected: [5]) == :out_of_reach
  expect backups.plan(100, protected: [5]) == :out_of_reach(0)
}

test "when an amount is out of reach, asking for 0 bytes lists just the going backups" {
  backups = Forecaster.new(8, [
    Chunk { size: 9000, first: 0, last: 7 },
    Chunk { size: 300, first: 1, last: 1 },
    Chunk { size: 500, first: 1, last: 2 },
    Chunk { size: 1000, first: 4, last: 6 },
    Chunk { size: 400, first: 6, last: 6 },
  ])

  expect backups.plan(2201, [0, 3, 7], going: [4, 5]) == :out_of_reach(2200)
  expect backups.plan(0, [0, 3, 7], going: [4, 5])
    == :delete(Deletion { runs: [run(4, 5)], freed: 0 })
}
