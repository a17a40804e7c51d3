// README.md's advice for a store that's pruned night after night.

import forecaster { Chunk, Forecaster }
import ./model { run }

test "a chunk that left and came back is priced as if it had stayed" {
  // It's really in 0 to 1 and 4 to 5.
  backups = Forecaster.new(6, [Chunk { size: 100, first: 0, last: 5 }])
  expect backups.freed_by(run(0, 1)) == 0
  expect backups.freed_by(run(0, 5)) == 100
  expect backups.freed_by_all([run(0, 1), run(4, 5)]) == 0
  expect backups.suggest(100, protected: [5]) == :out_of_reach
  expect backups.plan(100, protected: [5]) == :out_of_reach(0)
}
