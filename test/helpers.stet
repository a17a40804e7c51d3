// What the tests and the scripts share.

import forecaster { Chunk, Deletion, Forecaster, Plan, Run }

// A script has no `expect`, so it fails with one of these.
pub data Mismatch { question: Text }

pub data TooSlow { question: Text, took: Text }

pub fn chunk(size: Int, first: Int, last: Int) -> Chunk { Chunk { size, first, last } }

pub fn deletes(runs: [Run], freed: Int) -> Plan { :delete(Deletion { runs, freed }) }

// The eight backups in README.md.
pub fn readme_backups() -> Forecaster {
  Forecaster.new(8, [
    chunk(9000, 0, 7),
    chunk(300, 1, 1),
    chunk(500, 1, 2),
    chunk(1000, 4, 6),
    chunk(400, 6, 6),
  ])
}
