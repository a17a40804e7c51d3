// Times the package on made-up chunks. Its arguments are the numbers of backups and of chunks.

import forecaster { Builder, Chunk, Forecaster, Run }
import random
import extra/timing

const max_chunk_size = 1 << 20

// Short runs are likelier than long ones, as they are for real chunks.
fn random_run(edit rng: random.Rng, backup_count: Size) -> Run {
  first = rng.below(backup_count)
  Run { first, last: first + rng.below(1 + rng.below(backup_count - first)) }
}

fn time_building(edit rng: random.Rng, backup_count: Size, chunk_count: Size) -> Forecaster {
  start = Clock.monotonic()
  var builder = Builder.new(backup_count)
  for _ in 0..chunk_count {
    span = random_run(edit rng, backup_count)
    builder.add(Chunk { size: 1 + rng.below(max_chunk_size), first: span.first, last: span.last })
  }

  added = Clock.monotonic()
  backups = builder.build()
  Console.print("adding took {added - start}, and building took {Clock.monotonic() - added}")
  Console.print("the forecaster takes {backups.memory_bytes().with_commas()} bytes")
  backups
}

fn time_questions(edit rng: random.Rng, backups: Forecaster) {
  runs = timing.inputs(List.filled_by(100_000, _ => random_run(edit rng, backups.backup_count)))
  amounts = timing.inputs([2, 10, 100, 1000].map(part => backups.total_bytes / part))
  report = timing.run((edit bench) => {
    bench.time("freed_by", runs, run => backups.freed_by(run))
    bench.time("suggest", amounts, wanted => backups.suggest(wanted, []))
  })

  Console.print(report.text())
}

fn parse_count(text: [u8]) -> Size? { Size.of(try text.to_int()) }

fn usage() -> u8 {
  Log.line("usage: bench BACKUPS CHUNKS, with at least one backup")
  2
}

fn main() -> u8 {
  [some(backup_count), some(chunk_count)] =
    Env.args().map(arg => parse_count(arg)) else return usage()
  if backup_count == 0 { return usage() }

  var rng = random.new(1)
  backups = time_building(edit rng, backup_count, chunk_count)
  time_questions(edit rng, backups)
  0
}
