// Times the package on made-up chunks. Its arguments are the numbers of backups and of chunks.

import forecaster { Forecaster }
import random
import extra/timing
import ./history { random_history, random_run }

fn time_building(edit rng: random.Rng, backup_count: Size, chunk_count: Size) -> Forecaster {
  start = Clock.monotonic()
  builder = random_history(edit rng, backup_count, chunk_count)
  added = Clock.monotonic()
  backups = builder.build()
  Console.print("adding took {added - start}, and building took {Clock.monotonic() - added}")
  Console.print("the forecaster takes {backups.memory_bytes().with_commas()} bytes")
  backups
}

fn time_questions(edit rng: random.Rng, backups: Forecaster) {
  runs = timing.inputs(List.filled_by(100_000, _ => random_run(edit rng, backups.backup_count)))
  amounts = timing.inputs([2, 10, 100, 1000].map(part => backups.total_bytes / part))
  report = timing.run((edit bench) => {
    bench.time("freed_by", runs, run => backups.freed_by(run))
    bench.time("suggest", amounts, wanted => backups.suggest(wanted, []))
  })

  Console.print(report.text())
}

fn parse_count(text: [u8]) -> Size? { Size.of(try text.to_int()) }

fn usage() -> u8 {
  Log.line("usage: bench BACKUPS CHUNKS, with at least one backup")
  2
}

fn main() -> u8 {
  [some(backup_count), some(chunk_count)] =
    Env.args().map(arg => parse_count(arg)) else return usage()
  if backup_count == 0 { return usage() }

  var rng = random.new(1)
  backups = time_building(edit rng, backup_count, chunk_count)
  time_questions(edit rng, backups)
  0
}
