// Times one plan on made-up chunks, with the newest backup protected. It wants a given percentage
// of the most that can be freed.

import forecaster { Forecaster }
import random
import ./history { random_history }

fn time_plan(backups: Forecaster, percent: Size, gap_limit: Int?) {
  protected = [backups.backup_count - 1]
  start = Clock.monotonic()
  :out_of_reach(most) = backups.plan(Int.max_value(), protected, gap_limit)
    else panic("the chunks are far smaller than that")
  bounded = Clock.monotonic()
  Console.print("finding the most that can be freed took {bounded - start}")

  if backups.plan(Int(i128(most) * percent / 100), protected, gap_limit) is :delete(deletion) {
    count = deletion.runs.sum(run => run.last - run.first + 1)
    Console.print("planning to delete {count} backups took {Clock.monotonic() - bounded}")
  }
}

fn usage() -> u8 {
  Log.line("usage: plan BACKUPS CHUNKS PERCENT [GAP_LIMIT], which are all at least 1")
  2
}

fn main() -> u8 {
  var counts = List<Size>()
  for arg in Env.args() {
    count = Size.of(arg.to_int() else return usage()) else return usage()
    counts.push(count)
  }

  if not (3 <= counts.size <= 4) or counts.has(0) { return usage() }

  var rng = random.new(1)
  backups = random_history(edit rng, counts[0], counts[1]).build()
  Console.print("the forecaster takes {backups.memory_bytes().with_commas()} bytes")
  time_plan(backups, counts[2], counts.get(3))
  0
}
