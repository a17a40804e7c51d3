// Times a backup service's nightly pass over one large account and 200 ordinary ones.
//
// The input is made up a page at a time, outside the timings. The times go to standard error, and a
// checksum of every answer to standard output, so that two builds can be compared.

import forecaster { Builder, Chunk, Forecaster, Run }
import random

const page_size = 1000

// The other questions are counted as multiples of the suggestions.
data Account { backup_count: Size, chunk_count: Size, suggestion_count: Size }

const large = Account { backup_count: 3650, chunk_count: 100_000_000, suggestion_count: 1000 }
const ordinary = Account { backup_count: 365, chunk_count: 350_000, suggestion_count: 10 }

type Pass { rng: random.Rng, times: Map<Text, Duration> = Map(), checksum: Int = 0 }

fn random_chunk(edit rng: random.Rng, backup_count: Size) -> Chunk {
  least = 4096 << rng.below(10)
  size = least + rng.below(least + 1)
  newest = backup_count - 1

  // A quarter begin at the oldest backup, and a third last to the newest.
  match rng.below(12) {
    0 => Chunk { size, first: 0, last: newest }
    1..=2 => Chunk { size, first: 0, last: rng.below(backup_count) }
    3..=5 => Chunk { size, first: rng.below(backup_count), last: newest }
    else => {
      longest = match rng.below(20) {
        0 => backup_count
        1..=3 => 180
        else => 7
      }

      span = random_run(edit rng, backup_count, longest)
      Chunk { size, first: span.first, last: span.last }
    }
  }
}

fn random_run(edit rng: random.Rng, backup_count: Size, longest: Int) -> Run {
  length = 1 + rng.below(longest)
  first = rng.below(backup_count - length + 1)
  Run { first, last: first + length - 1 }
}

fn short_or_long_run(edit rng: random.Rng, backup_count: Size) -> Run {
  longest = if rng.below(2) == 0 { 30 } else { backup_count }
  random_run(edit rng, backup_count, longest)
}

// Returns an amount from 0.1% to 30% of the bytes, and the backups to protect.
fn random_wish(edit rng: random.Rng, backups: Forecaster) -> (Int, List<Int>) {
  share = 0.001 * F64(300).pow(rng.float())
  wanted = (share * F64(backups.total_bytes)).to_int() else panic("a share of an Int fits in one")

  var protected: List<Int> = [backups.backup_count - 1]
  step = [0, 30, 7][rng.below(3)]
  if step > 0 {
    for backup in step - 1..backups.backup_count by step { protected.push(backup) }
  }

  (wanted, protected)
}

// Makes up `count` inputs, and times the calls on them.
fn Pass.time<T, E>(
  edit self,
  name: Str,
  count: Int,
  make: fn(edit random.Rng) -> T,
  call: fn(T) -> Int fails E,
) fails E {
  for done in 0..count by page_size {
    page = List.filled_by(min(page_size, count - done), _ => make(edit @rng))
    start = Clock.monotonic()
    var sum = 0
    for input in page { sum = sum +% call(input) }
    @record(name, Clock.monotonic() - start)
    @checksum = @checksum *% 31 +% sum
  }
}

fn Pass.record(edit self, name: Str, time: Duration) { @times.get_or_insert(name, 0s) += time }

// Returns the size of the account's forecaster.
fn Pass.visit(edit self, account: Account) -> Int {
  Account { backup_count, chunk_count, suggestion_count } = account
  var builder = Builder.new(backup_count)
  @time(
    "add",
    chunk_count,
    (edit rng) => random_chunk(edit rng, backup_count),
    chunk => {
      builder.add(chunk)
      0
    },
  )

  start = Clock.monotonic()
  backups = builder.build()
  @record("build", Clock.monotonic() - start)

  @time(
    "freed_by",
    1000 * suggestion_count,
    (edit rng) => short_or_long_run(edit rng, backup_count),
    run => backups.freed_by(run),
  )

  @time(
    "bytes_in",
    200 * suggestion_count,
    (edit rng) => (
      short_or_long_run(edit rng, backup_count),
      short_or_long_run(edit rng, backup_count),
    ),
    ((firsts, lasts)) => backups.bytes_in(firsts, lasts),
  )

  @time(
    "freed_by_all",
    20 * suggestion_count,
    (edit rng) => List.filled_by(
      rng.between(40, 60),
      _ => random_run(edit rng, backup_count, backup_count / 100),
    ),
    runs => backups.freed_by_all(runs),
  )

  @time(
    "suggest",
    suggestion_count,
    (edit rng) => random_wish(edit rng, backups),
    ((wanted, protected)) => {
      if backups.suggest(wanted, protected) is :delete(run) {
        run.first * backup_count + run.last
      } else {
        -1
      }
    },
  )

  backups.memory_bytes()
}

fn time_accounts(title: Str, account: Account, count: Int) {
  var pass = Pass { rng: random.new(count) }, memory = 0, total = 0s
  for _ in 0..count { memory = max(memory, pass.visit(account)) }

  Console.print("{title}: checksum {pass.checksum}")
  var parts = List<Text>()
  for name, time in pass.times {
    parts.push("{name} {(1000.0 * time.float_seconds()).to_fixed(1)}")
    total += time
  }

  Log.line("{total.ms()} ms, and {memory} bytes in a forecaster: {parts.join(", ")}")
}

fn main() {
  time_accounts("the large account", large, 1)
  time_accounts("the ordinary accounts", ordinary, 200)
}
