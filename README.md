# forecaster
Nightly backups share their unchanged chunks, so deleting one often frees almost nothing. This Stet package says exactly how many bytes deleting any run of backups would free, and finds the shortest run, or the fewest backups in any number of runs, that would free a wanted amount. It deletes nothing itself.

## Using it
Add this folder to your project with `stet add DIR backup/forecaster`.

```stet
import backup/forecaster { Chunk, Forecaster, Run }

fn main() {
  chunks = [
    Chunk { size: 9000, first: 0, last: 3 },  // Held by all four backups
    Chunk { size: 500, first: 0, last: 1 },
    Chunk { size: 700, first: 1, last: 2 },
  ]

  backups = Forecaster.new(4, chunks)
  Console.print("{backups.freed_by(Run { first: 1, last: 1 })}")  // 0
  Console.print("{backups.freed_by(Run { first: 0, last: 2 })}")  // 1200

  match backups.suggest(400, protected: [0, 3]) {
    :delete(run) => Console.print("delete {run.first} to {run.last}")  // delete 1 to 2
    :not_needed => Console.print("nothing has to go")
    :out_of_reach => Console.print("no run frees that much")
  }
}
```

Number the backups that exist now from 0, oldest first. `first` and `last` are both inclusive. A forecaster never changes, so when a backup is made or deleted, renumber and build another.

Give each stored chunk once, from the first backup that holds it to the last. That goes for one that left and came back too, as when a file is deleted and later restored: if it's in 0 to 1 and 4 to 5, give it as 0 to 5. A chunk that's given twice counts twice, and promises space that isn't freed.

Such a chunk counts as held by the backups in between. So a price is never too high, but it may be too low: deleting 0 to 1 and 4 to 5 frees that chunk, and is priced without it. An answer may then delete more than it needs to, or be out of reach. Wherever this page says "exact", "shortest" or "fewest", that's for the spans that you gave.

Protect at least the newest backup. With nothing protected, a suggestion or a plan may delete every one.

demo/main.stet is a longer example: `stet build demo/main.stet -o tmp/demo && tmp/demo`.

| Call | What it does |
|-|-|
| `Forecaster.new(backup_count, chunks)` | Builds a forecaster from chunks in any order. |
| `Builder.new(backup_count)`, `add(chunk)`, `build()` | The same, a chunk at a time, for more chunks than fit in memory. |
| `freed_by(run)` | The bytes that deleting a run would free. |
| `freed_by_all(runs)` | The same for several runs. Use it instead of adding up prices, which is wrong for runs that touch or overlap. |
| `suggest(wanted, protected)` | The shortest run that frees at least `wanted` bytes and includes no protected backup. A tie goes to the oldest. If `wanted` is 0 or less, the answer is `:not_needed`. |
| `plan(wanted, protected, gap_limit, going)` | The fewest backups that free at least `wanted` bytes, in any number of runs. The gap limit is optional, and so is the list of backups that are going anyway. See "Planning a deletion". |
| `bytes_in(firsts, lasts)` | The bytes of the chunks that begin in one run and end in another. For example, backup b holds those that begin in 0 to b and end in b to the newest. |
| `backup_count`, `total_bytes`, `memory_bytes()` | The number of backups, the size of all the chunks, and the size of the forecaster's own tables. |

A call fails with `Invalid` for a backup that doesn't exist, a `first` that's after its `last`, a negative size, chunks that total more than 2^63 - 1 bytes, a gap limit below 1, a backup that's both going and protected, or more going backups in a row than the gap limit.

## Planning a deletion
Ask for a plan when you want to lose as few restore points as you can, when protected backups are scattered through the history, or when you don't want a long gap. A suggestion is one run, so it stops at the first protected backup. Ask for a suggestion when the deletion has to be one run, or when you need an answer in microseconds.

```stet
import backup/forecaster { Chunk, Forecaster }

fn main() {
  chunks = [
    Chunk { size: 9000, first: 0, last: 7 },
    Chunk { size: 300, first: 1, last: 1 },
    Chunk { size: 500, first: 1, last: 2 },
    Chunk { size: 1000, first: 4, last: 6 },
    Chunk { size: 400, first: 6, last: 6 },
  ]

  backups = Forecaster.new(8, chunks)
  match backups.plan(1000, protected: [0, 3, 7], gap_limit: 2) {
    :delete(deletion) => {
      for run in deletion.runs { Console.print("{run.first} to {run.last}") }  // 1 to 2, 6 to 6
      Console.print("frees {deletion.freed}")  // frees 1200
    }
    :not_needed => Console.print("nothing has to go")
    :out_of_reach(most) => Console.print("only {most} bytes can be freed")
  }
}
```

A set of backups is allowed if none of them is protected, and no more than `gap_limit` are in a row. Leave the limit out to allow runs of any length.

The limit counts only the backups that exist now. It knows nothing of earlier deletions, so with a limit of 2, one plan can delete two nights and the next can delete the two after them. To stop an earlier gap from growing, protect the backup on each side of it.

A plan is one of three answers:
- `:delete` has the smallest allowed set that frees enough, and the exact bytes that it frees. A tie goes to the oldest set. Its runs are oldest first, with a surviving backup between each and the next. A plan for more bytes needn't include the plan for fewer.
- `:not_needed` means that `wanted` is 0 or less.
- `:out_of_reach` has the most that any allowed set frees. If that's above 0, asking for it gets a plan.

A plan can go straight into a message or a log, as in `Log.line("{plan}")`. It prints as `delete 1 to 2, 6 to 6, freeing 1200 bytes`, `nothing has to go` or `out of reach: at most 2200 bytes can be freed`. Its deletion prints as the first of those.

### Backups that are going anyway
If some backups have expired or have to be erased, list them as `going`, in any order and with any repeats. The plan then deletes those, and the fewest others that bring the total up to `wanted`. Don't take their price off `wanted`: the plan's runs and bytes are those of the whole deletion.

The going backups still have to be deleted when the amount is out of reach, though that answer lists no runs. Ask again for 0 bytes, which gets just those.

```stet
// With the same eight backups. Without the list, the plan for 700 bytes deletes 1 and 2.
(protected, going) = ([0, 3, 7], [4, 5])
var plan = backups.plan(700, protected, going: going)
if plan is :out_of_reach(most) {
  Console.print("only {most} bytes can be freed")
  plan = backups.plan(0, protected, going: going)
}

match plan {
  :delete(deletion) => {
    for run in deletion.runs { Console.print("{run.first} to {run.last}") }  // 4 to 6
    Console.print("frees {deletion.freed}")  // frees 1400
  }
  :not_needed => Console.print("nothing has to go")  // Only if no backup is going
  :out_of_reach(_) => panic("0 bytes are never out of reach")
}
```

- If the going backups free enough alone, the plan is just those. So while any is going, the answer is never `:not_needed`.
- The most in `:out_of_reach` is for the allowed sets that have all of the going backups, and asking for it gets a plan even if it's 0.
- A backup that's both going and protected is refused, with `:going_but_protected(backup)`. Take it off one list, and ask again.
- Going backups count toward the gap limit, at the oldest end too. So too many in a row are refused, with `:going_over_gap_limit(run)`, and even one can put an amount out of reach. Delete expired backups first, build another forecaster, and plan with your usual limit. Raising the limit would loosen it everywhere.

## How it works
A chunk is the point (first, last) on a grid, and chunks with the same span share one point. A weighted wavelet tree totals any rectangle of that grid, and nothing is rounded. That code is in grid/.
- Its root divides the points into bands by their last backup, and has a sampled sum and position for each band and first backup.
- Each level below divides them 16 ways. It has 16 bitmaps, each with a sum that's sampled every 32 points. A lookup reads one sample, and at most 16 sizes beside it.
- The fuller the grid, the more bands it gets. A busy account needs one level below the root, and a sparse history of a million backups needs four or five.

With n backups, a price takes O(log n) time and a suggestion O(n log n) at worst, however many chunks there are. A forecaster's memory grows with the number of different spans, plus 16 bytes for each backup. Building takes about 64 for each backup, and a backup at which many chunks begin has a list of 256 bytes or more. A builder also makes a table of 2n² bytes to count in, once it has seen n²/256 chunks. With over 6,000 backups, it waits until its lists of spans take nearly that much, and then keeps both.

A plan is worked out from the prices of runs, by dynamic programming (planner.stet). For each backup and each count, a table has the most that deleting that many of the backups from there on can free. Going backups have no rows and aren't counted, but a run's price includes those that it touches. The table lasts only for the call, so building does nothing for it.

## Speed
These were measured on one core of a shared virtual Xeon, where times vary by a fifth from run to run.

bench/nightly.stet is a service's nightly pass. It builds one account of 3,650 backups and 100 million chunks, and 200 of 365 backups and 350,000 chunks, and asks them 3.7 million questions. The package's calls take about 1.15 s in all, and the peak memory is under 50 MB.

| Account | `add` | `build` | Forecaster | `freed_by` | `bytes_in` | `freed_by_all`, 50 runs | `suggest` |
|-|-:|-:|-:|-:|-:|-:|-:|
| Large | 5 ns | 45 ms | 31 MB | 80 ns | 200 ns | 1.6 µs | 17 µs |
| Ordinary | 4 ns | 0.35 ms | 0.36 MB | 17 ns | 45 ns | 0.9 µs | 3 µs |

To repeat it: `stet build bench/nightly.stet -o tmp/nightly && tmp/nightly`. Making up the input takes another 4 s.

In bench/main.stet the spans are spread over the whole grid, which is harder. Its chunks have up to 1 MiB, and the building time includes making them up.

| Backups | Chunks | Building | Peak memory | Forecaster | `freed_by` | `suggest` |
|-:|-:|-:|-:|-:|-:|-:|
| 365 | 10 million | 0.15 s | 5 MB | 0.7 MB | 0.02 µs | 9 µs |
| 3,650 | 100 million | 2 s | 73 MB | 69 MB | 0.1 µs | 0.14 ms |
| 3,650 | 2 billion | 35 s | 79 MB | 74 MB | 0.1 µs | 0.15 ms |
| 1 million | 20 million | 5 s | 1.5 GB | 1.2 GB | 0.7 µs | 0.12 s |

To repeat a row: `stet build bench/main.stet -o tmp/bench && tmp/bench 365 10000000`.

### Plans
Large plans beyond 3,650 backups have no promised time or memory. A plan doesn't stop at a deadline, such as that of `tasks.within`, so a server that needs a bound should limit its processor time, as in `tasks.isolated(limits: tasks.Limits { cpu: :total(2s) }, () => backups.plan(wanted, protected))`.

bench/plan.stet spreads its spans in the same way, and protects the newest backup. "Wanted" is a share of the most that can be freed, so 100% is the slowest. Memory is the process's peak, less the forecaster. These times varied by up to a factor of two from run to run.

| Backups | Chunks | Wanted | Gap limit | Backups deleted | Time | Memory |
|-:|-:|-:|-:|-:|-:|-:|
| 365 | 10 million | 100% | none | 364 | 10 ms | 1 MB |
| 3,650 | 100 million | 1% | none | 38 | 10 ms | 6 MB |
| 3,650 | 100 million | 20% | none | 731 | 0.8 s | 27 MB |
| 3,650 | 100 million | 100% | 31 | 3,535 | 0.15 s | 55 MB |
| 3,650 | 1 or 100 million | 100% | none | 3,649 | 4 to 8 s | 55 MB |
| 7,300 | 1 million | 100% | 31 | 7,033 | 0.6 s | 220 MB |
| 7,300 | 1 million | 100% | none | 7,299 | 105 s | 220 MB |
| 36,500 | 1 million | 1% | 31 | 8 | 0.2 s | 18 MB |
| 36,500 | 1 million | 100% | 31 | 31,497 | 24 s | 5.3 GB |

To repeat a row: `stet build bench/plan.stet -o tmp/plan && tmp/plan 3650 100000000 100 31`.

Say that a plan deletes k of n backups, leaving any going ones out of both numbers, and protection or the limit keeps runs to r. However many chunks there are:
- It takes O(n k min(k, r)) steps. So twice the history makes the largest plan take four times as long if runs are short. If they aren't, it takes eight times the steps, and each is slower once the table outgrows the processor's cache.
- Its table takes up to 32nk bytes, and never much more than 4n². So twice the history needs up to four times the memory. Nothing limits that: deleting 931 of a million backups took 9 GB and seven minutes.
- It first checks that the amount is within reach, which takes no table. That's about n prices for most plans, and O(nk) at worst, so a plan of few backups is about as quick with any gap limit as with none.
- `:out_of_reach` needs the most that can be freed. That takes n prices, or up to about 1.5nr with a gap limit. It was a few milliseconds for 3,650 backups and a limit of 31, and about 50 s for 100,000 and a limit of 3,650.

## What's proved
These hold for any chunks and any questions, as long as memory doesn't run out. `stet prove --list-claims` lists the claims.

Prices and totals:
- A forecaster answers for exactly the chunks and the number of backups that `Forecaster.new` was given, or that its builder accepted.
- `freed_by` and `freed_by_all` give the exact total of the chunks whose every backup is deleted, and count each of those once, however the runs touch, overlap or repeat.
- `bytes_in` gives the exact total of the chunks that begin in one run and end in the other, and `total_bytes` that of all the chunks.
- A price plus the bytes that any one surviving backup holds is never more than `total_bytes`, and deleting every backup frees all of `total_bytes` (proved.stet).
- If each stored chunk is given once, with a span that has all of its backups, then no price, suggestion or plan promises more than is really freed, even if chunks left and came back (proved.stet).

Suggestions:
- A suggested run never includes a protected backup.
- It's made of backups that exist, and really frees the wanted amount or more.
- If the wanted amount is above 0 and any unprotected run frees that much, the shortest such run is suggested. A tie goes to the oldest.
- The answer is `:not_needed` exactly when the wanted amount is 0 or less.

Plans:
- A plan never deletes a protected backup, or more backups in a row than the gap limit.
- It deletes every going backup. If those free enough alone, it deletes no others, so asking for 0 bytes gets just those.
- Its runs are made of backups that exist, oldest first, with a survivor between each and the next.
- It frees exactly the bytes that it says, which are the wanted amount or more. `freed_by_all` gives the same figure for its runs.
- Besides the going backups, it deletes the fewest that bring the total up to the wanted amount, while keeping to protection and the gap limit. A tie goes to the oldest set.
- The answer is `:out_of_reach` only when no allowed set that includes the going backups frees enough. Its figure is exactly the most that such a set frees. If that's above 0 or a backup is going, asking for it gets a plan.
- The answer is `:not_needed` exactly when the wanted amount is 0 or less and no backup is going.
- With no gap limit and no going backups, there's a plan whenever there's a suggested run, and it deletes no more backups.

Failures and panics:
- `Forecaster.new`, `add`, `freed_by`, `freed_by_all`, `bytes_in`, `suggest` and `plan` fail for exactly the invalid input listed above, and a refused chunk leaves its builder as it was.
- The `Invalid` that a call fails with is true of its input, and holds the backup, run, size or gap limit that's at fault.
- `freed_by`, `freed_by_all`, `bytes_in`, `suggest` and `plan` always end, and never panic. `Forecaster.new`, `add` and `build` always end too.
- `freed_by` and `bytes_in` never allocate memory.
- No index, sum or conversion in the package can panic, apart from those under "What's checked at run time".

The claims are stated as plain sums over the chunks, in terms.stet. They're proved of the code that really runs, from adding a chunk to giving an answer. Most lemmas are in the two proofs/ folders. The proofs rely on the claims of Stet's standard library. A program that imports the package proves some of them again in its own `stet prove`, which takes about 10 s the first time.

The proofs can't tell whether the chunks that you give are true of your backups.

## What's checked at run time
`stet add` reports three guards and one `panic`, all in building. The guards are on counts of chunks and entries, which would take about 2^63 chunks to overflow. The panic is for a forecaster of over 2^56 entries. It also reports one loop that may not end. That's in the planner, and `stet prove` shows that it does.

Nothing limits `backup_count`, so one that's too large for the machine runs out of memory in `new` or `build`. It's a `Size`, so a negative one panics at your call. Neither is an `Invalid`, so check a count that comes from outside.

## What's only tested
- `memory_bytes()`, against sizes that were worked out by hand and against the runtime's own estimate. It gives the tables' size in an optimized build. They're up to a fifth larger in a test.
- That protecting the backup on each side of an earlier gap stops it from growing, over many plans (test/nightly_use.tests).
- That the example of going backups lists them whatever is wanted (test/readme_going.sh).
- The wording of each `Invalid`'s message, and how a plan prints. test/importer.sh checks that a program that adds the package can print its types.
- The choices that affect only speed and memory: when a table is made, how often a list is merged, when a heavy cell is cut, that no cell is stored twice, how tall a band is, how far the search steps, which quick searches a plan makes, and how wide its table is. The times and memory above are measured or reasoned, and not proved.

The tests also check what's proved, in case a claim says the wrong thing. They compare each layer of grid/ with plain sums, and the whole package with a model that looks at every chunk and tries every run and every set (test/model.tests). test/ten_years.stet checks all 6.7 million runs of 3,650 backups, and test/many_chunks.stet checks crowded and sparse histories of up to 4 million chunks. test/long_plans.stet checks the largest plans for 365 and 3,650 backups, with and without going ones, and holds them to the time limits in NOTES.md. test/small_plans.stet compares the time of small plans with and without a gap limit.
