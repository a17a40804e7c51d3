# forecaster
Nightly backups share their unchanged chunks, so deleting one often frees almost nothing. This Stet package says exactly how many bytes a deletion would free, and plans the fewest backups to delete to free a wanted amount. It deletes nothing itself.

## Planning a deletion
Add this folder to your project with `stet add DIR backup/forecaster`. Number the backups that exist now from 0, oldest first, and give each chunk's size with the first and last backups that hold it.

Save this program as main.stet, and run it with `stet run main.stet`.

```stet
import backup/forecaster { Chunk, Forecaster }

fn main() {
  backups = Forecaster.new(8, [
    Chunk { size: 9000, first: 0, last: 7 },  // All eight backups hold this one.
    Chunk { size: 300, first: 1, last: 1 },
    Chunk { size: 500, first: 1, last: 2 },
    Chunk { size: 1000, first: 4, last: 6 },
    Chunk { size: 400, first: 6, last: 6 },
  ])

  wanted = 700
  protected = [0, 3, 7]  // These must stay.
  going = [4, 5]         // These have expired, so they must go.
  gap_limit = 3          // No more than this many in a row may go.

  var plan = backups.plan(wanted, protected, gap_limit, going)
  if plan is :out_of_reach(most) {
    Console.print("only {most} bytes can be freed")

    // The going backups still have to be deleted, and asking for 0 bytes gets just those.
    plan = backups.plan(0, protected, gap_limit, going)
  }

  match plan {
    :delete(deletion) => {
      for run in deletion.runs { Console.print("{run.first} to {run.last}") }
      Console.print("frees {deletion.freed}")
    }
    :not_needed => Console.print("nothing has to go")
    :out_of_reach(_) => panic("0 bytes are never out of reach")
  }
}
```

It prints the backups to delete, and the bytes that deleting them frees:

```text
4 to 6
frees 1400
```

You can leave out `gap_limit` and `going`. Both lists may be in any order, and have repeats.

### Before you delete anything
- **Protect at least the newest backup.** With nothing protected, an answer may delete every one.
- **Renumber and build another forecaster whenever a backup is made or deleted.** A forecaster never changes, and a missed night or a deleted backup has no number.
- **Protect the backup on each side of an earlier gap, to stop it from growing.** The gap limit counts the backups that exist now, and not nights. So with a limit of 2, one plan can delete two nights, and the next can delete the two after them.
- **Give each stored chunk once.** A chunk that's given twice counts twice, and promises space that isn't freed.
- **Give a chunk that left and came back its whole span.** If it's in 0 to 1 and 4 to 5, give it as 0 to 5. A price is then never too high. It may be too low, so an answer may delete more than it needs to, or be out of reach. On this page, "exact", "shortest" and "fewest" are for the spans that you gave.
- **Delete the going backups even when the amount is out of reach,** as the example does. Don't take their price off `wanted`, since a plan's runs and bytes include them.

### The three answers
A set of backups is *allowed* if it has every going backup, no protected one, and no more in a row than the gap limit. The limit counts going backups too, and applies at the oldest and newest ends.

- `:not_needed` means that `wanted` is 0 or less and no backup is going.
- `:delete` has the smallest allowed set that frees enough, and the exact bytes that it frees. A tie goes to the oldest set. If the going backups free enough alone, it has just those, even if they free 0 bytes. Its runs are oldest first, with a surviving backup between each and the next. A plan for more bytes needn't include the plan for fewer.
- `:out_of_reach` means that no allowed set frees enough, and has the most that one does free. If that's above 0 or a backup is going, asking for that much gets a deletion.

You can print or log a plan. It reads as `nothing has to go`, `delete 4 to 6, freeing 1400 bytes` or `out of reach: at most 2200 bytes can be freed`.

### What's refused
A plan fails with an `Invalid` that names what's at fault in these cases:
- A protected or going backup doesn't exist.
- The gap limit is below 1.
- A backup is both going and protected. Take it off one list, and ask again.
- More going backups are in a row than the gap limit.

Even one going backup can put an amount out of reach under a gap limit. If expired backups get in the way, delete them first, build another forecaster, and plan with your usual limit. Raising the limit would loosen it everywhere.

The other calls refuse a backup that doesn't exist, a `first` that's after its `last`, a negative size, and chunks that total more than 2^63 - 1 bytes. The number of backups isn't checked for you: a negative one panics at your call, and a huge one runs out of memory.

## The other calls
A `Run { first, last }` is the backups from `first` to `last`, including both.

| Call | What it does |
|-|-|
| `freed_by(run)` | It returns the run's price, which is the bytes that deleting it would free. |
| `freed_by_all(runs)` | It prices several runs. Adding up their prices would be wrong if they touch or overlap. |
| `suggest(wanted, protected)` | It finds the shortest single run that frees enough and has no protected backup. Use it if the deletion has to be one run, or you need an answer in microseconds. |
| `bytes_in(firsts, lasts)` | It totals the chunks that begin in one run and end in another. Backup b holds those that begin in 0 to b and end in b to the newest. |
| `Builder.new(backup_count)`, `add(chunk)`, `build()` | These build a forecaster a chunk at a time, in any order, so the chunks needn't fit in memory. |
| `backup_count`, `total_bytes`, `memory_bytes()` | These give the number of backups, the size of all the chunks, and the size of the forecaster's tables. |

```stet
import backup/forecaster { Chunk, Forecaster, Run }

fn main() {
  backups = Forecaster.new(4, [
    Chunk { size: 9000, first: 0, last: 3 },
    Chunk { size: 500, first: 0, last: 1 },
    Chunk { size: 700, first: 1, last: 2 },
  ])

  Console.print("1 alone frees {backups.freed_by(Run { first: 1, last: 1 })}")
  Console.print("0 to 2 frees {backups.freed_by(Run { first: 0, last: 2 })}")

  match backups.suggest(400, protected: [0, 3]) {
    :delete(run) => Console.print("delete {run.first} to {run.last}")
    :not_needed => Console.print("nothing has to go")
    :out_of_reach => Console.print("no run frees that much")
  }
}
```

```text
1 alone frees 0
0 to 2 frees 1200
delete 1 to 2
```

For a longer example, run `stet run demo/main.stet` in this folder.

## Speed
Building from 100 million chunks in 3,650 backups takes about 2 s and 75 MB. A price then takes about 0.1 µs. A small plan takes milliseconds and the largest takes under a minute, however many chunks there are. bench/README.md has the measurements.

Large plans beyond 3,650 backups have no promised time or memory. No plan stops at a deadline, such as that of `tasks.within`, so a server that needs a bound should call it in `tasks.isolated`, with a limit on processor time.

## What's proved
These hold for any chunks and any questions, as long as memory doesn't run out. The proofs are of the code that really runs, and rely on the claims of Stet's standard library. They can't tell whether the chunks that you give are true of your backups.

- A forecaster answers for exactly the chunks and backups that it was given, and a refused chunk leaves its builder as it was.
- Every price and total is exact. A chunk counts as freed only when all of its backups are deleted, and then it counts once.
- If you give your chunks as this page says, no price, suggestion or plan promises a byte that a surviving backup still holds.
- Each of a plan's three answers means just what this page says. So a plan never deletes a protected backup, breaks the gap limit or leaves a going backup out of its runs.
- A suggestion is the shortest unprotected run that frees enough, and a tie goes to the oldest. It's `:not_needed` exactly when 0 bytes or less are wanted, and otherwise `:out_of_reach` only if no run would do.
- With no gap limit and no going backups, there's a plan whenever there's a suggested run, and it deletes no more backups.
- Calls fail for exactly the input under "What's refused", and the `Invalid` is true of that input.
- `Forecaster.new`, `add` and `build` always end. Pricing, `bytes_in`, `suggest` and `plan` always end and never panic, and `freed_by` and `bytes_in` never allocate.

All that can panic in the package is three guards and one `panic` in building. Those are checked at run time, and it would take about 2^56 chunks or more to reach one. `stet add` also reports a loop in the planner that may not end, which `stet prove` shows does end.

## What's only tested
- The sizes from `memory_bytes()` are tested against ones worked out by hand. They're for an optimized build.
- That protecting both sides of a gap stops it from growing is tested over many plans.
- The examples on this page, the wording of each failure and how a plan prints are tested.
- Time and memory are measured, and plans are tested against the time limits in NOTES.md.

The tests also compare what's proved with a slow model that tries every run and every set, in case a claim says the wrong thing.

## Working on the package
Check a change with `stet prove --thorough` and `stet test --thorough --scripts`. NOTES.md has the rules that it must keep.

- forecaster.stet has the public types and calls, with their claims. terms.stet defines the words in those claims, and proved.stet has the claims that span several calls.
- refusals.stet checks a plan's arguments. planner.stet and starts.stet find a plan, and search.stet finds a suggestion.
- grid/ keeps each chunk as the point (first, last), in a weighted wavelet tree that totals any rectangle.
- The two proofs/ folders have lemmas. Put a definition there only if no claim or `proved require` outside them uses it, or importers will have to prove the claims again.
- test/ has the tests of the public calls. A private module's tests are beside it.
