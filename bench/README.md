# Time and memory
These were measured on one core of a shared virtual Xeon, where times vary by a fifth from run to run. Run the commands from the package's top folder.

## Prices and suggestions
bench/nightly.stet is a service's nightly pass. It builds one account of 3,650 backups and 100 million chunks, and 200 of 365 backups and 350,000 chunks, and asks them 3.7 million questions. The package's calls take about 1.15 s in all, and the peak memory is under 50 MB.

| Account | `add` | `build` | Forecaster | `freed_by` | `bytes_in` | `freed_by_all`, 50 runs | `suggest` |
|-|-:|-:|-:|-:|-:|-:|-:|
| Large | 5 ns | 45 ms | 31 MB | 80 ns | 200 ns | 1.6 µs | 17 µs |
| Ordinary | 4 ns | 0.35 ms | 0.36 MB | 17 ns | 45 ns | 0.9 µs | 3 µs |

To repeat it: `stet build bench/nightly.stet -o tmp/nightly && tmp/nightly`. Making up the input takes another 4 s.

In bench/main.stet the spans are spread over the whole grid, which is harder. Its chunks have up to 1 MiB, and the building time includes making them up.

| Backups | Chunks | Building | Peak memory | Forecaster | `freed_by` | `suggest` |
|-:|-:|-:|-:|-:|-:|-:|
| 365 | 10 million | 0.15 s | 5 MB | 0.7 MB | 0.02 µs | 9 µs |
| 3,650 | 100 million | 2 s | 73 MB | 69 MB | 0.1 µs | 0.14 ms |
| 3,650 | 2 billion | 35 s | 79 MB | 74 MB | 0.1 µs | 0.15 ms |
| 1 million | 20 million | 5 s | 1.5 GB | 1.2 GB | 0.7 µs | 0.12 s |

To repeat a row: `stet build bench/main.stet -o tmp/bench && tmp/bench 365 10000000`.

With n backups, a price takes O(log n) time and a suggestion O(n log n) at worst, however many chunks there are. A forecaster's memory grows with the number of different spans, plus 16 bytes for each backup. Building takes about 64 for each backup, and a backup at which many chunks begin has a list of 256 bytes or more. A builder also makes a table of 2n² bytes to count in, once it has seen n²/256 chunks. With over 6,000 backups, it waits until its lists of spans take nearly that much, and then keeps both.

## Plans
bench/plan.stet spreads its spans in the same way, and protects the newest backup. "Wanted" is a share of the most that can be freed, so 100% is the slowest. Memory is the process's peak, less the forecaster. These times varied by up to a factor of two from run to run.

| Backups | Chunks | Wanted | Gap limit | Backups deleted | Time | Memory |
|-:|-:|-:|-:|-:|-:|-:|
| 365 | 10 million | 100% | none | 364 | 10 ms | 1 MB |
| 3,650 | 100 million | 1% | none | 38 | 10 ms | 6 MB |
| 3,650 | 100 million | 20% | none | 731 | 0.8 s | 27 MB |
| 3,650 | 100 million | 100% | 31 | 3,535 | 0.15 s | 55 MB |
| 3,650 | 1 or 100 million | 100% | none | 3,649 | 4 to 8 s | 55 MB |
| 7,300 | 1 million | 100% | 31 | 7,033 | 0.6 s | 220 MB |
| 7,300 | 1 million | 100% | none | 7,299 | 105 s | 220 MB |
| 36,500 | 1 million | 1% | 31 | 8 | 0.2 s | 18 MB |
| 36,500 | 1 million | 100% | 31 | 31,497 | 24 s | 5.3 GB |

To repeat a row: `stet build bench/plan.stet -o tmp/plan && tmp/plan 3650 100000000 100 31`.

Say that a plan deletes k of n backups, leaving any going ones out of both numbers, and protection or the limit keeps runs to r. However many chunks there are:
- It takes O(n k min(k, r)) steps. So twice the history makes the largest plan take four times as long if runs are short. If they aren't, it takes eight times the steps, and each is slower once the table outgrows the processor's cache.
- Its table takes up to 32nk bytes, and never much more than 4n². So twice the history needs up to four times the memory. Nothing limits that: deleting 931 of a million backups took 9 GB and seven minutes.
- It first checks that the amount is within reach, which takes no table. That's about n prices for most plans, and O(nk) at worst, so a plan of few backups is about as quick with any gap limit as with none.
- `:out_of_reach` needs the most that can be freed. That takes n prices, or up to about 1.5nr with a gap limit. It was a few milliseconds for 3,650 backups and a limit of 31, and about 50 s for 100,000 and a limit of 3,650.
