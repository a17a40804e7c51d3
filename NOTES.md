# Notes

## Open questions
- **How are backups named?** SPEC.md speaks of both nights and backups. Here they're the backups that exist now, numbered from 0, oldest first, with no gaps. So a missed night has no number, a run's length is its count of backups, and after a real deletion the caller renumbers and builds a new forecaster.
- **What's suggested when nothing is wanted?** For zero bytes or fewer, the answer is that no deletion is needed. Suggesting the oldest single backup would fit SPEC.md too, but would lose a backup for nothing.
- **Can a proposed deletion be several runs?** Taken as yes, since adding up the prices of runs that touch or overlap gives the wrong answer.
- **Does the wavelet have to be binary?** Taken as no. SPEC.md asks for bit rows with sampled sums. The levels here have those, but each divides 16 ways, and the root above them is wider still and has only samples. That makes a price over ten times faster.
- **Should there be a largest number of backups?** Taken as no, since SPEC.md gives none. So a count that's wrong by far, such as a timestamp, runs out of memory, which ends the caller's program or its isolated task. The alternative is a limit, above which `new` fails with `Invalid`.
- **Do long histories with few chunks matter?** Taken as less than busy ones, so a builder makes its table early. Building 150,000 scattered chunks takes 80 MB and 50 ms with 6,000 backups, but 10 MB and 12 ms with 6,001, which get no table. Waiting longer would help those, and cost busy accounts some time and memory.

## Rules that must always hold
1. A chunk counts as freed only when every backup that holds it is gone, and then it counts once.
2. Every total is exact to the byte.
3. A suggested run never includes a protected backup.
4. A suggested run frees at least what I asked for.
5. If any run would do, I'm offered one, and no shorter run would do.
6. Among equally short runs that free enough, I'm offered the oldest.

## Other rules
- A chunk of 0 bytes is accepted, and so is a history with no chunks or no backups.
- Chunks have no identity, so two with the same size and span both count.
- Protecting a backup that doesn't exist is refused even when nothing is wanted, since the caller's numbering is probably wrong.
- If a call's input has several faults, its failure names one of them.
