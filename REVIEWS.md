# Reviews
The owner has since settled all ten questions below. NOTES.md and README.md have the rules.

## 2027-01-08, at 06b3ce0
No bug found.

### What was tried
All of it went through separate programs that added the package with `stet add`. Generated cases used an optimized build, and models that were written for this review.
- The ticket's seven cases, and README.md's examples.
- 165,000 plans for up to 10 backups against trying every set, and 3,300 plans and 3,200 suggestions for up to 80 against other methods. They had many ties, amounts at and just above what a set frees, totals of 2^63 - 1, shuffled and repeated lists, extreme gap limits, and each refusal with its message.
- 5,000 prices and rectangles against plain sums, for 1 to a million backups, at the sizes where the grid's layout changes. Chunks near 2^32 bytes, refused chunks among good ones, and builders that were copied halfway were included.
- The largest plans on sparse and dense histories, with and without going backups. The slowest took 7 ms for 365 backups, 0.09 s for 3,650 in runs of up to 31, and 7.6 s for 3,650 otherwise, all well within the limits.
- Each thing that README.md calls proved, against its claims. None says more than they do.

### For the owner to decide
These follow from README.md or NOTES.md, but could hurt a user.
1. **Should expiring backups at the oldest end count toward the gap limit?** (NOTES.md, question 2.) With 365 backups, 0 to 11 going and a limit of 7, the call is refused, even when nothing is wanted. Raising the limit to 12, as README.md advises, loosens it everywhere: with 1,000 bytes in 100 to 111, the plan for 1,000 then deleted those twelve in a row too.
2. **Should one backup that's both going and protected stop the whole plan?** (NOTES.md, question 1.) With the ticket's eight backups and 3 going, the call is refused. An expiring weekly backup would do that unless the caller first takes it off the protected list.
3. **Should the gap limit know of earlier deletions?** It counts backups, and not nights. With seven backups, 10 bytes in 1 to 2, 10 in 3 to 4 and a limit of 2, the plan for 10 deletes 1 to 2. After renumbering, the next does the same, so four nights in a row are gone.
4. **Should an answer be allowed to delete every backup?** With three backups, none protected, and 100 bytes in 0 to 2, both the suggestion and the plan for 1 byte delete all three. Only the caller's protected list prevents that.
5. **Do plans for far more than 3,650 backups matter?** Nothing bounds their time or memory. These use case 7's chunks, with the newest backup protected. They aren't counted as bugs, since no nightly history is likely to be this long.
   - For 8,760 backups (a year, if hourly), twelve going and no limit, a fifth of the bytes took 39 s, and half took 112 s.
   - For 36,500, twelve going and a limit of 31, half of the bytes took 12 s and 5 GB.
   - For a million, a plan for 1 byte took 180 s with a limit of 3,650, and 0.2 s with no limit. Both delete just backup 0.
6. **Is it enough to warn that a chunk mustn't be given twice?** Giving a chunk of 100 bytes twice makes a plan promise 200, so the account would end up short.

A negative number of backups panics, and 2^50 runs out of memory, as README.md says. The owner has already settled that the number has no limit.

## 2027-01-08, at 1f69f19
No bug found. This second review looked where the one above didn't.

### What was tried
The first six went through separate programs that added the package, with models that were written for this review.
- 110,000 calls of `freed_by_all` against plain sums, with 0 to 130 runs that were shuffled, sorted, reversed or repeated. They covered both sides of 64 runs and of backup 2^25, where its sort changes. A million runs took at most 0.2 s.
- Building with every span in use, in four sorted orders, for 3,650, 6,000 and 6,001 backups, and for 3,650 with every span's total near or over 2^32. Each took under a second, and every run's price matched a formula. So did the prices for 280 million chunks in seven backups.
- 1,890 suggestions for 365, 3,650 and a million backups against a sliding window, with equal, rising, falling and spiky sizes. The slowest took 1 ms for 3,650, and 0.34 s for a million.
- 1,650 plans for 365 and 3,650 backups, each asked again with one thing changed: a looser limit, more backups going or protected, its own bytes as the amount, or the history mirrored and scaled. The answers were consistent.
- Twenty accounts over 1,000 nights, with missed nights, expiry and renumbering. Their 8,673 plans were carried out on a store that counts references, and each freed just what it said.
- One forecaster shared by several cores, and one used again after a plan was stopped midway. Smaller runs as JavaScript, in a development build and under valgrind. Building 10,000 accounts in turn took no more memory than 100, and `memory_bytes()` was within a tenth of the peak of a process that held hundreds of forecasters.
- The demo, the nightly pass and the four rows for bench/main.stet. Memory was as README.md says, and times were within a factor of two.

### For the owner to decide
These follow from the spec, the ticket or README.md, but could hurt a user. The six questions above are still open.

7. **Should README.md warn about a chunk that leaves and comes back?** SPEC.md assumes unbroken spans, but a file that's deleted and then restored can break one. Take six backups with 5 protected, and one stored chunk of 100 bytes in 0 to 1 and 4 to 5. Given as two chunks, the suggestion and the plan for 100 both delete 0 to 1, which really frees nothing. Given as 0 to 5, it never promises too much, but deleting 0 to 1 and 4 to 5 is priced at 0. README.md says to give each chunk once, but not which span to give.
8. **Should README.md say that going backups still have to be deleted when a plan is out of reach?** With its eight backups and 4 and 5 going, wanting 2,201 gives `:out_of_reach(2200)` and no runs. Its example of the list handles only `:delete`, so a caller who copies that and treats the plan as the one list to carry out would skip an erasure that night.
9. **Should one going backup be able to put an amount out of reach?** Take five backups with 4 protected, 1,000 bytes in 2 to 3 and a gap limit of 2. The plan for 1,000 deletes 2 to 3. With 1 going, it's out of reach and the most is 0. README.md names this, and question 1 has the same root.
10. **Should README.md warn servers that a plan ignores deadlines?** With 3,650 backups and no gap limit, a plan for 90% of the bytes inside `tasks.within(100ms, …)` ran to its end, for 11.6 s. A limit of 100 ms of processor time in `tasks.isolated` did stop it.

Two small things gave no wrong answer. A caller can interpolate a `Suggestion`, but doing so with a `Plan` or a `Deletion` doesn't compile. `stet publish` passes, but prints six `malformed-claim` messages about claims that use proofs/, and says that importers will have to prove the claims that they rely on.
