# Reviews

## 2027-01-08, at 06b3ce0
No bug found.

### What was tried
All of it went through separate programs that added the package with `stet add`. Generated cases used an optimized build, and models that were written for this review.
- The ticket's seven cases, and README.md's examples.
- 165,000 plans for up to 10 backups against trying every set, and 3,300 plans and 3,200 suggestions for up to 80 against other methods. They had many ties, amounts at and just above what a set frees, totals of 2^63 - 1, shuffled and repeated lists, extreme gap limits, and each refusal with its message.
- 5,000 prices and rectangles against plain sums, for 1 to a million backups, at the sizes where the grid's layout changes. Chunks near 2^32 bytes, refused chunks among good ones, and builders that were copied halfway were included.
- The largest plans on sparse and dense histories, with and without going backups. The slowest took 7 ms for 365 backups, 0.09 s for 3,650 in runs of up to 31, and 7.6 s for 3,650 otherwise, all well within the limits.
- Each thing that README.md calls proved, against its claims. None says more than they do.

### For the owner to decide
These follow from README.md or NOTES.md, but could hurt a user.
1. **Should expiring backups at the oldest end count toward the gap limit?** (NOTES.md, question 2.) With 365 backups, 0 to 11 going and a limit of 7, the call is refused, even when nothing is wanted. Raising the limit to 12, as README.md advises, loosens it everywhere: with 1,000 bytes in 100 to 111, the plan for 1,000 then deleted those twelve in a row too.
2. **Should one backup that's both going and protected stop the whole plan?** (NOTES.md, question 1.) With the ticket's eight backups and 3 going, the call is refused. An expiring weekly backup would do that unless the caller first takes it off the protected list.
3. **Should the gap limit know of earlier deletions?** It counts backups, and not nights. With seven backups, 10 bytes in 1 to 2, 10 in 3 to 4 and a limit of 2, the plan for 10 deletes 1 to 2. After renumbering, the next does the same, so four nights in a row are gone.
4. **Should an answer be allowed to delete every backup?** With three backups, none protected, and 100 bytes in 0 to 2, both the suggestion and the plan for 1 byte delete all three. Only the caller's protected list prevents that.
5. **Do plans for far more than 3,650 backups matter?** Nothing bounds their time or memory. These use case 7's chunks, with the newest backup protected. They aren't counted as bugs, since no nightly history is likely to be this long.
   - For 8,760 backups (a year, if hourly), twelve going and no limit, a fifth of the bytes took 39 s, and half took 112 s.
   - For 36,500, twelve going and a limit of 31, half of the bytes took 12 s and 5 GB.
   - For a million, a plan for 1 byte took 180 s with a limit of 3,650, and 0.2 s with no limit. Both delete just backup 0.
6. **Is it enough to warn that a chunk mustn't be given twice?** Giving a chunk of 100 bytes twice makes a plan promise 200, so the account would end up short.

A negative number of backups panics, and 2^50 runs out of memory, as README.md says. The owner has already settled that the number has no limit.
