# Notes

## Open questions
None.

## Rules that must always hold
1. A chunk counts as freed only when every backup that holds it is gone, and then it counts once.
2. Every total is exact to the byte.
3. A suggested run never includes a protected backup.
4. A suggested run frees at least what I asked for.
5. If any run would do, I'm offered one, and no shorter run would do.
6. Among equally short runs that free enough, I'm offered the oldest.
7. A plan never deletes a protected backup, or more backups in a row than my gap limit.
8. A plan frees exactly the bytes that it says, and at least what I asked for.
9. If any allowed set with all of my going backups would do, I get a plan, and no smaller such set, or equally small and older one, would do.
10. A plan includes the backups that I said are going, and counts each freed byte once.
11. A plan never costs me more of my other backups than it has to.
12. If I give my chunks as documented, I'm never promised a byte that a surviving backup still holds, even for a chunk that left and came back.

A chunk that left and came back is given once, from its first backup to its last. Rules 1 to 11 count it as held by every backup in between.

## Other rules
- A missed night has no number, and nor has a backup that was deleted. So a run's length and a gap limit count the backups that exist now, and not nights.
- A chunk of 0 bytes is accepted, and so is a history with no chunks or no backups.
- Chunks have no identity, so two with the same size and span both count. A warning against giving one twice is enough.
- With nothing protected, an answer may delete every backup.
- A protected or going backup that doesn't exist is refused even when nothing is wanted, since the caller's numbering is probably wrong.
- A gap limit below 1 is refused even when nothing is wanted, with a reason of its own that names the limit.
- A gap limit applies at the oldest and newest ends too, and counts going backups like any others. So too many in a row are refused, and even one can put an amount out of reach.
- A backup that's both going and protected is refused, whatever is wanted.
- Of two equally small sets, the older has the older backup at the first place where their lists differ. Freeing more, or having fewer runs, doesn't break a tie.
- A plan says that nothing has to go exactly when the wanted amount is 0 or less and no backup is going.
- If the going backups free enough alone, the plan is just those, even if they free 0 bytes.
- A plan that's out of reach gives the most that any allowed set with the going backups frees. If that's above 0, asking for exactly that much gets a plan.
- A plan prints whole and unquoted, even in a log, and says "bytes" even for 1. A `Deletion` that a caller makes with no runs prints as "delete nothing, freeing … bytes".
- A plan's time doesn't grow with the number of chunks. Whatever is wanted or going, it's under 0.1 s for 365 backups. For 3,650 it's under 2 s if protection or the limit keeps runs to 31 or fewer, and otherwise under a minute.
- Large plans beyond 3,650 backups have no promised time or memory, and no plan stops at a deadline.
- A plan that deletes few other backups is about as quick with any gap limit as with none, with or without going backups. To allow that, an answer of out of reach may take up to twice as long as just finding the most would.
- In building, busy accounts' time and memory matter more than those of long histories with few chunks.
- If a call's input has several faults, its failure names one of them.
