# Notes

## Open questions
None.

## Rules that must always hold
1. A chunk counts as freed only when every backup that holds it is gone, and then it counts once.
2. Every total is exact to the byte, including the bytes that a plan says it frees.
3. A suggestion or a plan never deletes a protected backup, and frees at least what I asked for.
4. If any run would do, I'm offered one, and no shorter run, or equally short and older one, would do.
5. A plan includes the backups that I said are going, and never deletes more backups in a row than my gap limit.
6. If any allowed set with all of my going backups would do, I get a plan. No such set that costs me fewer of my other backups, or as few and is older, would do.
7. If I give my chunks as documented, I'm never promised a byte that a surviving backup still holds, even for a chunk that left and came back.

Rules 1 to 6 count a chunk that left and came back as held by every backup from its first to its last.

## Other rules
- A chunk of 0 bytes is accepted, and so is a history with no chunks or no backups.
- Invalid input is refused whatever is wanted, even nothing. If it has several faults, the failure names one of them.
- Of two equally small sets, the older has the older backup at the first place where their lists differ. Freeing more, or having fewer runs, doesn't break a tie.
- A plan prints whole and unquoted, even in a log, and says "bytes" even for 1. A `Deletion` that a caller makes with no runs prints as "delete nothing, freeing … bytes".
- A plan's time doesn't grow with the number of chunks. Whatever is wanted or going, it's under 0.1 s for 365 backups. For 3,650 it's under 2 s if protection or the limit keeps runs to 31 or fewer, and otherwise under a minute.
- A plan that deletes few other backups is about as quick with any gap limit as with none, with or without going backups. To allow that, an answer of out of reach may take up to twice as long as just finding the most would.
- In building, busy accounts' time and memory matter more than those of long histories with few chunks.
