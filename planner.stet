// Finds the fewest backups that free enough, in any number of runs.
//
// A chunk's span is unbroken, so the prices of runs with a survivor between them add up. Seen from
// any start, a set is then a run that begins there and may be empty, a survivor, and a set that
// starts after the survivor. So the best sets are worked out from the newest start to the oldest.
//
// There's nothing to decide about a backup that's going, so starts, lengths and counts number only
// the other backups. A run stands for everything between its two survivors, going or not, so even
// one of length 0 may free something. A run may come after the last of the others, so the tables
// have two more starts than there are other backups.

part of forecaster

// Returns the first backup of a run from each start. That's the one after the previous survivor.
fn first_backups(is_going: [Bool]) -> List<Size> {
  claim are_firsts(result, is_going.size)
  claim every backup in 0..is_going.size { is_other(result, backup) == not is_going[backup] }

  var firsts: List<Size> = [0]
  for backup in 0..is_going.size {
    if not is_going[backup] { firsts.push(backup + 1) }
  }

  // The end of the history stops a run as a survivor would.
  firsts.push(is_going.size + 1)
  firsts
}

// Returns one past the last backup of a run, which is the survivor after it.
fn run_end(firsts: [Size], start: Size, length: Size) -> Int {
  proved require start + length + 1 < firsts.size

  firsts[start + length + 1] - 1
}

// Returns the greatest length that a run may have, for each start but the last.
fn longest_runs(firsts: [Size], is_protected: [Bool], gap_limit: Int?) -> List<Size> {
  proved require are_firsts(firsts, is_protected.size)
  proved require if gap_limit is some(limit) { going_runs_fit(firsts, limit) }

  claim are_limits(firsts, result, is_protected.size)
  claim every start, length in result { is_longest(firsts, start, length, is_protected, gap_limit) }

  var longest = List.filled(firsts.size - 1, Size(0))
  for start in reverse 0..longest.size - 1 {
    if is_protected[run_end(firsts, start, 0)] { continue }

    var length: Size = longest[start + 1] + 1
    while gap_limit is some(limit) and run_end(firsts, start, length) - firsts[start] > limit {
      invariant length > longest[start + 1] or is_too_long(firsts, start, length + 1, gap_limit)
      decreases length

      length -= 1
    }

    longest[start] = length
  }

  longest
}

// The table is widened by this factor until it has a set that frees enough, so that a small plan
// needs only a small table.
const table_growth = 4

fn Forecaster.best_plan(self, wanted: Int, firsts: [Size], longest: [Size]) -> Plan {
  proved require are_limits(firsts, longest, @backup_count), wanted >= 0

  claim result is not :not_needed
  claim if result is :delete(deletion) {
    is_laid_out(deletion.runs, firsts, longest, longest.size)
      and deletion.freed == freed_bytes(@chunks, deletion.runs)
      and deletion.freed >= wanted
      and beats_rivals(deletion.runs, @chunks, firsts, longest, wanted)
  }

  claim if result is :out_of_reach(most) {
    most < wanted and is_reached(@chunks, firsts, longest, most) and every set: List<Run> {
      if is_within(set, firsts, longest) { freed_bytes(@chunks, set) <= most }
    }
  }

  proof some_count_frees_most(@chunks, @backup_count, firsts, longest)
  proof tables_bound_every_set(@chunks, @backup_count, firsts, longest)
  most = @enough_or_most(wanted, firsts, longest)
  if most < wanted { return :out_of_reach(most) }

  other_count = longest.size - 1
  var max_count: Size = min(1, other_count)
  loop {
    invariant min(1, other_count) <= max_count <= other_count
    decreases other_count - max_count

    best = @best_by_count(firsts, longest, max_count)
    if best[0].find_where(freed => freed >= wanted) is some(count) {
      return :delete(@oldest_deletion(wanted, count, firsts, longest, best))
    }

    max_count = min(max_count * table_growth, other_count)
  }
}

// A search for the most bytes. A quick one leaves out the runs that are longer than its number,
// unless they're as long as they can be, so it may find less than the full one.
type Search = quick(Size) | full

// Each quick search tries runs that are longer than the last one's by this factor.
const search_growth = 4

// A quick search is made only if the full one takes this many times its prices. Since they grow by
// search_growth, together they add at most about half to an answer of out of reach.
const min_speedup = 3

// Returns the most that any allowed set frees, or else a smaller amount that's within reach and is
// at least `wanted`.
//
// Under a gap limit, finding the most takes a price for every run that the limit allows. So quick
// searches come first, which leave out the long ones. The first usually finds enough, and the one
// whose max_length covers the plan's runs always does, for no more prices than the plan's table.
fn Forecaster.enough_or_most(self, wanted: Int, firsts: [Size], longest: [Size]) -> Int {
  proved require are_limits(firsts, longest, @backup_count)

  claim result <= most_from(@chunks, firsts, longest, 0)
  claim result >= wanted or result == most_from(@chunks, firsts, longest, 0)

  choices = average_choices(longest)
  var max_length: Size = 0
  while min_speedup * (max_length + 1) <= choices {
    decreases choices - max_length

    freed = @most_found(firsts, longest, :quick(max_length))
    if freed >= wanted { return freed }

    max_length = max(max_length, 1) * search_growth
  }

  @most_found(firsts, longest, :full)
}

// Returns how many lengths a full search tries for the average start, besides the longest.
fn average_choices(longest: [Size]) -> Int {
  proved require longest.size > 0, every start, length in longest { start + length < longest.size }

  claim 0 <= result <= longest.size

  var total: i128 = 0
  for start, length in longest { total += length - shortest_to_try(longest, start) }

  Int(total / longest.size)
}

// A run that can reach a backup that has to stay, or the end, gains nothing by stopping short.
fn shortest_to_try(longest: [Size], start: Size) -> Size {
  proved require start < longest.size, start + longest[start] < longest.size

  claim result == shortest_needed(longest, start)

  if longest[start + longest[start]] == 0 { longest[start] } else { 0 }
}

// Returns the most that any of the sets that the search tries frees, however many backups it has.
fn Forecaster.most_found(self, firsts: [Size], longest: [Size], extent: Search) -> Int {
  spec is_full = extent is :full

  proved require are_limits(firsts, longest, @backup_count)

  claim result <= most_from(@chunks, firsts, longest, 0)
  claim if is_full { result == most_from(@chunks, firsts, longest, 0) }

  max_length = match extent {
    :quick(length) => length
    :full => longest.size
  }

  var most = List.filled(firsts.size, 0)
  for start in reverse 0..longest.size {
    invariant every done in start..most.size {
      0 <= most[done] <= most_from(@chunks, firsts, longest, done)
        and most[done] <= bytes_between(@chunks, firsts[done], @backup_count)
        and if is_full { most[done] == most_from(@chunks, firsts, longest, done) }
    }

    shortest = shortest_to_try(longest, start)
    var freed = 0
    for length in shortest..min(longest[start], max_length + 1) {
      invariant 0 <= freed <= most_among(@chunks, firsts, longest, start, shortest, longest[start])
      invariant if is_full {
        freed == most_among(@chunks, firsts, longest, start, shortest, length)
      }

      invariant freed <= bytes_between(@chunks, firsts[start], @backup_count)

      proof sides_fit(@chunks, @backup_count, firsts[start], firsts[start + length + 1] - 1)
      proof most_is_largest(@chunks, firsts, longest, start, shortest, longest[start], length)
      freed = max(freed, @price_from(firsts, start, length) + most[start + length + 1])
    }

    next = start + longest[start] + 1
    proof sides_fit(@chunks, @backup_count, firsts[start], firsts[next] - 1)
    most[start] = max(freed, @price_from(firsts, start, longest[start]) + most[next])
  }

  most[0]
}

// Returns a table with a row for each start, and a column for each count up to max_count. Of the
// allowed sets from that start on, none with that many backups frees more than the table says, and
// one with that many or fewer frees just that.
fn Forecaster.best_by_count(
  self,
  firsts: [Size],
  longest: [Size],
  max_count: Size,
) -> List<List<Int>> {
  proved require are_limits(firsts, longest, @backup_count), max_count < longest.size

  claim is_best_table(result, @chunks, firsts, longest) and result[0].size == max_count + 1

  var best = List.filled(firsts.size, List.filled(1, 0))
  for start in reverse 0..longest.size {
    invariant every done in start..best.size {
      is_best_row(best[done], @chunks, firsts, longest, done, max_count)
    }

    var row = List.filled(min(max_count, longest.size - 1 - start) + 1, 0)
    for length in 0..min(longest[start], max_count) + 1 {
      invariant every count, freed in row {
        freed == best_among(@chunks, firsts, longest, start, count, min(length, count + 1))
      }

      invariant every freed in row {
        freed <= bytes_between(@chunks, firsts[start], @backup_count)
      }

      proof sides_fit(@chunks, @backup_count, firsts[start], firsts[start + length + 1] - 1)
      raise_row(edit row, length, @price_from(firsts, start, length), best[start + length + 1])
    }

    best[start] = row
  }

  best
}

// Tries a run of this length and price before each of the later sets. A plan spends its time here.
simd fn raise_row(edit row: [Int], length: Size, price: Int, later: [Int]) {
  proved require price >= 0, every freed in later { price + freed <= Int.max_value() }

  claim every count, freed in row {
    freed
      == if length <= count < length + later.size {
        max((old row)[count], price + later[count - length])
      } else {
        (old row)[count]
      }
  }

  for count in length..min(row.size, length + later.size) {
    row[count] = max(row[count], price + later[count - length])
  }
}

// Returns the oldest set of `count` backups that frees enough, given that no smaller one does.
fn Forecaster.oldest_deletion(
  self,
  wanted: Int,
  count: Size,
  firsts: [Size],
  longest: [Size],
  best: [List<Int>],
) -> Deletion {
  proved require are_limits(firsts, longest, @backup_count),
    is_best_table(best, @chunks, firsts, longest)
  proved require count < best[0].size, 0 <= wanted <= best_from(@chunks, firsts, longest, 0, count)
  proved require every set: List<Run> {
    if is_rival(set, @chunks, firsts, longest, wanted) { count_from(set, firsts, 0) >= count }
  }

  claim is_laid_out(result.runs, firsts, longest, longest.size)
  claim result.freed == freed_bytes(@chunks, result.runs) and result.freed >= wanted
  claim beats_rivals(result.runs, @chunks, firsts, longest, wanted)

  var deleted = List<Run>(), freed = 0, left = count, start: Size = 0
  proof nothing_is_freed(@chunks, @backup_count)
  proof lead_begins(@chunks, firsts, longest, wanted, count)
  while start < longest.size {
    invariant freed >= 0 and freed == freed_bytes(@chunks, deleted) and left <= count
    invariant is_laid_out(deleted, firsts, longest, start) and deleted.size <= start
    invariant best_from(@chunks, firsts, longest, start, left) >= wanted - freed
    decreases longest.size - start

    // No set that would do is older, so far.
    invariant leads(deleted, @chunks, firsts, longest, wanted, count, start, left)

    length = @oldest_length(wanted - freed, left, start, firsts, longest, best)
    proof run_is_added(@chunks, @backup_count, firsts, longest, deleted, start, length)
    proof lead_is_kept(deleted, @chunks, firsts, longest, wanted, count, start, left, length)
    (first, end) = (firsts[start], run_end(firsts, start, length))
    if first < end { deleted.push(Run { first, last: end - 1 }) }

    freed += @price_from(firsts, start, length)
    left -= length
    start += length + 1
  }

  proof leader_wins(deleted, @chunks, firsts, longest, wanted, count, left)
  Deletion { runs: deleted, freed }
}

// Returns the length of the longest run from `start` that begins a set of `count` backups that
// frees enough. A shorter run would spare a backup and lose a newer one instead.
fn Forecaster.oldest_length(
  self,
  wanted: Int,
  count: Size,
  start: Size,
  firsts: [Size],
  longest: [Size],
  best: [List<Int>],
) -> Size {
  spec max_length = min(longest[start], count)

  proved require are_limits(firsts, longest, @backup_count),
    is_best_table(best, @chunks, firsts, longest)
  proved require start < longest.size,
    count < best[0].size,
    wanted <= best_from(@chunks, firsts, longest, start, count)

  claim result <= max_length and best_with(@chunks, firsts, longest, start, count, result) >= wanted
  claim every longer in result + 1..=max_length {
    falls_short(@chunks, firsts, longest, start, count, longer, wanted)
  }

  proof best_is_largest(@chunks, firsts, longest, start, count, max_length + 1)
  for length in reverse 1..min(longest[start], count) + 1 {
    invariant every longer in length..=max_length {
      falls_short(@chunks, firsts, longest, start, count, longer, wanted)
    }

    later = best[start + length + 1].get(count - length) else continue
    proof sides_fit(@chunks, @backup_count, firsts[start], firsts[start + length + 1] - 1)
    if @price_from(firsts, start, length) + later >= wanted { return length }
  }

  0
}

// The price of a run that may be empty.
fn Forecaster.price_from(self, firsts: [Size], start: Size, length: Size) -> Int {
  proved require are_firsts(firsts, @backup_count), start + length + 1 < firsts.size

  claim result == run_bytes(@chunks, firsts, start, length)

  (first, end) = (firsts[start], run_end(firsts, start, length))
  if first < end { @price(first, end - 1) } else { 0 }
}
