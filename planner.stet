// Finds the fewest backups that free enough, in any number of runs.
//
// A chunk's span is unbroken, so the prices of runs with a survivor between them add up. Seen from
// any start, a set is then a run that begins there and may be empty, a survivor, and a set that
// starts after the survivor. So the best sets are worked out from the newest start to the oldest.
//
// Every start, length and count here leaves out the going backups, as starts.stet explains. Only a
// Run has the backups' own numbers. A table has a row for each start, and one more for the end.
// The claims are stated in the terms of planner_terms.stet.

part of forecaster

// The table is widened by this factor until it has a set that frees enough, so that a small plan
// needs only a small table.
const table_growth = 4

fn Forecaster.best_plan(self, wanted: Int, starts: Starts) -> Plan {
  proved require starts.backup_count == @backup_count, wanted >= 0

  claim result is not :not_needed
  claim if result is :delete(deletion) {
    is_laid_out(deletion.runs, starts, starts.size)
      and deletion.freed == freed_bytes(@chunks, deletion.runs)
      and deletion.freed >= wanted
      and beats_rivals(deletion.runs, @chunks, starts, wanted)
  }

  claim if result is :out_of_reach(most) {
    most < wanted and is_reached(@chunks, starts, most) and every set: List<Run> {
      if is_within(set, starts) { freed_bytes(@chunks, set) <= most }
    }
  }

  proof some_count_frees_most(@chunks, starts)
  proof tables_bound_every_set(@chunks, starts)
  most = @enough_or_most(wanted, starts)
  if most < wanted { return :out_of_reach(most) }

  var max_count: Size = min(1, starts.other_count)
  loop {
    invariant min(1, starts.other_count) <= max_count <= starts.other_count
    decreases starts.other_count - max_count

    best = @best_by_count(starts, max_count)
    if best[0].find_where(freed => freed >= wanted) is some(count) {
      return :delete(@oldest_deletion(wanted, count, starts, best))
    }

    max_count = min(max_count * table_growth, starts.other_count)
  }
}

// A search for the most bytes. A quick one leaves out the runs that are longer than its number,
// unless they're as long as they can be, so it may find less than the full one.
type Search = quick(Size) | full

// Each quick search tries runs that are longer than the last one's by this factor.
const search_growth = 4

// A quick search is made only if the full one takes this many times its prices. Since they grow by
// search_growth, together they add at most about half to an answer of out of reach.
const min_speedup = 3

// Returns the most that any allowed set frees, or else a smaller amount that's within reach and is
// at least `wanted`.
//
// Under a gap limit, finding the most takes a price for every run that the limit allows. So quick
// searches come first, which leave out the long ones. The first usually finds enough, and the one
// whose max_length covers the plan's runs always does, for no more prices than the plan's table.
fn Forecaster.enough_or_most(self, wanted: Int, starts: Starts) -> Int {
  proved require starts.backup_count == @backup_count

  claim result <= most_from(@chunks, starts, 0)
  claim result >= wanted or result == most_from(@chunks, starts, 0)

  choices = starts.average_choices()
  var max_length: Size = 0
  while min_speedup * (max_length + 1) <= choices {
    decreases choices - max_length

    freed = @most_found(starts, :quick(max_length))
    if freed >= wanted { return freed }

    max_length = max(max_length, 1) * search_growth
  }

  @most_found(starts, :full)
}

// Returns the most that any of the sets that the search tries frees, however many backups it has.
fn Forecaster.most_found(self, starts: Starts, extent: Search) -> Int {
  spec is_full = extent is :full

  proved require starts.backup_count == @backup_count

  claim result <= most_from(@chunks, starts, 0)
  claim if is_full { result == most_from(@chunks, starts, 0) }

  max_length = match extent {
    :quick(length) => length
    :full => starts.size
  }

  var most = List.filled(starts.size + 1, 0)
  for start in reverse 0..starts.size {
    invariant every done in start..most.size {
      0 <= most[done] <= most_from(@chunks, starts, done)
        and most[done] <= bytes_from(@chunks, starts, done)
        and if is_full { most[done] == most_from(@chunks, starts, done) }
    }

    (shortest, longest) = (starts.shortest_to_try(start), starts.longest[start])
    var freed = 0
    for length in shortest..min(longest, max_length + 1) {
      invariant 0 <= freed <= most_among(@chunks, starts, start, shortest, longest)
      invariant if is_full {
        freed == most_among(@chunks, starts, start, shortest, length)
      }

      invariant freed <= bytes_from(@chunks, starts, start)

      proof sides_fit(@chunks, starts, start, length)
      proof most_is_largest(@chunks, starts, start, shortest, longest, length)
      freed = max(freed, @price_from(starts, start, length) + most[start + length + 1])
    }

    proof sides_fit(@chunks, starts, start, longest)
    most[start] = max(freed, @price_from(starts, start, longest) + most[start + longest + 1])
  }

  most[0]
}

// Returns a table with a row for each start, and a column for each count up to max_count. Of the
// allowed sets from that start on, none with that many backups frees more than the table says, and
// one with that many or fewer frees just that.
fn Forecaster.best_by_count(self, starts: Starts, max_count: Size) -> List<List<Int>> {
  proved require starts.backup_count == @backup_count, max_count <= starts.other_count

  claim is_best_table(result, @chunks, starts) and result[0].size == max_count + 1

  var best = List.filled(starts.size + 1, List.filled(1, 0))
  for start in reverse 0..starts.size {
    invariant every done in start..best.size {
      is_best_row(best[done], @chunks, starts, done, max_count)
    }

    var row = List.filled(min(max_count, starts.other_count - start) + 1, 0)
    for length in 0..min(starts.longest[start], max_count) + 1 {
      invariant every count, freed in row {
        freed == best_among(@chunks, starts, start, count, min(length, count + 1))
      }

      invariant every freed in row { freed <= bytes_from(@chunks, starts, start) }

      proof sides_fit(@chunks, starts, start, length)
      raise_row(edit row, length, @price_from(starts, start, length), best[start + length + 1])
    }

    best[start] = row
  }

  best
}

// Tries a run of this length and price before each of the later sets. A plan spends its time here.
simd fn raise_row(edit row: [Int], length: Size, price: Int, later: [Int]) {
  proved require price >= 0, every freed in later { price + freed <= Int.max_value() }

  claim every count, freed in row {
    freed
      == if length <= count < length + later.size {
        max((old row)[count], price + later[count - length])
      } else {
        (old row)[count]
      }
  }

  for count in length..min(row.size, length + later.size) {
    row[count] = max(row[count], price + later[count - length])
  }
}

// Returns the oldest set of `count` backups that frees enough, given that no smaller one does.
fn Forecaster.oldest_deletion(
  self,
  wanted: Int,
  count: Size,
  starts: Starts,
  best: [List<Int>],
) -> Deletion {
  proved require starts.backup_count == @backup_count, is_best_table(best, @chunks, starts)
  proved require count < best[0].size, 0 <= wanted <= best_from(@chunks, starts, 0, count)
  proved require every set: List<Run> {
    if is_rival(set, @chunks, starts, wanted) { count_from(set, starts, 0) >= count }
  }

  claim is_laid_out(result.runs, starts, starts.size)
  claim result.freed == freed_bytes(@chunks, result.runs) and result.freed >= wanted
  claim beats_rivals(result.runs, @chunks, starts, wanted)

  var deleted = List<Run>(), freed = 0, left = count, start: Size = 0
  proof nothing_is_freed(@chunks, @backup_count)
  proof lead_begins(@chunks, starts, wanted, count)
  while start < starts.size {
    invariant freed >= 0 and freed == freed_bytes(@chunks, deleted) and left <= count
    invariant best_from(@chunks, starts, start, left) >= wanted - freed
    decreases starts.size - start

    // The runs so far keep to the rules.
    invariant is_laid_out(deleted, starts, start) and deleted.size <= start

    // No set that would do is older, so far.
    invariant leads(deleted, @chunks, starts, wanted, count, start, left)

    length = @oldest_length(wanted - freed, left, start, starts, best)
    proof run_is_added(@chunks, starts, deleted, start, length)
    proof lead_is_kept(deleted, @chunks, starts, wanted, count, start, left, length)
    if starts.run(start, length) is some(run) { deleted.push(run) }

    freed += @price_from(starts, start, length)
    left -= length
    start += length + 1
  }

  proof leader_wins(deleted, @chunks, starts, wanted, count, left)
  Deletion { runs: deleted, freed }
}

// Returns the length of the longest run from `start` that begins a set of `count` backups that
// frees enough. A shorter run would spare a backup and lose a newer one instead.
fn Forecaster.oldest_length(
  self,
  wanted: Int,
  count: Size,
  start: Size,
  starts: Starts,
  best: [List<Int>],
) -> Size {
  spec max_length = min(starts.longest[start], count)

  proved require starts.backup_count == @backup_count, is_best_table(best, @chunks, starts)
  proved require start < starts.size,
    count < best[0].size,
    wanted <= best_from(@chunks, starts, start, count)

  claim result <= max_length and best_with(@chunks, starts, start, count, result) >= wanted
  claim every longer in result + 1..=max_length {
    falls_short(@chunks, starts, start, count, longer, wanted)
  }

  proof best_is_largest(@chunks, starts, start, count, max_length + 1)
  for length in reverse 1..min(starts.longest[start], count) + 1 {
    invariant every longer in length..=max_length {
      falls_short(@chunks, starts, start, count, longer, wanted)
    }

    later = best[start + length + 1].get(count - length) else continue
    proof sides_fit(@chunks, starts, start, length)
    if @price_from(starts, start, length) + later >= wanted { return length }
  }

  0
}

// The price of a run that may be empty.
fn Forecaster.price_from(self, starts: Starts, start: Size, length: Size) -> Int {
  proved require starts.backup_count == @backup_count, start + length < starts.size

  claim result == run_bytes(@chunks, starts, start, length)

  if starts.run(start, length) is some(run) { @price(run.first, run.last) } else { 0 }
}
