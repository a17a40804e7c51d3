// Finds the fewest backups that free enough, in any number of runs.
//
// A chunk's span is unbroken, so the prices of runs with a survivor between them add up. Seen from
// any start, a set is then a run that begins there and may be empty, a survivor, and a set that
// starts after the survivor. So the best sets are worked out from the newest start to the oldest.

part of forecaster

// Returns the most backups that a run may have, for each start up to one past the newest backup.
fn longest_runs(is_protected: [Bool], gap_limit: Int?) -> List<Size> {
  var longest = List.filled(is_protected.size + 1, Size(0))
  for start in reverse 0..is_protected.size {
    if is_protected[start] { continue }

    length = longest[start + 1] + 1
    longest[start] = if gap_limit is some(limit) { min(length, limit) } else { length }
  }

  longest
}

fn Forecaster.best_plan(self, wanted: Int, longest: [Size]) -> Plan {
  best = @best_by_count(longest, @backup_count)
  if best[0].find_where(freed => freed >= wanted) is some(count) {
    return :delete(@oldest_deletion(wanted, count, longest, best))
  }

  :out_of_reach(best[0].max() else 0)
}

// Returns a table with a row for each start, and a column for each count up to max_count. Of the
// allowed sets from that start on, none with that many backups frees more than the table says, and
// one with that many or fewer frees just that.
fn Forecaster.best_by_count(self, longest: [Size], max_count: Size) -> List<List<Int>> {
  // A run that ends at the newest backup is followed by a survivor that doesn't exist.
  var best = List.filled(@backup_count + 2, List.filled(1, 0))
  for start in reverse 0..@backup_count {
    var row = List.filled(min(max_count, @backup_count - start) + 1, 0)
    for length in 0..min(longest[start], max_count) + 1 {
      raise_row(edit row, length, @price_from(start, length), best[start + length + 1])
    }

    best[start] = row
  }

  best
}

// Tries a run of this length and price before each of the later sets. A plan spends its time here.
simd fn raise_row(edit row: [Int], length: Size, price: Int, later: [Int]) {
  for count in length..min(row.size, length + later.size) {
    row[count] = max(row[count], price + later[count - length])
  }
}

// Returns the oldest set of `count` backups that frees enough, given that no smaller one does.
fn Forecaster.oldest_deletion(
  self,
  wanted: Int,
  count: Size,
  longest: [Size],
  best: [List<Int>],
) -> Deletion {
  var deleted = List<Run>(), freed = 0, left = count, start: Size = 0
  while freed < wanted {
    length = @oldest_length(wanted - freed, left, start, longest, best)
    if length > 0 { deleted.push(Run { first: start, last: start + length - 1 }) }

    freed += @price_from(start, length)
    left -= length
    start += length + 1
  }

  Deletion { runs: deleted, freed }
}

// Returns the length of the longest run from `start` that begins a set of `count` backups that
// frees enough. A shorter run would spare a backup and lose a newer one instead.
fn Forecaster.oldest_length(
  self,
  wanted: Int,
  count: Size,
  start: Size,
  longest: [Size],
  best: [List<Int>],
) -> Size {
  for length in reverse 1..min(longest[start], count) + 1 {
    later = best[start + length + 1].get(count - length) else continue
    if later >= wanted - @price_from(start, length) { return length }
  }

  0
}

// The price of a run that may be empty.
fn Forecaster.price_from(self, start: Size, length: Size) -> Int {
  if length == 0 { 0 } else { @price(start, start + length - 1) }
}
