// Where a plan's runs may start, and how long they may be.
//
// There's nothing to decide about a backup that's going, so the planner numbers and counts only the
// others. A run is a start and a length in those numbers. It stands for everything between its two
// survivors, going or not, so even one of length 0 may delete something. For example:
//
//   backup   0   1       2       3   4   5
//   other    0   going   going   1   2   going
//
// From start 1, a length of 0 is backups 1 to 2, and a length of 1 is backups 1 to 3. The last
// start is 3, whose only run is backup 5.

must only panic explicitly

import ./runs { Run }

// A backup's own number, which counts the going ones too.
type Backup = Size

pub type Starts {
  pub readonly backup_count: Size,
  pub readonly other_count: Size,

  // There's a start at each other backup, and one after the last.
  pub readonly size: Size,

  // The greatest length that protection and the gap limit allow, for each start.
  pub readonly longest: List<Size>,

  // Where each start's runs begin, which is just after the previous survivor. The end of the
  // history stops a run as a survivor would, so it has an item too.
  firsts: List<Backup>,
} where size == other_count + 1 and longest.size == size and firsts.size == size + 1
  claim @firsts.size <= 1 << 48 and @firsts[0] == 0 and @firsts[@size] == @backup_count + 1
  claim every later in 0..@firsts.size {
    every start in 0..later { @firsts[start] < @firsts[later] }
  }

  // No run goes past the end, or further than a later one may.
  claim every start in 0..@size { start + @longest[start] < @size }
  claim every later in 0..@size {
    every start in 0..=later { start + @longest[start] <= later + @longest[later] }
  }

// The first backup of the runs from this start.
pub spec fn Starts.first_backup(self, start: Int) -> Int { @firsts.get(start) else 0 }

// The backup that has this number among the others. One past the last, it's backup_count.
pub spec fn Starts.backup_of(self, other: Int) -> Int { @first_backup(other + 1) - 1 }

// Whether a backup isn't going, so that a run may begin just after it.
pub spec fn Starts.is_other(self, backup: Int) -> Bool {
  any first in @firsts { first == backup + 1 }
}

pub spec fn Starts.is_too_long(self, start: Int, length: Int, gap_limit: Int?) -> Bool {
  gap_limit is some(limit) and @backup_of(start + length) - @first_backup(start) > limit
}

// Whether this is a start's longest run, which the end, a protected backup or the gap limit stops.
pub spec fn Starts.is_longest(
  self,
  start: Int,
  length: Int,
  is_protected: [Bool],
  gap_limit: Int?,
) -> Bool {
  not @is_too_long(start, length, gap_limit)
    and (length == 0 or is_protected.get(@backup_of(start)) == false)
    and (start + length == @other_count
      or is_protected.get(@backup_of(start + length)) == true
      or @is_too_long(start, length + 1, gap_limit))
}

// The shortest first run that the sets from this start have to be tried with, to find the most.
pub spec fn Starts.shortest_needed(self, start: Int) -> Int {
  require 0 <= start < @size

  if @longest.get(start + @longest[start]) == 0 { @longest[start] } else { 0 }
}

pub spec fn are_all_marked(marks: [Bool], first: Int, last: Int) -> Bool {
  every backup in first..=last { marks.get(backup) == true }
}

// Whether the going backups by themselves keep to the gap limit.
pub spec fn going_runs_fit(is_going: [Bool], gap_limit: Int?) -> Bool {
  if gap_limit is some(limit) {
    limit >= 1
      and every first in 0..is_going.size { not are_all_marked(is_going, first, first + limit) }
  }
}

// The lists say whether each backup is protected, and whether it's going.
pub fn Starts.new(is_protected: [Bool], is_going: [Bool], gap_limit: Int?) -> Starts {
  proved require is_protected.size == is_going.size, going_runs_fit(is_going, gap_limit)

  claim result.backup_count == is_going.size
  claim every backup in 0..is_going.size { result.is_other(backup) == not is_going[backup] }
  claim every start, length in result.longest {
    result.is_longest(start, length, is_protected, gap_limit)
  }

  var starts = Starts.with_empty_runs(is_going)
  proof empty_runs_fit(starts, is_going, gap_limit)
  starts.lengthen_runs(is_protected, gap_limit)
  starts
}

fn Starts.with_empty_runs(is_going: [Bool]) -> Starts {
  claim result.backup_count == is_going.size and every length in result.longest { length == 0 }
  claim every backup in 0..is_going.size { result.is_other(backup) == not is_going[backup] }

  var firsts: List<Backup> = [0]
  for backup in 0..is_going.size {
    if not is_going[backup] { firsts.push(backup + 1) }
  }

  size = firsts.size
  firsts.push(is_going.size + 1)
  Starts {
    backup_count: is_going.size,
    other_count: size - 1,
    size,
    longest: List.filled(size, Size(0)),
    firsts,
  }
}

// Makes each start's longest run as long as the rules allow.
fn Starts.lengthen_runs(edit self, is_protected: [Bool], gap_limit: Int?) {
  proved require is_protected.size == @backup_count
  proved require every start, length in @longest {
    length == 0 and not @is_too_long(start, 0, gap_limit)
  }

  claim @backup_count == old @backup_count and @firsts == old @firsts
  claim every start, length in @longest { @is_longest(start, length, is_protected, gap_limit) }

  for start in reverse 0..@other_count {
    if is_protected[@survivor_after(start, 0)] { continue }

    var length: Size = @longest[start + 1] + 1
    while gap_limit is some(limit) and @survivor_after(start, length) - @firsts[start] > limit {
      invariant length > @longest[start + 1] or @is_too_long(start, length + 1, gap_limit)
      decreases length

      length -= 1
    }

    @longest[start] = length
  }
}

// Returns the backups that a run deletes, if there are any.
pub inline fn Starts.run(self, start: Size, length: Size) -> Run? {
  proved require start + length < @size

  (first, end) = (@firsts[start], @survivor_after(start, length))
  if first < end { Run { first, last: end - 1 } } else { none }
}

// Returns the backup that ends a run, or backup_count if the history does.
inline fn Starts.survivor_after(self, start: Size, length: Size) -> Int {
  proved require start + length < @size

  @firsts[start + length + 1] - 1
}

// A run that can reach a backup that has to stay, or the end, gains nothing by stopping short.
pub fn Starts.shortest_to_try(self, start: Size) -> Size {
  proved require start < @size

  claim result == @shortest_needed(start)

  if @longest[start + @longest[start]] == 0 { @longest[start] } else { 0 }
}

// Returns how many lengths there are to try for the average start, besides the longest.
pub fn Starts.average_choices(self) -> Int {
  claim 0 <= result <= @size

  var total: i128 = 0
  for start, length in @longest { total += length - @shortest_to_try(start) }

  Int(total / @size)
}

// The runs of length 0 are just the runs of going backups.
proof fn empty_runs_fit(starts: Starts, is_going: [Bool], gap_limit: Int?) {
  require starts.backup_count == is_going.size, going_runs_fit(is_going, gap_limit)
  require every backup in 0..is_going.size { starts.is_other(backup) == not is_going[backup] }

  claim every start in 0..starts.size { not starts.is_too_long(start, 0, gap_limit) } by {
    first = starts.first_backup(start)
    prove are_all_marked(is_going, first, starts.backup_of(start) - 1)
  }
}
