// How a failure, a plan and its deletion print.

part of forecaster

Invalid is Shown {
  fn text(self) -> Text {
    match self {
      :no_such_backup(backup) => "there's no backup {backup}"
      :reversed(run) => "the first backup, {run.first}, is after the last, {run.last}"
      :negative_size(size) => "a chunk can't have {size} bytes"
      :too_many_bytes => "the chunks add up to more than {Int.max_value()} bytes"
      :gap_limit_below_one(limit) => "the gap limit, {limit}, is below 1"
      :going_but_protected(backup) => "backup {backup} is both going and protected"
      :going_over_gap_limit(run) =>
        "backups {run.first} to {run.last} are going, which is more in a row than the gap limit"
    }
  }
}

// These return a LogLine, since a log would quote a Text and cut a long one short.
Deletion is Shown {
  fn text(self) -> LogLine { "delete {listed(@runs)}, freeing {@freed} bytes" }
}

Plan is Shown {
  fn text(self) -> LogLine {
    match self {
      :delete(deletion) => "{deletion}"
      :not_needed => "nothing has to go"
      :out_of_reach(most) => "out of reach: at most {most} bytes can be freed"
    }
  }
}

// A package can't add to a LogLine in place, so this joins pairs to avoid a copy for every run.
fn listed(deleted: [Run]) -> LogLine {
  var parts: List<LogLine> = deleted.map(run => "{run.first} to {run.last}")
  while parts.size > 1 {
    decreases parts.size

    parts = List.filled_by((parts.size + 1) / 2, at => {
      if parts.get(2 * at + 1) is some(next) { "{parts[2 * at]}, {next}" } else { parts[2 * at] }
    })
  }

  parts.pop() else "nothing"
}
