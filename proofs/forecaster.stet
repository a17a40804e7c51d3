// Why sums over the grid's points are the sums over chunks that the package's claims promise.

part of forecaster

spec fn are_valid(chunks: [Chunk], backup_count: Int) -> Bool {
  every chunk in chunks { is_valid(chunk, backup_count) }
}

proof fn part_is_no_larger(chunks: [Chunk], done: Int, backup_count: Int) {
  require 0 <= done < chunks.size

  claim if are_valid(chunks, backup_count) {
    total_size(chunks[..done]) + chunks[done].size <= total_size(chunks)
  }
}

proof fn run_is_corner(points: [Point], chunks: [Chunk], backup_count: Int, run: Run) {
  require are_points_of(points, chunks), are_valid(chunks, backup_count)

  claim freed_bytes(chunks, [run]) == corner_weight(points, run.first, run.last)

  if chunks.last() is some(chunk) {
    run_is_corner(points[..points.size - 1], chunks[..chunks.size - 1], backup_count, run)
  }
}

proof fn nothing_is_freed(chunks: [Chunk], backup_count: Int) {
  require are_valid(chunks, backup_count)

  claim freed_bytes(chunks, []) == 0
}

// A kept backup lies just before the next run, so no chunk is freed partly by it.
proof fn one_side_frees(chunk: Chunk, joined: [Run], done: Int) {
  spec (earlier, run, both) = (joined[..done], joined[done], joined[..done + 1])

  require chunk.first <= chunk.last, 0 <= done < joined.size, runs.are_apart(joined)

  claim Int(is_freed(chunk, both)) == Int(is_freed(chunk, earlier)) + Int(is_freed(chunk, [run]))
}

proof fn apart_runs_add_up(chunks: [Chunk], backup_count: Int, joined: [Run], done: Int) {
  require are_valid(chunks, backup_count), 0 <= done < joined.size, runs.are_apart(joined)

  claim freed_bytes(chunks, joined[..done + 1])
    == freed_bytes(chunks, joined[..done]) + freed_bytes(chunks, [joined[done]])
  claim freed_bytes(chunks, joined[..done + 1]) <= total_size(chunks)

  if chunks.last() is some(chunk) {
    apart_runs_add_up(chunks[..chunks.size - 1], backup_count, joined, done)
    one_side_frees(chunk, joined, done)
  }
}

proof fn larger_sets_free_no_less(chunks: [Chunk], backup_count: Int, fewer: [Run], more: [Run]) {
  require are_valid(chunks, backup_count)
  require every backup in 0..backup_count {
    if runs.covers(fewer, backup) { runs.covers(more, backup) }
  }

  claim freed_bytes(chunks, fewer) <= freed_bytes(chunks, more)

  if chunks.last() is some(chunk) {
    larger_sets_free_no_less(chunks[..chunks.size - 1], backup_count, fewer, more)
  }
}

proof fn longer_runs_free_no_less(chunks: [Chunk], backup_count: Size) {
  require are_valid(chunks, backup_count)

  claim every later in 0..backup_count {
    every last in 0..=later {
      every first in 0..=last {
        every earlier in 0..=first {
          freed_bytes(chunks, [Run { first, last }])
            <= freed_bytes(chunks, [Run { first: earlier, last: later }])
        }
      }
    }
  } by {
    larger_sets_free_no_less(
      chunks,
      backup_count,
      [Run { first, last }],
      [Run { first: earlier, last: later }],
    )
  }
}
