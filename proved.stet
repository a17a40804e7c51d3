// The harm that a wrong price or plan would do, ruled out in terms of the public calls. The public
// claims don't mention freed_bytes, so they would catch a mistake in how it states the rule.
//
// allow(not-assumed): No program can import this module, so none needs to assume its claims. They
// are still proved here.

import ./forecaster { Chunk, Forecaster, Run }
import ./runs

// No space is promised that a surviving backup still needs.
pub proof fn a_kept_backup_keeps_its_bytes(backups: Forecaster, deleted: [Run], kept: Size) {
  spec newest = backups.backup_count - 1

  require kept <= newest
  require every run in deleted {
    0 <= run.first <= run.last <= newest and (kept < run.first or kept > run.last)
  }

  claim backups.freed_by_all(deleted)
      + backups.bytes_in(Run { first: 0, last: kept }, Run { first: kept, last: newest })
    <= backups.total_bytes

  prove every chunk in backups.chunks {
    if chunk.first <= kept <= chunk.last { not forecaster.is_freed(chunk, deleted) }
  }
}

// No byte is lost: deleting every backup frees them all.
pub proof fn deleting_everything_frees_everything(backups: Forecaster) {
  require backups.backup_count > 0

  claim backups.freed_by(Run { first: 0, last: backups.backup_count - 1 }) == backups.total_bytes
}

// A plan promises just what its runs are priced at.
pub proof fn a_plan_matches_its_price(
  backups: Forecaster,
  wanted: Int,
  protected: [Int],
  gap_limit: Int?,
  going: [Int],
) {
  claim if backups.plan(wanted, protected, gap_limit, going) returns :delete(deletion) {
    backups.freed_by_all(deletion.runs) == deletion.freed
  }
}

// Someone who settles for the most that can be freed isn't turned away again.
pub proof fn asking_for_the_most_gets_a_plan(
  backups: Forecaster,
  wanted: Int,
  protected: [Int],
  gap_limit: Int?,
  going: [Int],
) {
  claim if backups.plan(wanted, protected, gap_limit, going) returns :out_of_reach(most)
      and (most > 0 or not going.is_empty()) {
    backups.plan(most, protected, gap_limit, going) is :delete(deletion) and deletion.freed == most
  }
}

// With no gap limit, asking for a plan never costs more backups than following the suggestion.
pub proof fn a_plan_loses_no_more_than_a_suggestion(
  backups: Forecaster,
  wanted: Int,
  protected: [Int],
) {
  claim if backups.suggest(wanted, protected) returns :delete(run) {
    backups.plan(wanted, protected) is :delete(deletion)
      and forecaster.deleted_count(deletion.runs, backups.backup_count)
        <= forecaster.deleted_count([run], backups.backup_count)
  }
}

// The restore points before `end` that a set gives up, and that would otherwise have been kept.
spec fn others_lost(set: [Run], going: [Int], end: Int) -> Int {
  range_list(0, end).count(backup => runs.covers(set, backup) and not going.has(backup))
}

proof fn going_backups_are_a_fixed_cost(going: [Int], end: Size) {
  claim every set: List<Run> {
    if forecaster.includes_all(set, going) {
      forecaster.deleted_count(set, end)
        == others_lost(set, going, end) + range_list(0, end).count(backup => going.has(backup))
    }
  }
}

// No other way of freeing that much would have spared more of the backups that weren't going.
pub proof fn a_plan_loses_the_fewest_other_backups(
  backups: Forecaster,
  wanted: Int,
  protected: [Int],
  gap_limit: Int?,
  going: [Int],
  rival: List<Run>,
) {
  spec count = backups.backup_count

  require forecaster.is_allowed(rival, count, protected, gap_limit)
  require forecaster.includes_all(rival, going)
  require every run in rival { 0 <= run.first <= run.last < count }

  claim if backups.plan(wanted, protected, gap_limit, going) returns :delete(deletion)
      and backups.freed_by_all(rival) >= wanted {
    others_lost(deletion.runs, going, count) <= others_lost(rival, going, count)
  } by {
    going_backups_are_a_fixed_cost(going, count)
  }
}

proof fn just_the_going_backups_are_allowed(
  set: [Run],
  backup_count: Size,
  protected: [Int],
  gap_limit: Int?,
  going: [Int],
) {
  require forecaster.can_plan(backup_count, protected, gap_limit, going)
  require every backup: Int { runs.covers(set, backup) == going.has(backup) }

  claim forecaster.is_allowed(set, backup_count, protected, gap_limit)
  claim forecaster.includes_all(set, going) and others_lost(set, going, backup_count) == 0
}

// No restore point is given up for nothing. `going_runs` is the going backups, as runs.
pub proof fn going_backups_that_free_enough_cost_no_others(
  backups: Forecaster,
  wanted: Int,
  protected: [Int],
  gap_limit: Int?,
  going: [Int],
  going_runs: List<Run>,
) {
  spec count = backups.backup_count

  require every run in going_runs { 0 <= run.first <= run.last < count }
  require every backup: Int { runs.covers(going_runs, backup) == going.has(backup) }
  require not going.is_empty()

  claim if backups.plan(wanted, protected, gap_limit, going) returns plan
      and backups.freed_by_all(going_runs) >= wanted {
    plan is :delete(deletion) and others_lost(deletion.runs, going, count) == 0
  } by {
    just_the_going_backups_are_allowed(going_runs, count, protected, gap_limit, going)
    a_plan_loses_the_fewest_other_backups(backups, wanted, protected, gap_limit, going, going_runs)
  }
}

// Whatever else is out of reach, asking for 0 bytes gets the going backups deleted, and no others.
pub proof fn asking_for_nothing_gets_the_going_backups(
  backups: Forecaster,
  protected: [Int],
  gap_limit: Int?,
  going: [Int],
) {
  require 0 < going.size <= Size.max_items()

  claim if backups.plan(0, protected, gap_limit, going) returns plan {
    plan is :delete(deletion)
      and forecaster.includes_all(deletion.runs, going)
      and others_lost(deletion.runs, going, backups.backup_count) == 0
  } by {
    alone = going.map(backup => Run { first: backup, last: backup })
    just_the_going_backups_are_allowed(alone, backups.backup_count, protected, gap_limit, going)
    prove forecaster.freed_bytes(backups.chunks, alone) >= 0
    going_backups_are_a_fixed_cost(going, backups.backup_count)
  }
}

// A chunk as the store has it. Its backups needn't be in a row, since it may leave and come back.
pub data StoredChunk { size: Int, holders: List<Int> }

// Whether each stored chunk was given once, with a span that has all of its backups.
spec fn are_given_as(stored: [StoredChunk], chunks: [Chunk]) -> Bool {
  stored.size == chunks.size and every at, chunk in chunks {
    chunk.size == stored[at].size
      and every backup in stored[at].holders { chunk.first <= backup <= chunk.last }
  }
}

// The bytes that no surviving backup holds.
spec fn really_freed(stored: [StoredChunk], deleted: [Run]) -> Int {
  stored.sum(chunk => if is_unheld(chunk, deleted) { chunk.size } else { 0 })
}

spec fn is_unheld(chunk: StoredChunk, deleted: [Run]) -> Bool {
  every backup in chunk.holders { runs.covers(deleted, backup) }
}

// No byte is promised that a surviving backup still holds, even if chunks left and came back.
pub proof fn what_is_promised_is_really_freed(
  backups: Forecaster,
  stored: [StoredChunk],
  wanted: Int,
  protected: [Int],
  gap_limit: Int?,
  going: [Int],
  priced: Run,
  all_priced: List<Run>,
) {
  require are_given_as(stored, backups.chunks)

  claim if backups.freed_by(priced) returns price { price <= really_freed(stored, [priced]) }
  claim if backups.freed_by_all(all_priced) returns price {
    price <= really_freed(stored, all_priced)
  }

  claim if backups.suggest(wanted, protected) returns :delete(run) {
    wanted <= really_freed(stored, [run])
  }

  claim if backups.plan(wanted, protected, gap_limit, going) returns :delete(deletion) {
    wanted <= deletion.freed <= really_freed(stored, deletion.runs)
  }

  prove every deleted: List<Run> {
    forecaster.freed_bytes(backups.chunks, deleted) <= really_freed(stored, deleted)
  }
}
