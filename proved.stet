// The harm that a wrong price or plan would do, ruled out in terms of the public calls. These don't
// mention freed_bytes, so they would catch a mistake in how it states the rule.

import ./forecaster { Forecaster, Run }

// No space is promised that a surviving backup still needs.
pub proof fn a_kept_backup_keeps_its_bytes(backups: Forecaster, deleted: [Run], kept: Size) {
  spec newest = backups.backup_count - 1

  require kept <= newest
  require every run in deleted {
    0 <= run.first <= run.last <= newest and (kept < run.first or kept > run.last)
  }

  claim backups.freed_by_all(deleted)
      + backups.bytes_in(Run { first: 0, last: kept }, Run { first: kept, last: newest })
    <= backups.total_bytes

  prove every chunk in backups.chunks {
    if chunk.first <= kept <= chunk.last { not forecaster.is_freed(chunk, deleted) }
  }
}

// No byte is lost: deleting every backup frees them all.
pub proof fn deleting_everything_frees_everything(backups: Forecaster) {
  require backups.backup_count > 0

  claim backups.freed_by(Run { first: 0, last: backups.backup_count - 1 }) == backups.total_bytes
}

// A plan promises just what its runs are priced at.
pub proof fn a_plan_matches_its_price(
  backups: Forecaster,
  wanted: Int,
  protected: [Int],
  gap_limit: Int?,
) {
  claim if backups.plan(wanted, protected, gap_limit) returns :delete(deletion) {
    backups.freed_by_all(deletion.runs) == deletion.freed
  }
}

// Someone who settles for the most that can be freed isn't turned away again.
pub proof fn asking_for_the_most_gets_a_plan(
  backups: Forecaster,
  wanted: Int,
  protected: [Int],
  gap_limit: Int?,
) {
  claim if backups.plan(wanted, protected, gap_limit) returns :out_of_reach(most) and most > 0 {
    backups.plan(most, protected, gap_limit) is :delete(deletion) and deletion.freed == most
  }
}

// With no gap limit, asking for a plan never costs more backups than following the suggestion.
pub proof fn a_plan_loses_no_more_than_a_suggestion(
  backups: Forecaster,
  wanted: Int,
  protected: [Int],
) {
  claim if backups.suggest(wanted, protected) returns :delete(run) {
    backups.plan(wanted, protected) is :delete(deletion)
      and forecaster.deleted_count(deletion.runs, backups.backup_count)
        <= forecaster.deleted_count([run], backups.backup_count)
  }
}
