// The harm that a wrong price would do, ruled out in terms of the public calls alone. These don't
// mention freed_bytes, so they would catch a mistake in how it states the rule.

import ./forecaster { Forecaster, Run }

// No space is promised that a surviving backup still needs.
pub proof fn a_kept_backup_keeps_its_bytes(backups: Forecaster, deleted: [Run], kept: Size) {
  spec newest = backups.backup_count - 1

  require kept <= newest
  require every run in deleted {
    0 <= run.first <= run.last <= newest and (kept < run.first or kept > run.last)
  }

  claim backups.freed_by_all(deleted)
      + backups.bytes_in(Run { first: 0, last: kept }, Run { first: kept, last: newest })
    <= backups.total_bytes

  prove every chunk in backups.chunks {
    if chunk.first <= kept <= chunk.last { not forecaster.is_freed(chunk, deleted) }
  }
}

// No byte is lost: deleting every backup frees them all.
pub proof fn deleting_everything_frees_everything(backups: Forecaster) {
  require backups.backup_count > 0

  claim backups.freed_by(Run { first: 0, last: backups.backup_count - 1 }) == backups.total_bytes
}
