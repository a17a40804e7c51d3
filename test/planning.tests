import forecaster { Forecaster, Invalid, Run }
import random
import ./helpers { chunk, deletes }
import ./model { run }

// These aren't README.md's eight backups. They also have chunks in 2 to 4, and in 4 alone.
fn tangled_backups() -> Forecaster {
  Forecaster.new(8, [
    chunk(9000, 0, 7),
    chunk(300, 1, 1),
    chunk(500, 1, 2),
    chunk(700, 2, 4),
    chunk(200, 4, 4),
    chunk(1000, 4, 6),
    chunk(400, 6, 6),
  ])
}

const kept: List<Int> = [0, 3, 7]

// --- Which backups a plan deletes ---

test "a plan reaches past a protected backup, where a suggestion can't" {
  backups = tangled_backups()
  expect backups.plan(1700, kept) == deletes([run(1, 1), run(4, 6)], 1900)
  expect backups.freed_by_all([run(1, 1), run(4, 6)]) == 1900
  expect backups.suggest(1700, kept) == :out_of_reach
}

test "a larger plan needn't include a smaller one" {
  expect tangled_backups().plan(700, kept) == deletes([run(1, 2)], 800)
  expect tangled_backups().plan(1500, kept) == deletes([run(4, 6)], 1600)
}

test "a plan's protected backups may be in any order, and repeat" {
  expect tangled_backups().plan(1700, [7, 3, 0, 3]) == deletes([run(1, 1), run(4, 6)], 1900)
}

test "a plan can delete every backup" {
  count = each(1..70)
  backups = Forecaster.new(count, [chunk(5, 0, count - 1)])
  expect backups.plan(1, []) == deletes([run(0, count - 1)], 5)
}

test "the largest amount can be planned for" {
  backups = Forecaster.new(3, [chunk(1 << 62, 0, 0), chunk((1 << 62) - 1, 2, 2)])
  expect backups.plan(Int.max_value(), [1]) == deletes([run(0, 0), run(2, 2)], Int.max_value())
}

test "no plan is needed when nothing is wanted" {
  expect tangled_backups().plan(each(0, -1, Int.min_value()), kept) == :not_needed
}

// --- Going backups ---

test "a plan deletes the going backups, and the fewest others" {
  backups = tangled_backups()
  expect backups.plan(700, kept, going: []) == deletes([run(1, 2)], 800)
  expect backups.plan(700, kept, going: [5]) == deletes([run(1, 2), run(5, 5)], 800)
  expect backups.plan(700, kept, going: [5, 4, 5]) == deletes([run(4, 6)], 1600)
}

test "going backups that free enough are the whole plan" {
  expect tangled_backups().plan(300, kept, going: [2, 1]) == deletes([run(1, 2)], 800)
}

test "going backups are deleted even when nothing is wanted" {
  wanted = each(0, -1, Int.min_value())
  expect tangled_backups().plan(wanted, kept, going: [5]) == deletes([run(5, 5)], 0)
  expect tangled_backups().plan(wanted, kept, going: [6, 1]) == deletes([run(1, 1), run(6, 6)], 700)
  expect tangled_backups().plan(wanted, kept, going: []) == :not_needed
}

test "every backup can be going, with the largest amount" {
  backups = Forecaster.new(3, [chunk(1 << 62, 0, 2), chunk((1 << 62) - 1, 2, 2)])
  expect backups.plan(each(Int.min_value(), Int.max_value()), [], going: [0, 1, 2])
    == deletes([run(0, 2)], Int.max_value())
}

// --- The gap limit ---

test "no run is longer than the gap limit" {
  backups = tangled_backups()
  expect backups.plan(1300, kept, gap_limit: each(3, 1000, Int.max_value()))
    == deletes([run(4, 6)], 1600)
  expect backups.plan(1300, kept, gap_limit: 2) == deletes([run(1, 2), run(4, 4), run(6, 6)], 1400)
  expect backups.plan(1300, kept, gap_limit: 1) == :out_of_reach(900)
}

test "the gap limit applies at the oldest and newest ends" {
  backups = Forecaster.new(5, [chunk(1, 0, 1), chunk(20, 3, 4)])
  expect backups.plan(1, [], gap_limit: 1) == :out_of_reach(0)
  expect backups.plan(21, [], gap_limit: 2) == deletes([run(0, 1), run(3, 4)], 21)
}

// The longest run from 0 would make backup 100 stay, so only a search that tries this one finds it.
test "a run that has to stop short of a long gap limit is found" {
  last = each(0..99)
  backups = Forecaster.new(1000, [chunk(1, 0, last), chunk(20, 100, 100), chunk(300, 500, 600)])
  expect backups.plan(21, [], gap_limit: 100) == deletes([run(0, last), run(100, 100)], 21)
  expect backups.plan(22, [], gap_limit: 100) == :out_of_reach(21)
}

test "going backups count toward the gap limit, once each" {
  backups = tangled_backups()
  expect backups.plan(700, kept, gap_limit: 2, going: [5, 4, 5])
    == deletes([run(1, 2), run(4, 5)], 1000)
  expect backups.plan(1001, kept, gap_limit: 2, going: [4, 5]) == :out_of_reach(1000)
  expect backups.plan(1401, kept, gap_limit: 2, going: [4, 6]) == :out_of_reach(1400)
}

test "under a gap limit, one going backup can put an amount out of reach" {
  backups = Forecaster.new(5, [chunk(1000, 2, 3)])
  expect backups.plan(1000, [4], gap_limit: 2) == deletes([run(2, 3)], 1000)
  expect backups.plan(1000, [4], gap_limit: 2, going: [1]) == :out_of_reach(0)
  expect backups.plan(0, [4], gap_limit: 2, going: [1]) == deletes([run(1, 1)], 0)
}

// --- Ties ---

test "a tie goes to the oldest set, and not to more bytes or fewer runs" {
  backups = Forecaster.new(5, [chunk(10, 0, 0), chunk(12, 1, 2), chunk(2, 3, 3), chunk(5, 4, 4)])
  expect backups.plan(12, []) == deletes([run(0, 0), run(3, 3)], 12)
}

test "a tie goes to the oldest set that has the going backups" {
  backups = Forecaster.new(5, [chunk(10, 0, 0), chunk(12, 1, 2), chunk(2, 3, 3), chunk(5, 4, 4)])
  expect backups.plan(12, [], going: [4]) == deletes([run(0, 0), run(4, 4)], 15)
  expect backups.plan(12, [], going: [2]) == deletes([run(1, 2)], 12)
  expect backups.plan(12, [], going: [2, 3]) == deletes([run(0, 0), run(2, 3)], 12)
}

// --- Amounts that are out of reach ---

test "what's out of reach comes with the most that can be freed, which gets a plan" {
  expect tangled_backups().plan(2401, kept) == :out_of_reach(2400)
  expect tangled_backups().plan(2400, kept) == deletes([run(1, 2), run(4, 6)], 2400)
}

test "the most is 0 if there's no backup to delete" {
  expect tangled_backups().plan(1, [0, 1, 2, 3, 4, 5, 6, 7]) == :out_of_reach(0)
  expect Forecaster.new(0, []).plan(1, []) == :out_of_reach(0)
}

test "the most that can be freed counts the going backups" {
  expect tangled_backups().plan(2401, kept, going: [5]) == :out_of_reach(2400)
  expect tangled_backups().plan(2400, kept, going: [5]) == deletes([run(1, 2), run(4, 6)], 2400)
}

// --- Refusals ---

test "a missing backup or a gap limit below 1 is refused, even when nothing is wanted" {
  (wanted, missing, limit) = (each(0, 1), each(8, -1), each(0, -1, Int.min_value()))
  expect tangled_backups().plan(wanted, kept + [missing]) fails :no_such_backup(missing)
  expect tangled_backups().plan(wanted, kept, gap_limit: limit) fails :gap_limit_below_one(limit)
}

test "a going backup that doesn't exist is refused, even when nothing is wanted" {
  (wanted, missing) = (each(0, 700), each(8, -1))
  expect tangled_backups().plan(wanted, kept, going: [missing]) fails :no_such_backup(missing)
}

test "a going backup that's protected is refused, whatever is wanted" {
  expect tangled_backups()
    .plan(each(0, 700, 99_999), kept, going: [5, 3]) fails :going_but_protected(3)
  expect "{Invalid.going_but_protected(3)}" == "backup 3 is both going and protected"
}

test "more going backups in a row than the gap limit are refused, whatever is wanted" {
  expect tangled_backups()
    .plan(each(0, 700, 99_999), kept, each(1, 2), going: [6, 1, 4, 5]) fails :going_over_gap_limit(
      Run { first: 4, last: 6 }
    )
  expect "{Invalid.going_over_gap_limit(run(4, 6))}"
    == "backups 4 to 6 are going, which is more in a row than the gap limit"
}

test "going backups at the oldest end have to keep to the gap limit too" {
  backups = Forecaster.new(5, [chunk(70, 0, 2)])
  expect backups.plan(0, [4], 2, going: [0, 1, 2]) fails :going_over_gap_limit(Run {
    first: 0,
    last: 2,
  })

  expect backups.plan(0, [4], 3, going: [0, 1, 2]) == deletes([run(0, 2)], 70)
}

test "with no backups, nothing has to go, and none can be going" {
  expect Forecaster.new(0, []).plan(0, []) == :not_needed
  expect Forecaster.new(0, []).plan(0, [], going: [0]) fails :no_such_backup(0)
}

// --- Speed ---

// Pricing every run of this many backups would run into the test's time limit.
test "a small plan, or one that's out of reach, is cheap however long the history" {
  backups = Forecaster.new(200_000, [chunk(1, 7, 8), chunk(20, 199_997, 199_999)])
  expect backups.plan(21, []) == deletes([run(7, 8), run(199_997, 199_999)], 21)
  expect backups.plan(22, []) == :out_of_reach(21)
}

// A table with a column for each going backup would run into the test's time limit.
test "a plan of few other backups is cheap however many are going" {
  backups = Forecaster.new(200_000, [chunk(1, 7, 100_000), chunk(20, 199_997, 199_999)])
  expect backups.plan(21, [], going: List.filled_by(100_000, backup => backup))
    == deletes([run(0, 100_000), run(199_997, 199_999)], 21)
}

// --- Drawn histories ---

test "every amount gets the plan that the model gives, with and without going backups" (seed: u64) {
  var rng = random.new(seed)
  expect_model_plans(edit rng, max_protected: 3, going_count: 0)

  // Fewer are protected here, so that fewer calls are refused.
  going_count = 1 + rng.below(5)
  expect_model_plans(edit rng, max_protected: 2, going_count)
}

// The sizes are tiny, so that there are many ties and every amount can be tried.
fn expect_model_plans(edit rng: random.Rng, max_protected: Size, going_count: Size) {
  backup_count = 1 + rng.below(10)
  chunk_count = rng.below(24)
  chunks = model.random_chunks(edit rng, backup_count, chunk_count, 3)
  protected = List.filled_by(rng.below(max_protected + 1), _ => rng.below(backup_count))
  going = List.filled_by(going_count, _ => rng.below(backup_count))
  gap_limit: Int? = if rng.below(3) == 0 { none } else { 1 + rng.below(5) }
  backups = Forecaster.new(backup_count, chunks)
  allowed = model.allowed_deletions(backup_count, chunks, protected, gap_limit, going)
  for wanted in -1..=backups.total_bytes + 1 {
    if allowed.is_empty() {
      expect backups.plan(wanted, protected, gap_limit, going) fails :going_but_protected(_)
        | :going_over_gap_limit(_)
    } else {
      expect backups.plan(wanted, protected, gap_limit, going) == model.plan(allowed, wanted, going)
    }
  }
}
