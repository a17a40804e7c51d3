// A week of nightly backups has outgrown its quota. Which of them should go?

import forecaster { Chunk, Forecaster, Plan, Run }

const nights: List<Text> = ["Mon", "Tue", "Wed", "Thu", "Fri", "Sat", "Sun"]
const quota = 9_000_000

const chunks: List<Chunk> = [
  Chunk { size: 5_000_000, first: 0, last: 6 },  // Photos that never change
  Chunk { size: 2_400_000, first: 0, last: 2 },  // A download that was deleted on Thursday
  Chunk { size: 3_100_000, first: 4, last: 5 },  // A video that was kept for two days
  Chunk { size: 12_288, first: 1, last: 1 },     // Three drafts of a letter
  Chunk { size: 16_384, first: 2, last: 3 },
  Chunk { size: 20_480, first: 4, last: 6 },
]

fn print_suggestion(backups: Forecaster, wanted: Int, protected: [Int]) {
  advice = match backups.suggest(wanted, protected) {
    :delete(run) => {
      freed = backups.freed_by(run)
      "delete {nights[run.first]} to {nights[run.last]}, which frees {freed.with_commas()} bytes"
    }
    :not_needed => "nothing has to go"
    :out_of_reach => "no run frees that much"
  }

  Console.print("  keeping {protected.map(backup => nights[backup]).join(", ")}: {advice}")
}

fn print_plan(
  backups: Forecaster,
  wanted: Int,
  protected: [Int],
  gap_limit: Int,
  going: [Int] = [],
) {
  plan = backups.plan(wanted, protected, gap_limit, going)
  Console.print("  at most {gap_limit} in a row: {describe(plan)}")

  // An answer of out of reach has no runs, but the going backups still have to be deleted.
  if plan is :out_of_reach(_) and not going.is_empty() {
    Console.print("    but still {describe(backups.plan(0, protected, gap_limit, going))}")
  }
}

fn describe(plan: Plan) -> Text {
  match plan {
    :delete(deletion) => {
      runs = deletion.runs.map(run => "{nights[run.first]} to {nights[run.last]}")
      "delete {runs.join(" and ")}, which frees {deletion.freed.with_commas()} bytes"
    }
    :not_needed => "nothing has to go"
    :out_of_reach(most) => "only {most.with_commas()} bytes can be freed"
  }
}

fn main() {
  backups = Forecaster.new(nights.size, chunks)

  Console.print("Deleting one backup frees almost nothing:")
  for backup, night in nights {
    freed = backups.freed_by(Run { first: backup, last: backup })
    Console.print("  {night} {freed.with_commas().pad_start(6)} bytes")
  }

  wanted = backups.total_bytes - quota
  Console.print("To free {wanted.with_commas()} bytes:")
  print_suggestion(backups, wanted, protected: [6])
  print_suggestion(backups, wanted, protected: [4, 6])
  print_suggestion(backups, wanted, protected: [0, 4, 6])

  half = backups.total_bytes / 2
  Console.print("To free {half.with_commas()} bytes in several runs, keeping Thu and Sun:")
  print_plan(backups, half, protected: [3, 6], gap_limit: 3)
  print_plan(backups, half, protected: [3, 6], gap_limit: 2)

  Console.print("To free {wanted.with_commas()} bytes when Mon and Tue are going, keeping Sun:")
  print_plan(backups, wanted, protected: [6], gap_limit: 3, going: [0, 1])
  print_plan(backups, wanted, protected: [6], gap_limit: 2, going: [0, 1])
}
