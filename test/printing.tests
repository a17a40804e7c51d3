import forecaster { Deletion, Plan }
import system { FakeLog }
import ./helpers { readme_backups }
import ./model { run }

test "a plan prints its going backups with the others" {
  (backups, protected, going) = (readme_backups(), [0, 3, 7], [4, 5])
  expect "{backups.plan(0, protected, going: going)}" == "delete 4 to 5, freeing 0 bytes"
  expect "{backups.plan(1, protected, going: going)}" == "delete 1 to 1, 4 to 5, freeing 300 bytes"
}

// A log quotes text that it takes for data, and cuts it off at 1,000 bytes.
test "a plan of any length is printed and logged whole" (freed: Size) {
  runs = List.filled_by(each(1, 2, 3, 7, 300), at => run(3 * at, 3 * at + 1))
  deletion = Deletion { runs, freed }
  listed = runs.map(gone => "{gone.first} to {gone.last}").join(", ")
  expected = "delete {listed}, freeing {freed} bytes"
  expect "{deletion}" == expected and "{Plan.delete(deletion)}" == expected

  var log = FakeLog.new()
  with Log = edit log { Log.line("{Plan.delete(deletion)}") }
  expect log.lines == [expected]
}

test "a deletion that a caller made with no runs can be printed" {
  expect "{Deletion { runs: [], freed: 0 }}" == "delete nothing, freeing 0 bytes"
}
