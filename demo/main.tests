import system { FakeLog, FakeStdout }

test "the demo's advice steers around the protected nights" {
  var stdout = FakeStdout.new()
  code = with Console = edit stdout, Log = FakeLog.new() { main() }
  expect code == 0
  expect stdout.out.utf8_lossy().trim_end() == """
    Deleting one backup frees almost nothing:
      Mon      0 bytes
      Tue 12,288 bytes
      Wed      0 bytes
      Thu      0 bytes
      Fri      0 bytes
      Sat      0 bytes
      Sun      0 bytes
    To free 1,549,152 bytes:
      keeping Sun: delete Fri to Sat, which frees 3,100,000 bytes
      keeping Fri, Sun: delete Mon to Wed, which frees 2,412,288 bytes
      keeping Mon, Fri, Sun: no run frees that much
    To free 5,274,576 bytes in several runs, keeping Thu and Sun:
      at most 3 in a row: delete Mon to Wed and Fri to Sat, which frees 5,512,288 bytes
      at most 2 in a row: only 3,112,288 bytes can be freed
    To free 1,549,152 bytes when Mon and Tue are going, keeping Sun:
      at most 3 in a row: delete Mon to Wed, which frees 2,412,288 bytes
      at most 2 in a row: delete Mon to Tue and Fri to Sat, which frees 3,112,288 bytes
    """
}

// It can go with any gap limit, since it isn't Sunday and it's alone.
type EarlierNight = Size where it < 6

test "the demo's advice always deletes a night that's going" (wanted: Int, going: EarlierNight) {
  var stdout = FakeStdout.new()
  with Console = edit stdout {
    print_plan(Forecaster.new(nights.size, chunks), wanted, [6], each(1..7), going: [going])
  }

  advice = stdout.out.utf8_lossy()
  expect nights[..going + 1].any(
    first => nights[going..].any(last => advice.contains("{first} to {last}"))
  )
}
