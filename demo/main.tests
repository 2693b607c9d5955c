import system { FakeLog, FakeStdout }

test "each frame replays the same" {
  var stdout = FakeStdout.new()
  code = with Console = edit stdout, Log = FakeLog.new() { main() }
  expect code == 0
  expect stdout.out.utf8_lossy().count("  yes\n") == 5
}

test "each snapshot of the log starts where the one before it ends" {
  var stdout = FakeStdout.new(), end = 0
  with Console = edit stdout, Log = FakeLog.new() { park() }
  for row in stdout.out.utf8_lossy().lines()[1..] {
    expect row.words().get(2) == "{end}"
    end += row.words().get(3)?.to_int() else panic("a length is missing")
  }

  expect end > 0
}

test "a parking scene shrinks 64 times, with few repairs" {
  encoded = radarcoder.encode(scene.snapshot(0), settings)
  expect encoded.bytes.size <= 2048 and 0 < encoded.repaired_cells < 100
}

test "as the noise drifts, one ceiling overruns the budget, and a multiple doesn't" {
  var stdout = FakeStdout.new()
  with Console = edit stdout { drive() }
  rows = stdout.out.utf8_lossy().lines()[1..].map(line => Text(line))
  expect rows.map(row => row.words().get(3) else "") == ["fits", "fits", "over", "over", "over"]
  expect rows.all(row => row.words().get(5) == "fits")
}
