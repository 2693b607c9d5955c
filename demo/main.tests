import system { FakeLog, FakeStdout }

test "each frame replays the same" {
  var stdout = FakeStdout.new()
  code = with Console = edit stdout, Log = FakeLog.new() { main() }
  expect code == 0
  expect stdout.out.utf8_lossy().count("  yes\n") == 5
}

test "a parking scene shrinks 64 times, with few repairs" {
  encoded = radarcoder.encode(scene.snapshot(0), settings)
  expect encoded.bytes.size <= 2048 and 0 < encoded.repaired_cells < 100
}
