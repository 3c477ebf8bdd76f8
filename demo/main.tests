import system { FakeLog, FakeStdout }

test "the demo shows each form of block" {
  var stdout = FakeStdout.new()
  code = with Console = edit stdout, Log = FakeLog.new() { main() }
  expect code == 0
  printed = stdout.out.utf8_lossy()
  expect printed.contains("blocks: 85 eight-bit, 0 sixteen-bit, 0 exact")
  expect printed.contains("blocks: 0 eight-bit, 85 sixteen-bit, 0 exact")
  expect printed.contains("blocks: 0 eight-bit, 0 sixteen-bit, 85 exact\nworst error: 0.000000")
}
