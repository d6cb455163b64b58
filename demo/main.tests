import system { FakeLog, FakeStdout }

test "three commands get through, and the last is undecodable" {
  var stdout = FakeStdout.new()
  code = with Console = edit stdout, Log = FakeLog.new() { main() }
  expect code == 0
  printed = stdout.out.utf8_lossy()
  expect printed.lines().filter_map(line => line.strip_prefix("  received: ")) == [
    "porch on (whine on tone 1)",
    "blinds down (whine on tones 1, 4, 6; clicks in slots 1, 2, 5, 6)",
    "probably fan off (clicks in slots 1, 5; 1 missing tone; 2 stray tones)",
    "undecodable (whine on tones 0, 2, 4, 6; clicks in slots 1, 3, 5, 7)",
  ]
}
