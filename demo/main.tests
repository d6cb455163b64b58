import system { FakeLog, FakeStdout }

fn printed() -> Text {
  var stdout = FakeStdout.new()
  code = with Console = edit stdout, Log = FakeLog.new() { main() }
  expect code == 0
  stdout.out.utf8_lossy()
}

test "three commands get through, and the last is undecodable" {
  expect printed().lines().filter_map(line => line.strip_prefix("  received: ")) == [
    "porch on (whine on tone 1)",
    "blinds down (whine on tones 1, 4, 6; clicks in slots 1, 2, 5, 6)",
    "probably fan off (clicks in slots 1, 5; 1 missing tone; 2 stray tones)",
    "undecodable (whine on tones 0, 2, 4, 6; clicks in slots 1, 3, 5, 7)",
  ]
}

test "the listener hears every press through jamming, and heavy hiss fakes one" {
  expect printed().lines().filter(line => line.starts_with("  slot ") and not line.contains("sent"))
    == [
      "  slot 5: delivered porch on (whine on tones 1, 4; clicks in slot 3)",
      "  slot 31: delivered porch on (whine on tones 1, 4; clicks in slots 2, 7)",
      "  slot 200: delivered blinds down (whine on tones 1, 4; clicks in slot 3)",
      "  slot 1000: delivered fan on (whine on tones 1, 4; clicks in slot 3)",
      "  slot 1030: delivered porch off (whine on tones 1, 4; clicks in slot 3)",
      "  slot 31: delivered porch on (whine on tones 1, 4; clicks in slots 2, 7; 1 stray tone)",
      "  slot 200: delivered blinds down (whine on tones 1, 4; clicks in slot 3; 3 stray tones)",
      "  slot 999: delivered blinds down (whine on tones 1, 4; clicks in slot 4; 1 missing tone; 3 stray tones)",
      "  slot 1000: garbled (whine on tones 1, 4; clicks in slot 3)",
      "  slot 1030: delivered porch off (whine on tones 1, 4; clicks in slot 3; 2 stray tones)",
    ]
}
