import ./search

fn frame_of(word: [u8]) -> Grid { Grid.of_slots(word.map(tone => u64(1) << tone)) }

// Decoding would still be right if the shortcut always gave up, so only these tests would notice.
test "the shortcut finds every command under jamming and a stray tone" {
  code = search.collect(10, 8, 720, 0)
  shortcut = Shortcut.new(code)
  jamming = Jamming { tones: 0b111, slots: 0b1_0101 }
  for command, word in code.words {
    var heard = frame_of(word)
    heard.set(if word[9] == 9 { 8 } else { 9 }, 9)
    heard.jam(jamming)
    expect shortcut.best(code, heard, jamming) == Best { command, faults: 1 }
  }
}

test "the shortcut gives up where another codeword may be as near" {
  code = search.collect(4, 4, 4, 0)
  heard = Grid.of_slots([0b0001, 0b0100, 0b1000, 0b0000])
  expect Shortcut.new(code).best(code, heard, Jamming {}) is none
}
