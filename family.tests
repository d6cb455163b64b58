import ./codewords { Codewords }

// Counts a family's words, and panics if one of them breaks a rule.
fn checked_size(tones: ToneCount, distance: Distance) -> Int {
  family = Family.largest(tones, distance)
  var code = Codewords.new(tones, distance)
  while family.word(code.words.size) is some(word) {
    if code.add(word) is not none { panic("word {code.words.size} was refused") }
  }

  code.words.size
}

// These are the known sizes of the largest possible codes.
test checked_size {
  2, 2   => 2
  3, 3   => 3
  4, 1   => 24
  5, 2   => 120
  6, 3   => 360
  5, 4   => 20
  6, 4   => 120
  6, 6   => 6
  8, 6   => 336
  8, 7   => 56
  9, 7   => 504
  9, 8   => 72
  10, 8  => 720
  16, 15 => 240
  25, 24 => 600
  64, 64 => 64
}

test "a family for fewer tones is used where there's none for all of them" {
  expect checked_size(7, 4) == 120
}

test "rotations are the last resort, unless the search does better without them" {
  expect checked_size(22, 21) == 22
  expect checked_size(6, 5) == 0
}

test "words from all through each family keep its distance" {
  tones = each(2..=64)
  for distance in 1..=tones {
    family = Family.largest(tones, distance)
    var code = Codewords.new(tones, distance), index = 0
    while index < 300_000 and family.word(index) is some(word) {
      expect code.add(word) is none
      index += index / 2 + 1
    }
  }
}
