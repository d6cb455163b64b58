// Collects codewords, first from the largest family that fits and then by trying shuffles.
import random
import ./codewords { Codewords, Distance }
import ./family { Family }
import ./grid { ToneCount }

// Both ends of a wire have to try the same shuffles, so this can never change.
const seed = 50

// Returns fewer words than are wanted if `patience` shuffles in a row are too close to earlier
// ones.
pub fn collect(tones: ToneCount, distance: Distance, wanted: Size, patience: Size) -> Codewords {
  require distance <= tones or wanted <= 1
  claim result.tones == tones and result.distance == distance and result.words.size <= wanted

  var code = Codewords.new(tones, distance)
  family = Family.largest(tones, distance)
  while code.words.size < wanted and family.word(code.words.size) is some(word) {
    if code.add(word) is not none { panic("a family's words keep the distance") }
  }

  var rng = random.new(seed), shuffled = List.filled_by(tones, tone => u8(tone)), refusals = 0
  while code.words.size < wanted and refusals < patience {
    rng.shuffle(edit shuffled)
    refusals = if code.add(shuffled) is none { 0 } else { refusals + 1 }
  }

  code
}

// No code is larger than this, since two codewords can't agree in their first tones - distance + 1
// slots. Returns none if it's too large for an Int.
pub fn upper_bound(tones: ToneCount, distance: Distance) -> Int? {
  var bound = 1
  for choices in distance..=tones { bound = try bound.checked_mul(choices) }
  bound
}
