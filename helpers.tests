// Random choices that the tests of the decoder and of the receiver both make.
import random
import ./mains { Codebook, ToneCount }

// Has up to 150 commands. `small_chance` is the chance of keeping to a command for each tone at
// most, which gives the largest distance.
pub fn random_book(edit rng: random.Rng, tones: ToneCount, small_chance: F64 = 0.0) -> Codebook {
  most = if rng.chance(small_chance) { tones } else { min(tones * tones - tones, 150) }
  Codebook.strongest(tones, 1 + rng.below(most))
}

// Picks `count` different tones or slots from the first `among`.
pub fn random_lines(edit rng: random.Rng, among: Size, count: Size) -> List<Int> {
  rng.sample(List.filled_by(among, line => line), count)
}
