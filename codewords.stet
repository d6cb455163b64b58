// A list of codewords that can't break the code's two rules, since `add` is the only way in. So the
// code that proposes codewords needn't be trusted.
import ./grid { ToneCount, max_tones }

// The fewest slots in which two codewords may differ.
pub type Distance = Int where 1 <= it <= max_tones

// A codeword lists the tone for each slot, and its position here is its command.
pub type Codewords {
  pub readonly tones: ToneCount,
  pub readonly distance: Distance,
  pub readonly words: List<List<u8>>,
}
  // Every codeword uses each tone exactly once.
  claim every word in @words { uses_each_tone_once(word, @tones) }
  // Every pair differs in at least the promised number of slots.
  claim every later in 0..@words.size {
    every earlier in 0..later { slots_apart(@words[earlier], @words[later]) >= @distance }
  }

// too_close_to has the command whose codeword is in the way.
pub type Refusal = not_an_ordering | too_close_to(Size)

pub fn Codewords.new(tones: ToneCount, distance: Distance) -> Codewords {
  claim result.tones == tones and result.distance == distance and result.words.is_empty()

  Codewords { tones, distance, words: [] }
}

// Makes a word the next command's codeword, or says why it can't be.
pub fn Codewords.add(edit self, word: [u8]) -> Refusal? {
  claim (result is none)
    == (uses_each_tone_once(word, @tones)
      and every other in old @words { slots_apart(other, word) >= @distance })

  claim @words == if result is none { old @words + [word] } else { old @words }
  claim @tones == old @tones and @distance == old @distance

  if not is_ordering(word, @tones) { return :not_an_ordering }
  for command, other in @words {
    if count_differences(other, word) < @distance { return :too_close_to(command) }
  }

  @words.push(word)
  none
}

fn is_ordering(word: [u8], tones: ToneCount) -> Bool {
  claim result == uses_each_tone_once(word, tones)

  if word.size != tones or word.any(tone => tone >= tones) { return false }
  for tone in 0..tones {
    if word.count(used => used == tone) != 1 { return false }
  }

  true
}

fn count_differences(a: [u8], b: [u8]) -> Int {
  require a.size == b.size, a.size <= max_tones
  claim result == slots_apart(a, b)

  var count: u8 = 0
  for slot in 0..a.size { count += u8(a[slot] != b[slot]) }
  count
}

pub spec fn uses_each_tone_once(word: [u8], tones: Int) -> Bool {
  word.size == tones
    and (every tone in word { tone < tones })
    and every tone in 0..tones { word.count(used => used == tone) == 1 }
}

pub spec fn slots_apart(a: [u8], b: [u8]) -> Int {
  range_list(0, min(a.size, b.size)).count(slot => a[slot] != b[slot])
}
