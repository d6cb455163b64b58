// A list of codewords that can't break the code's two rules, since `add` is the only way in. So the
// code that proposes codewords needn't be trusted.
import ./grid { ToneCount, max_tones }

part proofs/blocks

// The fewest slots in which two codewords may differ.
pub type Distance = Int where 1 <= it <= max_tones

// A new word is compared with this many codewords side by side.
const lanes = 64

// A codeword lists the tone for each slot, and its position here is its command.
pub type Codewords {
  pub readonly tones: ToneCount,
  pub readonly distance: Distance,
  pub readonly words: List<List<u8>>,

  // The same words, side by side. Slot s of command c is blocks[c / lanes][s][c % lanes].
  blocks: List<List<[u8; lanes]>>,
}
  // Every codeword uses each tone exactly once.
  claim every word in @words { uses_each_tone_once(word, @tones) }
  // Every pair differs in at least the promised number of slots.
  claim every later in 0..@words.size {
    every earlier in 0..later { slots_apart(@words[earlier], @words[later]) >= @distance }
  }
  claim holds_words(@blocks, @words, @tones)

// too_close_to has the first command whose codeword is in the way.
pub type Refusal = not_an_ordering | too_close_to(Size)

pub fn Codewords.new(tones: ToneCount, distance: Distance) -> Codewords {
  claim result.tones == tones and result.distance == distance and result.words.is_empty()

  Codewords { tones, distance, words: [], blocks: [] }
}

// Makes a word the next command's codeword, or says why it can't be.
pub fn Codewords.add(edit self, word: [u8]) -> Refusal? {
  claim (result is none)
    == (uses_each_tone_once(word, @tones)
      and every other in old @words { slots_apart(other, word) >= @distance })

  claim (result is some(:not_an_ordering)) == not uses_each_tone_once(word, @tones)
  claim if result is some(:too_close_to(command)) {
    command < @words.size and slots_apart(@words[command], word) < @distance
  }

  claim @words == if result is none { old @words + [word] } else { old @words }
  claim @tones == old @tones and @distance == old @distance

  if not is_ordering(word, @tones) { return :not_an_ordering }
  if @first_too_close(word) is some(command) { return :too_close_to(command) }

  (block, lane) = (@words.size / lanes, @words.size % lanes)
  if lane == 0 { @blocks.push(List.filled(@tones, [u8(0); lanes])) }
  for slot, tone in word {
    invariant has_shape(@blocks, @words.size + 1, @tones)

    // The earlier words stay as they are, and the new one fills its lane.
    invariant every command, other in @words { holds_word(@blocks, command, other) }
    invariant holds_word(@blocks, @words.size, word[..slot])

    @blocks[block][slot][lane] = tone
  }

  @words.push(word)
  none
}

// The search may have thousands of shuffles refused for each that it adds, so its time is spent
// here.
simd fn Codewords.first_too_close(self, word: [u8]) -> Size? {
  proved require word.size == @tones
  claim result == @words.find_where(other => slots_apart(other, word) < @distance)

  for block, rows in @blocks {
    invariant every command in 0..min(block * lanes, @words.size) {
      slots_apart(@words[command], word) >= @distance
    }

    apart = count_differences(rows, word)
    prove every k in 0..min(lanes, @words.size - block * lanes) {
      apart[k] == slots_apart(@words[block * lanes + k], word)
    }

    var fewest = u8.max_value()
    for k in 0..lanes { fewest = min(fewest, apart[k]) }
    if fewest >= @distance { continue }

    // The last block may have lanes that are past the last command.
    for k in 0..min(lanes, @words.size - block * lanes) {
      if apart[k] < @distance { return block * lanes + k }
    }
  }

  none
}

fn is_ordering(word: [u8], tones: ToneCount) -> Bool {
  claim result == uses_each_tone_once(word, tones)

  if word.size != tones or word.any(tone => tone >= tones) { return false }
  for tone in 0..tones {
    if word.count(used => used == tone) != 1 { return false }
  }

  true
}

// Counts the slots in which each of a block's codewords differs from the word.
inline fn count_differences(rows: [[u8; lanes]], word: [u8]) -> [u8; lanes] {
  proved require rows.size == word.size, word.size <= max_tones
  claim every k in 0..lanes { result[k] == lane_apart(rows, k, word, word.size) }

  var apart = [u8(0); lanes]
  for slot, tone in word {
    for k in 0..lanes { apart[k] +%= u8(rows[slot][k] != tone) }
  }

  apart
}

pub spec fn uses_each_tone_once(word: [u8], tones: Int) -> Bool {
  word.size == tones
    and (every tone in word { tone < tones })
    and every tone in 0..tones { word.count(used => used == tone) == 1 }
}

pub spec fn slots_apart(a: [u8], b: [u8]) -> Int {
  range_list(0, min(a.size, b.size)).count(slot => a[slot] != b[slot])
}
