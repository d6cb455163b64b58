// How well a codeword fits what was heard, said one cell at a time. The decoder's claims are in
// these words. None of it is compiled, and it mustn't call the decoder's own code.
import ./bits { clearing_a_bit, has_bit, low_bits, ones_are_bits, without }
import ./codewords { Codewords, slots_apart, uses_each_tone_once }
import ./grid { Grid, Jamming, ToneCount, max_tones }

part proofs/fit

pub spec fn is_jammed(jamming: Jamming, tone: Int, slot: Int) -> Bool {
  (0 <= tone < max_tones and has_bit(jamming.tones, tone))
    or (0 <= slot < max_tones and has_bit(jamming.slots, slot))
}

pub spec fn is_heard(heard: Grid, tone: Int, slot: Int) -> Bool {
  0 <= tone < heard.tones and 0 <= slot < heard.tones and heard.has(tone, slot)
}

// Every cell in these lines is heard.
pub spec fn are_full(heard: Grid, lines: Jamming) -> Bool {
  every tone in 0..heard.tones {
    every slot in 0..heard.tones {
      if is_jammed(lines, tone, slot) { heard.has(tone, slot) }
    }
  }
}

pub spec fn is_sent(word: [u8], tone: Int, slot: Int) -> Bool {
  0 <= slot < word.size and word[slot] == tone
}

// A fault is a cell, outside the jamming, where the grid differs from the codeword.
pub spec fn is_fault(word: [u8], heard: Grid, jamming: Jamming, tone: Int, slot: Int) -> Bool {
  not is_jammed(jamming, tone, slot) and is_heard(heard, tone, slot) != is_sent(word, tone, slot)
}

pub spec fn faults_in_slot(word: [u8], heard: Grid, jamming: Jamming, slot: Int) -> Int {
  opaque

  claim 0 <= result <= heard.tones

  range_list(0, heard.tones).count(tone => is_fault(word, heard, jamming, tone, slot))
}

pub spec fn count_faults(word: [u8], heard: Grid, jamming: Jamming) -> Int {
  opaque

  claim 0 <= result <= max_tones * max_tones

  range_list(0, heard.tones).sum(slot => faults_in_slot(word, heard, jamming, slot))
}

// Counts the codeword's tones that weren't heard.
pub spec fn count_missing(word: [u8], heard: Grid) -> Int {
  range_list(0, word.size).count(slot => not is_heard(heard, word[slot], slot))
}

pub spec fn is_stray(word: [u8], heard: Grid, jamming: Jamming, tone: Int, slot: Int) -> Bool {
  is_heard(heard, tone, slot)
    and not is_sent(word, tone, slot)
    and not is_jammed(jamming, tone, slot)
}

pub spec fn count_stray(word: [u8], heard: Grid, jamming: Jamming) -> Int {
  claim result >= 0

  lines = range_list(0, heard.tones)
  lines.sum(slot => lines.count(tone => is_stray(word, heard, jamming, tone, slot)))
}

// This command's codeword has fewer faults than any other.
pub spec fn fits_best(words: [List<u8>], command: Int, heard: Grid, jamming: Jamming) -> Bool {
  0 <= command < words.size and every other in 0..words.size {
    other == command
      or count_faults(words[command], heard, jamming) < count_faults(words[other], heard, jamming)
  }
}
