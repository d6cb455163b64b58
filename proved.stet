// Laws about several calls. This file is only here for its proofs, and users can't import it.
import ./codewords { slots_apart, uses_each_tone_once }
import ./grid { Grid, Jamming, has_bit }
import ./mains { Codebook }

pub proof fn codewords_keep_both_rules(book: Codebook, command: Size, other: Size) {
  require command < book.commands(), other < book.commands()
  claim uses_each_tone_once(book.codeword(command), book.tones())
  claim if other != command {
    slots_apart(book.codeword(command), book.codeword(other)) >= book.distance()
  }
}

// Under less jamming than the distance, the codeword that was sent is the only one that's all
// heard.
pub fn send_through(book: Codebook, command: Size, jamming: Jamming, other: Size) -> Grid {
  require command < book.commands(), other < book.commands()
  claim is_all_heard(book.codeword(command), result)
  claim if other != command and jamming.count() < book.distance() {
    not is_all_heard(book.codeword(other), result)
  }

  var heard = book.encode(command)
  heard.jam(jamming)
  proof codewords_keep_both_rules(book, command, other)
  proof no_tone_repeats(book.codeword(other), book.tones())
  proof each_jam_hides_one_slot(
    book.codeword(command),
    book.codeword(other),
    book.tones(),
    jamming.tones,
    jamming.slots,
  )
  heard
}

spec fn is_all_heard(word: [u8], heard: Grid) -> Bool {
  word.size == heard.tones
    and every slot, tone in word { tone < heard.tones and heard.has(tone, slot) }
}

proof fn no_tone_repeats(word: [u8], tones: Int) {
  require uses_each_tone_once(word, tones)
  claim every later in 0..word.size {
    every earlier in 0..later { word[earlier] != word[later] }
  } by {
    repeat_counts_twice(word, earlier, later, word[later])
  }
}

proof fn repeat_counts_twice(word: [u8], earlier: Int, later: Int, tone: Int) {
  require 0 <= earlier < later < word.size
  claim if word[earlier] == tone and word[later] == tone { word.count(used => used == tone) >= 2 }
}

// If jamming covers each of the first `end` slots where `other` differs from `sent`, it has at
// least as many lines as there are such slots.
proof fn each_jam_hides_one_slot(sent: [u8], other: [u8], end: Int, whines: u64, clicks: u64) {
  require 0 <= end <= sent.size, sent.size == other.size, other.size <= 64
  require every tone in other { tone < 64 }
  require every later in 0..other.size {
    every earlier in 0..later { other[earlier] != other[later] }
  }

  claim if every slot in 0..end {
    sent[slot] == other[slot] or has_bit(whines, other[slot]) or has_bit(clicks, slot)
  } {
    range_list(0, end).count(slot => sent[slot] != other[slot])
      <= whines.count_ones() + clicks.count_ones()
  }

  if end > 0 {
    last = end - 1
    clearing_a_bit(whines, other[last])
    clearing_a_bit(clicks, last)
    each_jam_hides_one_slot(sent, other, last, without(whines, other[last]), without(clicks, last))
  }
}

spec fn without(mask: u64, at: Int) -> u64 { mask & ~(u64(1) <<% at) }

proof fn clearing_a_bit(mask: u64, at: Int) {
  require 0 <= at < 64
  claim without(mask, at).count_ones() == mask.count_ones() - Int(has_bit(mask, at)) by bits
  claim every bit in 0..64 {
    bit == at or has_bit(without(mask, at), bit) == has_bit(mask, bit)
  } by bits
}
