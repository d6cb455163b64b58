// Why comparing a word with a block's lanes compares it with the codewords.
part of codewords

spec fn holds_words(blocks: [List<[u8; lanes]>], words: [List<u8>], tones: Int) -> Bool {
  has_shape(blocks, words.size, tones)
    and every command, word in words { holds_word(blocks, command, word) }
}

spec fn has_shape(blocks: [List<[u8; lanes]>], commands: Int, tones: Int) -> Bool {
  blocks.size == (commands + lanes - 1) / lanes and every rows in blocks { rows.size == tones }
}

spec fn holds_word(blocks: [List<[u8; lanes]>], command: Int, word: [u8]) -> Bool {
  0 <= command < blocks.size * lanes and is_in_lane(blocks[command / lanes], command % lanes, word)
}

spec fn is_in_lane(rows: [[u8; lanes]], lane: Int, word: [u8]) -> Bool {
  0 <= lane < lanes
    and word.size <= rows.size
    and every slot in 0..word.size { rows[slot][lane] == word[slot] }
}

// Counts the slots before `end` in which a lane differs from the word.
spec fn lane_apart(rows: [[u8; lanes]], lane: Int, word: [u8], end: Int) -> Int {
  require 0 <= lane < lanes, 0 <= end <= rows.size, end <= word.size
  claim 0 <= result <= end

  if end == 0 { return 0 }
  lane_apart(rows, lane, word, end - 1) + Int(rows[end - 1][lane] != word[end - 1])
}
