// Why counting the ones in packed words counts a codeword's faults.
part of scoring

spec fn width_for(tones: ToneCount) -> Int {
  opaque
  tones.ceil_div(64 / tones)
}

// How many bits of the latest word are in use once `end` slots are packed.
spec fn filled(tones: Int, end: Int) -> Int {
  require 1 <= tones <= 64
  claim 0 <= result <= 64

  if end <= 0 { return 0 }
  if filled(tones, end - 1) + tones > 64 { tones } else { filled(tones, end - 1) + tones }
}

// The word that a slot is packed into.
spec fn home(tones: Int, slot: Int) -> Int {
  require 1 <= tones <= 64
  claim result >= 0

  if slot < 0 {
    0
  } else {
    home(tones, slot - 1) + Int(filled(tones, slot) + tones > 64)
  }
}

// Word `at`, once the first `end` columns are packed.
spec fn packed_word(columns: [u64], tones: Int, at: Int, end: Int) -> u64 {
  require 1 <= tones <= 64

  if end <= 0 or end > columns.size { return 0 }
  before = packed_word(columns, tones, at, end - 1)
  if home(tones, end - 1) == at {
    before | (columns[end - 1] <<% (filled(tones, end) - tones))
  } else {
    before
  }
}

proof fn place_of_slot(tones: Int, each: Int, slot: Int) {
  require 1 <= tones <= 64, each * tones <= 64 < each * tones + tones, slot >= 0

  spec place = slot - home(tones, slot) * each

  claim 0 <= place < each and filled(tones, slot + 1) == (place + 1) * tones

  if slot > 0 { place_of_slot(tones, each, slot - 1) }
}

proof fn slot_is_inside(tones: ToneCount, slot: Int) {
  require 0 <= slot < tones
  claim home(tones, slot) < width_for(tones)

  place_of_slot(tones, 64 / tones, slot)
}

spec fn are_columns(columns: [u64], tones: Int) -> Bool {
  columns.size == tones and every column in columns { fits_in(column, tones) }
}

proof fn rest_is_empty(columns: [u64], tones: Int, at: Int, end: Int) {
  require 1 <= tones <= 64, are_columns(columns, tones), 0 <= end <= tones
  claim if at > home(tones, end - 1) { packed_word(columns, tones, at, end) == 0 }
  claim if at == home(tones, end - 1) {
    fits_in(packed_word(columns, tones, at, end), filled(tones, end))
  }

  if end > 0 {
    rest_is_empty(columns, tones, at, end - 1)
    joined_fits(
      packed_word(columns, tones, at, end - 1),
      columns[end - 1],
      filled(tones, end) - tones,
      tones,
    )
  }
}

spec fn wrong_ones(sent: u64, heard: u64, clear: u64) -> Int {
  opaque

  claim 0 <= result <= 64

  ((sent ^ heard) & clear).count_ones()
}

proof fn joined_wrong_ones(
  low_sent: u64,
  low_heard: u64,
  low_clear: u64,
  sent: u64,
  heard: u64,
  clear: u64,
  shift: Int,
  bits: Int,
) {
  require shift >= 0, bits >= 1, shift + bits <= 64, fits_in(clear, bits)
  require fits_in(low_sent, shift), fits_in(low_heard, shift), fits_in(low_clear, shift)
  claim wrong_ones(
    low_sent | (sent <<% shift),
    low_heard | (heard <<% shift),
    low_clear | (clear <<% shift),
  ) == wrong_ones(low_sent, low_heard, low_clear) + wrong_ones(sent, heard, clear)

  low = (low_sent ^ low_heard) & low_clear
  high = (sent ^ heard) & clear
  prove ((low_sent | (sent <<% shift)) ^ (low_heard | (heard <<% shift)))
      & (low_clear | (clear <<% shift))
    == low | (high <<% shift) by bits
  joined_ones(low, high, shift, bits)
}

spec fn word_ones(sent: [u64], heard: [u64], clear: [u64], tones: Int, at: Int, end: Int) -> Int {
  require 1 <= tones <= 64

  wrong_ones(
    packed_word(sent, tones, at, end),
    packed_word(heard, tones, at, end),
    packed_word(clear, tones, at, end),
  )
}

proof fn packing_keeps_ones(sent: [u64], heard: [u64], clear: [u64], tones: ToneCount, end: Int) {
  require are_columns(sent, tones),
    are_columns(heard, tones),
    are_columns(clear, tones),
    0 <= end <= tones

  spec words = range_list(0, width_for(tones))

  claim words.sum(at => word_ones(sent, heard, clear, tones, at, end))
    == range_list(0, end).sum(slot => wrong_ones(sent[slot], heard[slot], clear[slot]))

  if end == 0 {
    sum_bounds(words, at => word_ones(sent, heard, clear, tones, at, end), 0, 0)
  } else {
    last = end - 1
    word = home(tones, last)
    packing_keeps_ones(sent, heard, clear, tones, last)
    slot_is_inside(tones, last)
    one_more_column(sent, heard, clear, tones, last)
    sum_differs_at(
      words,
      word,
      at => word_ones(sent, heard, clear, tones, at, end),
      at => word_ones(sent, heard, clear, tones, at, last),
    )
  }
}

proof fn one_more_column(sent: [u64], heard: [u64], clear: [u64], tones: ToneCount, slot: Int) {
  require are_columns(sent, tones),
    are_columns(heard, tones),
    are_columns(clear, tones),
    0 <= slot < tones

  spec at = home(tones, slot)

  claim word_ones(sent, heard, clear, tones, at, slot + 1)
    == word_ones(sent, heard, clear, tones, at, slot)
      + wrong_ones(sent[slot], heard[slot], clear[slot])

  rest_is_empty(sent, tones, at, slot)
  rest_is_empty(heard, tones, at, slot)
  rest_is_empty(clear, tones, at, slot)
  joined_wrong_ones(
    packed_word(sent, tones, at, slot),
    packed_word(heard, tones, at, slot),
    packed_word(clear, tones, at, slot),
    sent[slot],
    heard[slot],
    clear[slot],
    filled(tones, slot + 1) - tones,
    tones,
  )
}

spec fn columns_of(word: [u8]) -> List<u64> { word.map(tone => u64(1) <<% Int(tone & 63)) }

spec fn clear_columns(tones: ToneCount, jamming: Jamming) -> List<u64> {
  range_list(0, tones).map(slot => clear_cells(tones, jamming, slot))
}

proof fn packed_ones_are_faults(word: [u8], grid: Grid, jamming: Jamming) {
  require word.size == grid.tones, every tone in word { tone < grid.tones }

  spec sent = columns_of(word)
  spec clear = clear_columns(grid.tones, jamming)

  claim range_list(0, width_for(grid.tones))
      .sum(at => word_ones(sent, grid.slots(), clear, grid.tones, at, grid.tones))
    == count_faults(word, grid, jamming)

  prove every slot in 0..grid.tones {
    fits_in(sent[slot], grid.tones)
      and fits_in(grid.slots()[slot], grid.tones)
      and fits_in(clear[slot], grid.tones)
  } by {
    column_fits(grid.slots()[slot], word[slot], grid.tones)
  }

  packing_keeps_ones(sent, grid.slots(), clear, grid.tones, grid.tones)
  prove every slot in 0..grid.tones {
    wrong_ones(sent[slot], grid.slots()[slot], clear[slot])
      == faults_in_slot(word, grid, jamming, slot)
  } by {
    faults_are_ones(word, grid, jamming, slot)
  }
}

proof fn column_fits(column: u64, tone: u8, tones: ToneCount) {
  require column <= low_bits(tones), tone < tones
  claim fits_in(column, tones), fits_in(u64(1) <<% Int(tone & 63), tones) by bits
}
