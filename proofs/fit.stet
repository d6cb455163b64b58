// How faults are counted a word at a time, and how far apart the distance keeps two scores.
part of fit

// Has a bit for each of the slot's cells that isn't jammed.
pub spec fn clear_cells(tones: ToneCount, jamming: Jamming, slot: Int) -> u64 {
  require 0 <= slot < max_tones
  claim result <= low_bits(tones)

  if has_bit(jamming.slots, slot) { 0 } else { low_bits(tones) & ~jamming.tones }
}

pub proof fn faults_are_ones(word: [u8], heard: Grid, jamming: Jamming, slot: Int) {
  require word.size == heard.tones, 0 <= slot < heard.tones, word[slot] < heard.tones

  spec wrong =
    (heard.slots()[slot] ^ (u64(1) <<% word[slot])) & clear_cells(heard.tones, jamming, slot)

  claim faults_in_slot(word, heard, jamming, slot) == wrong.count_ones()

  wrong_cells(heard.slots()[slot], word[slot], heard.tones, jamming, slot)
  ones_are_bits(wrong, heard.tones)
  count_same(
    range_list(0, heard.tones),
    tone => is_fault(word, heard, jamming, tone, slot),
    bit => 0 <= bit < 64 and has_bit(wrong, bit),
  )
}

proof fn wrong_cells(column: u64, sent: Int, tones: ToneCount, jamming: Jamming, slot: Int) {
  require 0 <= sent < tones, 0 <= slot < tones
  claim every tone in 0..64 {
    has_bit((column ^ (u64(1) <<% sent)) & clear_cells(tones, jamming, slot), tone)
      == (tone < tones
        and not has_bit(jamming.tones, tone)
        and not has_bit(jamming.slots, slot)
        and has_bit(column, tone) != (tone == sent))
  } by bits
}

// Each slot where two codewords differ has two cells, and each of those is a fault for one of them.
// A jammed line hides at most one such cell of each codeword.
pub proof fn scores_keep_apart(a: [u8], b: [u8], heard: Grid, jamming: Jamming) {
  require uses_each_tone_once(a, heard.tones), uses_each_tone_once(b, heard.tones)
  claim count_faults(a, heard, jamming) + count_faults(b, heard, jamming)
    >= 2 * (slots_apart(a, b) - jamming.count())

  no_tone_repeats(a, heard.tones)
  no_tone_repeats(b, heard.tones)
  each_jam_hides_one_slot(a, b, heard.tones, jamming)
  each_jam_hides_one_slot(b, a, heard.tones, jamming)
  count_same(range_list(0, heard.tones), slot => a[slot] != b[slot], slot => b[slot] != a[slot])
  differences_are_faults(a, b, heard, jamming, heard.tones)
}

// The codewords differ in this slot, and the first one's cell isn't jammed.
spec fn stands_out(word: [u8], other: [u8], jamming: Jamming, slot: Int) -> Bool {
  0 <= slot < min(word.size, other.size)
    and word[slot] != other[slot]
    and not is_jammed(jamming, word[slot], slot)
}

proof fn differences_are_faults(a: [u8], b: [u8], heard: Grid, jamming: Jamming, end: Int) {
  require a.size == heard.tones, b.size == heard.tones, 0 <= end <= heard.tones
  require every tone in a { tone < heard.tones }, every tone in b { tone < heard.tones }

  spec slots = range_list(0, end)

  claim slots.sum(slot => faults_in_slot(a, heard, jamming, slot))
      + slots.sum(slot => faults_in_slot(b, heard, jamming, slot))
    >= slots.count(slot => stands_out(a, b, jamming, slot))
      + slots.count(slot => stands_out(b, a, jamming, slot))

  if end > 0 {
    last = end - 1
    differences_are_faults(a, b, heard, jamming, last)
    if a[last] != b[last] {
      two_cells(a, heard, jamming, last, a[last], b[last], heard.tones)
      two_cells(b, heard, jamming, last, a[last], b[last], heard.tones)
      unfold faults_in_slot(a, heard, jamming, last)
      unfold faults_in_slot(b, heard, jamming, last)
    }
  }
}

proof fn two_cells(
  word: [u8],
  heard: Grid,
  jamming: Jamming,
  slot: Int,
  one: Int,
  other: Int,
  end: Int,
) {
  require one >= 0, other >= 0, one != other, end >= 0
  claim range_list(0, end).count(tone => is_fault(word, heard, jamming, tone, slot))
    >= Int(one < end and is_fault(word, heard, jamming, one, slot))
      + Int(other < end and is_fault(word, heard, jamming, other, slot))

  if end > 0 { two_cells(word, heard, jamming, slot, one, other, end - 1) }
}

pub proof fn no_tone_repeats(word: [u8], tones: Int) {
  require uses_each_tone_once(word, tones)
  claim every later in 0..word.size {
    every earlier in 0..later { word[earlier] != word[later] }
  } by {
    repeat_counts_twice(word, earlier, later, word[later])
  }
}

proof fn repeat_counts_twice(word: [u8], earlier: Int, later: Int, tone: Int) {
  require 0 <= earlier < later < word.size
  claim if word[earlier] == tone and word[later] == tone { word.count(used => used == tone) >= 2 }
}

proof fn each_jam_hides_one_slot(word: [u8], other: [u8], end: Int, jamming: Jamming) {
  require 0 <= end <= word.size, word.size == other.size, word.size <= 64
  require every tone in word { tone < 64 }
  require every later in 0..word.size {
    every earlier in 0..later { word[earlier] != word[later] }
  }

  claim range_list(0, end).count(slot => word[slot] != other[slot])
    <= range_list(0, end).count(slot => stands_out(word, other, jamming, slot)) + jamming.count()

  if end > 0 {
    last = end - 1
    rest = Jamming {
      tones: without(jamming.tones, word[last]),
      slots: without(jamming.slots, last),
    }

    clearing_a_bit(jamming.tones, word[last])
    clearing_a_bit(jamming.slots, last)
    each_jam_hides_one_slot(word, other, last, rest)
    count_same(
      range_list(0, last),
      slot => stands_out(word, other, jamming, slot),
      slot => stands_out(word, other, rest, slot),
    )
  }
}

// A codeword with fewer faults than the distance that the jamming leaves is the nearest.
pub proof fn near_enough_is_best(code: Codewords, command: Int, heard: Grid, jamming: Jamming) {
  require heard.tones == code.tones, 0 <= command < code.words.size
  require count_faults(code.words[command], heard, jamming) + jamming.count() < code.distance
  claim fits_best(code.words, command, heard, jamming)

  prove every other in 0..code.words.size {
    other == command
      or count_faults(code.words[command], heard, jamming)
        < count_faults(code.words[other], heard, jamming)
  } by {
    scores_keep_apart(
      code.words[min(command, other)],
      code.words[max(command, other)],
      heard,
      jamming,
    )
  }
}

// The jamming that a grid shows is only ever in lines that are full.
pub proof fn jammed_cells_are_heard(heard: Grid) { claim are_full(heard, heard.jamming()) }

pub proof fn faults_are_missing_or_stray(word: [u8], heard: Grid, lines: Jamming) {
  require word.size == heard.tones, every tone in word { tone < heard.tones }
  require are_full(heard, lines)
  claim count_faults(word, heard, lines)
    == count_missing(word, heard) + count_stray(word, heard, lines)

  faults_split(word, heard, lines, heard.tones)
}

proof fn faults_split(word: [u8], heard: Grid, jamming: Jamming, end: Int) {
  require word.size == heard.tones, 0 <= end <= word.size
  require every slot, tone in word {
    tone < heard.tones and (is_heard(heard, tone, slot) or not is_jammed(jamming, tone, slot))
  }

  spec slots = range_list(0, end)
  spec tones = range_list(0, heard.tones)

  claim slots.sum(slot => faults_in_slot(word, heard, jamming, slot))
    == slots.count(slot => not is_heard(heard, word[slot], slot))
      + slots.sum(slot => tones.count(tone => is_stray(word, heard, jamming, tone, slot)))

  if end > 0 {
    last = end - 1
    faults_split(word, heard, jamming, last)
    count_differs_at(
      tones,
      word[last],
      tone => is_fault(word, heard, jamming, tone, last),
      tone => is_stray(word, heard, jamming, tone, last),
    )
    unfold faults_in_slot(word, heard, jamming, last)
  }
}

pub proof fn no_faults(word: [u8], heard: Grid, jamming: Jamming) {
  claim (count_faults(word, heard, jamming) == 0) == every slot in 0..heard.tones {
    every tone in 0..heard.tones { not is_fault(word, heard, jamming, tone, slot) }
  }

  prove every slot in 0..heard.tones {
    (faults_in_slot(word, heard, jamming, slot) == 0)
      == every tone in 0..heard.tones { not is_fault(word, heard, jamming, tone, slot) }
  }
}

// If jamming covers a codeword wherever it differs from another, it has a line for each such slot.
pub proof fn wholly_jammed_is_near(word: [u8], other: [u8], tones: ToneCount, jamming: Jamming) {
  require uses_each_tone_once(word, tones), other.size == tones
  require every slot in 0..tones {
    word[slot] == other[slot] or is_jammed(jamming, word[slot], slot)
  }

  claim slots_apart(word, other) <= jamming.count()

  no_tone_repeats(word, tones)
  each_jam_hides_one_slot(word, other, tones, jamming)
  count_range(range_list(0, tones), slot => stands_out(word, other, jamming, slot))
}

pub spec fn slot_of(word: [u8], tone: Int, tones: Int) -> Int {
  require uses_each_tone_once(word, tones), 0 <= tone < tones
  claim 0 <= result < tones and word[result] == tone

  word.find_where(used => used == tone) else 0
}
