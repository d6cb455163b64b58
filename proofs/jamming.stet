// What the decoder sees in a grid that is one codeword plus jamming.
part of proved_frames

pub spec fn is_word_under(word: [u8], heard: Grid, jamming: Jamming) -> Bool {
  uses_each_tone_once(word, heard.tones) and every tone in 0..heard.tones {
    every slot in 0..heard.tones {
      heard.has(tone, slot) == (word[slot] == tone or is_jammed(jamming, tone, slot))
    }
  }
}

// A jammed line that the grid doesn't show has just one cell outside the lines that it does show,
// and the codeword has that cell.
pub proof fn sent_has_no_faults(word: [u8], heard: Grid, jamming: Jamming) {
  require is_word_under(word, heard, jamming)
  claim count_faults(word, heard, heard.jamming()) == 0

  prove every slot in 0..heard.tones {
    every tone in 0..heard.tones { not is_fault(word, heard, heard.jamming(), tone, slot) }
  } by {
    if has_bit(jamming.tones, tone) { whine_is_discounted(word, heard, jamming, tone, slot) }
    if has_bit(jamming.slots, slot) { click_is_discounted(word, heard, jamming, tone, slot) }
  }

  no_faults(word, heard, heard.jamming())
}

proof fn whine_is_discounted(word: [u8], heard: Grid, jamming: Jamming, tone: Int, slot: Int) {
  require is_word_under(word, heard, jamming), 0 <= tone < heard.tones, 0 <= slot < heard.tones
  require has_bit(jamming.tones, tone)
  claim word[slot] == tone or heard.shows_whine(tone) or heard.shows_click(slot)

  prove every clear in 0..heard.tones {
    if heard.is_alone_in_column(tone, clear) { word[slot] == tone or heard.shows_click(slot) }
  } by {
    prove heard.has(word[clear], clear)
    if slot != clear { lone_tone_leaves_clicks(heard, 0, tone, clear, slot) }
  }
}

// One of the first three lines, and neither of these.
spec fn third(one: Int, other: Int) -> Int {
  claim 0 <= result < 3 and result != one and result != other

  if one != 0 and other != 0 { 0 } else if one != 1 and other != 1 { 1 } else { 2 }
}

pub proof fn lone_tone_leaves_clicks(heard: Grid, ignored: u64, tone: Int, clear: Int, slot: Int) {
  require 0 <= tone < heard.tones, 0 <= clear < heard.tones, 0 <= slot < heard.tones, slot != clear
  require heard.fills(ignored), heard.is_alone_besides(ignored, tone, clear)
  claim heard.shows_click(slot)

  if heard.tones > 2 {
    prove every row in 0..heard.tones { not heard.is_alone_in_row(row, slot) } by {
      prove heard.has(row, third(clear, slot))
    }
  }
}

proof fn click_is_discounted(word: [u8], heard: Grid, jamming: Jamming, tone: Int, slot: Int) {
  require is_word_under(word, heard, jamming), 0 <= tone < heard.tones, 0 <= slot < heard.tones
  require has_bit(jamming.slots, slot)
  claim word[slot] == tone or heard.shows_whine(tone) or heard.shows_click(slot)

  if heard.tones > 2 {
    prove every clear in 0..heard.tones {
      if heard.is_alone_in_row(clear, slot) { word[slot] == tone or heard.shows_whine(tone) }
    } by {
      prove heard.has(clear, slot_of(word, clear, heard.tones))
      if tone != clear { lone_slot_leaves_whines(heard, clear, slot, tone) }
    }
  }
}

proof fn lone_slot_leaves_whines(heard: Grid, clear: Int, slot: Int, tone: Int) {
  require 0 <= tone < heard.tones, 0 <= clear < heard.tones, 0 <= slot < heard.tones, tone != clear
  require heard.tones > 2, heard.is_alone_in_row(clear, slot)
  claim heard.shows_whine(tone)

  prove every column in 0..heard.tones { not heard.is_alone_in_column(tone, column) } by {
    prove heard.has(third(clear, tone), column)
  }
}

// A rival with no faults would be all heard, and that takes as much jamming as the distance.
pub proof fn sent_fits_best(book: Codebook, command: Size, heard: Grid, jamming: Jamming) {
  require command < book.commands(), heard.tones == book.tones(), jamming.count() < book.distance()
  require is_word_under(book.codeword(command), heard, jamming), book.faults(command, heard) == 0
  claim book.fits_best(command, heard)

  prove every other in 0..book.commands() { other == command or book.faults(other, heard) > 0 } by {
    rival_has_faults(book.codeword(other), book.codeword(command), heard, jamming)
  }
}

proof fn rival_has_faults(rival: [u8], word: [u8], heard: Grid, jamming: Jamming) {
  require is_word_under(word, heard, jamming), uses_each_tone_once(rival, heard.tones)
  claim count_faults(rival, heard, heard.jamming()) > 0
    or slots_apart(rival, word) <= jamming.count()

  if count_faults(rival, heard, heard.jamming()) == 0 {
    no_faults(rival, heard, heard.jamming())
    jammed_cells_are_heard(heard)

    wholly_jammed_is_near(rival, word, heard.tones, jamming)
  }
}

proof fn light_jamming_shows(word: [u8], heard: Grid, jamming: Jamming) {
  require is_word_under(word, heard, jamming), 2 < heard.tones, jamming.count() < heard.tones
  claim every tone in 0..heard.tones {
    heard.shows_whine(tone) == has_bit(jamming.tones, tone)
  } by {
    light_whine_shows(word, heard, jamming, tone)
  }

  claim every slot in 0..heard.tones {
    heard.shows_click(slot) == has_bit(jamming.slots, slot)
  } by {
    light_click_shows(word, heard, jamming, slot)
  }
}

// A line is full without being jammed only if all of the jamming runs across it.
pub proof fn row_filled_by_clicks(word: [u8], heard: Grid, jamming: Jamming, tone: Int) {
  require is_word_under(word, heard, jamming), jamming.count() < heard.tones
  require heard.is_full_row(tone), not has_bit(jamming.tones, tone)

  spec sent = slot_of(word, tone, heard.tones)

  claim jamming.tones.count_ones() == 0
    and every slot in 0..heard.tones { has_bit(jamming.slots, slot) == (slot != sent) }

  no_tone_repeats(word, heard.tones)

  nearly_full_mask(jamming.slots, sent, heard.tones)
}

proof fn column_filled_by_whines(word: [u8], heard: Grid, jamming: Jamming, slot: Int) {
  require is_word_under(word, heard, jamming), jamming.count() < heard.tones
  require heard.is_full_column(slot), not has_bit(jamming.slots, slot)
  claim jamming.slots.count_ones() == 0
    and every tone in 0..heard.tones { has_bit(jamming.tones, tone) == (tone != word[slot]) }

  nearly_full_mask(jamming.tones, word[slot], heard.tones)
}

proof fn light_whine_shows(word: [u8], heard: Grid, jamming: Jamming, tone: Int) {
  require is_word_under(word, heard, jamming),
    2 < heard.tones,
    jamming.count() < heard.tones,
    0 <= tone < heard.tones
  claim heard.shows_whine(tone) == has_bit(jamming.tones, tone)

  some_bit(jamming.tones)
  if has_bit(jamming.tones, tone) {
    prove every clear in 0..heard.tones { not heard.is_alone_in_column(tone, clear) } by {
      if heard.is_alone_in_column(tone, clear) {
        prove every slot in 0..heard.tones { slot == clear or has_bit(jamming.slots, slot) } by {
          prove heard.has(third(tone, word[slot]), slot) or slot == clear
        }

        nearly_full_mask(jamming.slots, clear, heard.tones)
      }
    }
  } else if heard.is_full_row(tone) {
    row_filled_by_clicks(word, heard, jamming, tone)
    prove heard.is_alone_in_column(tone, slot_of(word, tone, heard.tones))
  }
}

proof fn light_click_shows(word: [u8], heard: Grid, jamming: Jamming, slot: Int) {
  require is_word_under(word, heard, jamming),
    2 < heard.tones,
    jamming.count() < heard.tones,
    0 <= slot < heard.tones
  claim heard.shows_click(slot) == has_bit(jamming.slots, slot)

  some_bit(jamming.slots)
  no_tone_repeats(word, heard.tones)
  if has_bit(jamming.slots, slot) {
    prove every clear in 0..heard.tones { not heard.is_alone_in_row(clear, slot) } by {
      if heard.is_alone_in_row(clear, slot) {
        prove every tone in 0..heard.tones { tone == clear or has_bit(jamming.tones, tone) } by {
          prove heard.has(tone, third(slot, slot_of(word, tone, heard.tones))) or tone == clear
        }

        nearly_full_mask(jamming.tones, clear, heard.tones)
      }
    }
  } else if heard.is_full_column(slot) {
    column_filled_by_whines(word, heard, jamming, slot)
    prove heard.is_alone_in_row(word[slot], slot)
  }
}

// If a grid of jamming alone has all of a codeword, there's a jammed line for each of its slots.
proof fn made_up_by_jamming(word: [u8], heard: Grid, jamming: Jamming) {
  require uses_each_tone_once(word, heard.tones), count_faults(word, heard, heard.jamming()) == 0
  require every tone in 0..heard.tones {
    every slot in 0..heard.tones { heard.has(tone, slot) == is_jammed(jamming, tone, slot) }
  }

  claim jamming.count() >= heard.tones
  claim heard.jamming().count() >= heard.tones - 1

  no_faults(word, heard, heard.jamming())
  jammed_cells_are_heard(heard)
  cover_takes_all_lines(word, heard.tones, jamming)

  if every slot in 0..heard.tones { is_jammed(heard.jamming(), word[slot], slot) } {
    cover_takes_all_lines(word, heard.tones, heard.jamming())
  } else {
    prove every slot in 0..heard.tones {
      is_jammed(heard.jamming(), word[slot], slot) or heard.jamming().count() >= heard.tones - 1
    } by {
      hidden_line_is_the_last(heard, word[slot], slot)
    }
  }
}

pub proof fn cover_takes_all_lines(word: [u8], tones: ToneCount, jamming: Jamming) {
  require uses_each_tone_once(word, tones)
  require every slot in 0..tones { is_jammed(jamming, word[slot], slot) }
  claim jamming.count() >= tones

  // No codeword has tone 255, so this differs from it in every slot.
  spec unlike = word.map(_ => u8(255))
  wholly_jammed_is_near(word, unlike, tones, jamming)
}

// A full line is left out of the report only if all but one of the lines across it are in it.
proof fn hidden_line_is_the_last(heard: Grid, tone: Int, slot: Int) {
  require 0 <= tone < heard.tones, 0 <= slot < heard.tones
  require heard.is_full_row(tone) or heard.is_full_column(slot)
  claim is_jammed(heard.jamming(), tone, slot) or heard.jamming().count() >= heard.tones - 1

  spec shown = heard.jamming()
  prove every clear in 0..heard.tones {
    if heard.is_alone_in_column(tone, clear) { shown.count() >= heard.tones - 1 }
  } by {
    prove every other in 0..heard.tones { other == clear or has_bit(shown.slots, other) } by {
      if other != clear { lone_tone_leaves_clicks(heard, 0, tone, clear, other) }
    }

    nearly_full_mask(shown.slots, clear, heard.tones)
  }

  prove every clear in 0..heard.tones {
    if heard.tones > 2 and heard.is_alone_in_row(clear, slot) { shown.count() >= heard.tones - 1 }
  } by {
    prove every other in 0..heard.tones { other == clear or has_bit(shown.tones, other) } by {
      if other != clear { lone_slot_leaves_whines(heard, clear, slot, other) }
    }

    nearly_full_mask(shown.tones, clear, heard.tones)
  }
}
