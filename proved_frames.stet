// The rules in NOTES.md on codewords and single frames, which are 1 to 6 and 8.
import ./bits { has_bit, nearly_full_mask, ones_are_bits, some_bit }
import ./codewords { slots_apart, uses_each_tone_once }
import ./fit {
  count_faults, is_fault, is_jammed, jammed_cells_are_heard, no_faults, no_tone_repeats, slot_of,
  wholly_jammed_is_near,
}
import ./grid { Grid, Jamming, ToneCount }
import ./mains { Codebook, Decoded }

part proofs/jamming

// Rules 1 and 2.
pub proof fn codewords_keep_both_rules(book: Codebook, command: Size, other: Size) {
  require command < book.commands(), other < book.commands()
  claim uses_each_tone_once(book.codeword(command), book.tones())
  claim if other != command {
    slots_apart(book.codeword(command), book.codeword(other)) >= book.distance()
  }
}

// The decoder uses this count too, so a slip in it could loosen rule 3 and keep it proved.
pub proof fn jamming_counts_its_lines(jamming: Jamming) {
  spec lines = range_list(0, 64)

  claim jamming.count()
    == lines.count(tone => has_bit(jamming.tones, tone))
      + lines.count(slot => has_bit(jamming.slots, slot))

  ones_are_bits(jamming.tones, 64)
  ones_are_bits(jamming.slots, 64)
}

// Sends a command under any jamming, with nothing else wrong.
pub fn send_through(book: Codebook, command: Size, jamming: Jamming) -> Decoded {
  require command < book.commands()

  // Rule 3: less jamming than the distance is survived.
  claim if jamming.count() < book.distance() { result is :exact(got) and got.command == command }

  // Rule 5: however heavy it is, no other command comes out.
  claim result is :undecodable(_) or (result is :exact(got) and got.command == command)

  // Rule 6: with fewer jammed lines than tones, I'm told of just those in the frame.
  claim if 2 < book.tones() and jamming.count() < book.tones() {
    every line in 0..64 {
      has_bit(reported(result).tones, line)
          == (line < book.tones() and has_bit(jamming.tones, line))
        and has_bit(reported(result).slots, line)
          == (line < book.tones() and has_bit(jamming.slots, line))
    }
  }

  claim if result is :exact(got) {
    got.interference.missing == 0 and got.interference.stray == 0
  }

  var heard = book.encode(command)
  heard.jam(jamming)
  proof sent_has_no_faults(book.codeword(command), heard, jamming)
  proof if jamming.count() < book.distance() { sent_fits_best(book, command, heard, jamming) }
  proof if 2 < book.tones() and jamming.count() < book.tones() {
    light_jamming_shows(book.codeword(command), heard, jamming)
  }

  book.decode(heard)
}

// Rule 8: when nothing is sent, fewer jammed lines than tones never pass for an exact match.
pub fn listen_while_idle(book: Codebook, jamming: Jamming) -> Decoded {
  claim if jamming.count() < book.tones() { result is not :exact(_) }

  // However heavy the jamming is, a caller can tell from the report that it might be made up.
  claim if result is :exact(got) { got.interference.jamming.count() >= book.tones() - 1 }

  var heard = Grid.silent(book.tones())
  heard.jam(jamming)
  decoded = book.decode(heard)
  proof if decoded is :exact(got) {
    made_up_by_jamming(book.codeword(got.command), heard, jamming)
  }

  decoded
}

spec fn reported(decoded: Decoded) -> Jamming {
  match decoded {
    :exact(got) | :nearest(got) => got.interference.jamming
    :undecodable(jamming) => jamming
  }
}

// Rule 4: if two commands fit equally well and none fits better, I get neither.
pub proof fn a_tie_is_undecodable(book: Codebook, heard: Grid, one: Size, other: Size) {
  require heard.tones == book.tones(), one < book.commands(), other < book.commands(), one != other
  require book.faults(one, heard) == book.faults(other, heard)
  require every command in 0..book.commands() {
    book.faults(command, heard) >= book.faults(one, heard)
  }

  claim book.decode(heard) is :undecodable(_)
}

// Rule 6, for any grid. I'm never told of jamming in a cell that was silent, and an exact match
// accounts for every cell, so noise can't pass for one unless it has all of a codeword.
pub proof fn a_report_is_true(book: Codebook, heard: Grid, tone: Size, slot: Size) {
  require heard.tones == book.tones(), tone < heard.tones, slot < heard.tones

  spec decoded = book.decode(heard)

  claim if is_jammed(reported(decoded), tone, slot) { heard.has(tone, slot) }
  claim if decoded is :exact(got) {
    heard.has(tone, slot)
      == (book.codeword(got.command)[slot] == tone
        or is_jammed(got.interference.jamming, tone, slot))
  }

  if decoded is :exact(got) {
    no_faults(book.codeword(got.command), heard, heard.jamming())
  }
}
