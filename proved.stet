// The rules in NOTES.md that take several calls. This file is only here for its proofs, and users
// can't import it.
import ./codewords { slots_apart, uses_each_tone_once }
import ./fit {
  count_faults, is_fault, is_jammed, jammed_cells_are_heard, no_faults, wholly_jammed_is_near,
  no_tone_repeats, slot_of, without, clearing_a_bit,
}
import ./grid { Grid, Jamming, has_bit }
import ./mains { Codebook, Decoded }

part proofs/jamming

// Rules 1 and 2.
pub proof fn codewords_keep_both_rules(book: Codebook, command: Size, other: Size) {
  require command < book.commands(), other < book.commands()
  claim uses_each_tone_once(book.codeword(command), book.tones())
  claim if other != command {
    slots_apart(book.codeword(command), book.codeword(other)) >= book.distance()
  }
}

// Sends a command under any jamming, with nothing else wrong.
pub fn send_through(book: Codebook, command: Size, jamming: Jamming) -> Decoded {
  require command < book.commands()

  // Rule 3: less jamming than the distance is survived.
  claim if jamming.count() < book.distance() { result is :exact(got) and got.command == command }

  // Rule 5: however heavy it is, no other command comes out.
  claim result is :undecodable(_) or (result is :exact(got) and got.command == command)

  // Rule 6: with fewer jammed lines than tones, I'm told of just those in the frame.
  claim if 2 < book.tones() and jamming.count() < book.tones() {
    every line in 0..64 {
      has_bit(reported(result).tones, line)
          == (line < book.tones() and has_bit(jamming.tones, line))
        and has_bit(reported(result).slots, line)
          == (line < book.tones() and has_bit(jamming.slots, line))
    }
  }

  claim if result is :exact(got) {
    got.interference.missing == 0 and got.interference.stray == 0
  }

  var heard = book.encode(command)
  heard.jam(jamming)
  proof codewords_keep_both_rules(book, command, command)
  proof sent_has_no_faults(book.codeword(command), heard, jamming)
  proof if jamming.count() < book.distance() { sent_fits_best(book, command, heard, jamming) }
  proof if 2 < book.tones() and jamming.count() < book.tones() {
    light_jamming_shows(book.codeword(command), heard, jamming)
  }

  book.decode(heard)
}

spec fn reported(decoded: Decoded) -> Jamming {
  match decoded {
    :exact(got) | :nearest(got) => got.interference.jamming
    :undecodable(jamming) => jamming
  }
}
