// Listens to a wire a slot at a time, and reports the messages on it.
import ./bits { has_bit, low_bits, ones_are_bits }
import ./fit { count_faults, count_missing, count_stray, is_heard, is_jammed }
import ./grid { Grid, Jamming, SlotError }
import ./mains { Codebook, Interference }
import ./marker { frame_start, has_marker, message_size, shows_marker }

part proofs/receiver

// `first_slot` is the number of the message's first slot. Clicks are numbered from the start of its
// frame, which is the slots that hold the codeword.
pub data Delivery { first_slot: Int, command: Size, interference: Interference }
pub data Loss { first_slot: Int, jamming: Jamming }

// - delivered: a command to act on.
// - garbled: a marker was found, but its frame is too damaged or too little heard to trust, or has
//   a command that the codebook lacks.
pub type Report = delivered(Delivery) | garbled(Loss)

Report is Shown {
  fn text(self) -> Text {
    match self {
      :delivered(got) => "command {got.command} at slot {got.first_slot} ({got.interference})"
      :garbled(lost) => "garbled at slot {lost.first_slot} ({lost.jamming})"
    }
  }
}

// Bit t of `ignored` is set if tone t is ignored. `latest` has the last slots that were heard since
// any refusal, oldest first, and no more than a message has. The ignored tones are set in all of
// them, so the marker and the decoder leave those out, as they do a whine.
pub type Receiver {
  internal readonly book: Codebook,
  internal readonly ignored: u64 = 0,
  internal readonly latest: List<u64> = [],
  internal readonly slots_heard: Int = 0,
}
  claim @latest.size <= min(@slots_heard, 3 * @book.tones() + 2)
  claim @ignored <= low_bits(@book.tones()) and @ignored.count_ones() <= @book.tones() - 2
  claim every slot in @latest {
    slot <= low_bits(@book.tones()) and (slot | @ignored) == slot
  }

pub fn Receiver.new(take book: Codebook) -> Receiver {
  claim identical(result.book, book) and result.slots_heard == 0 and result.ignored == 0

  Receiver { book }
}

// no_such_tone has the first tone in the list that the codebook doesn't have.
pub type IgnoreError = no_such_tone(Int) | too_few_left

IgnoreError is Shown {
  fn text(self) -> Text {
    match self {
      :no_such_tone(tone) => "tone {tone} can't be ignored, since it isn't in use"
      :too_few_left => "a receiver needs at least two tones that it doesn't ignore"
    }
  }
}

// Makes a receiver that judges by the other tones, whatever is heard on these. Each of them uses up
// one of the distance, as a whine does.
pub fn Receiver.ignoring(take book: Codebook, tones: [Int]) -> Receiver fails IgnoreError {
  spec n = (old book).tones()
  spec left = range_list(0, n).count(tone => not tones.has(tone))

  claim succeeds == (left >= 2 and every tone in tones { 0 <= tone < n })
  claim if fails :no_such_tone(tone) { tones.has(tone) and not (0 <= tone < n) }
  claim if fails :too_few_left { left < 2 }
  claim if succeeds {
    identical(result.book, book)
      and result.slots_heard == 0
      and every tone in 0..64 { has_bit(result.ignored, tone) == tones.has(tone) }
  }

  var ignored: u64 = 0
  for at, tone in tones {
    invariant ignored <= low_bits(n) and every done in tones[..at] { 0 <= done < n }
    invariant every bit in 0..64 { has_bit(ignored, bit) == tones[..at].has(bit) }

    if not (0 <= tone < book.tones()) { fail :no_such_tone(tone) }
    ignored |= u64(1) << tone
  }

  proof tones_left(ignored, tones, n)
  if book.tones() - ignored.count_ones() < 2 { fail :too_few_left }
  Receiver { book, ignored }
}

// Takes the next slot, with bit t set if tone t was heard. Reports the message that ends with it,
// if there is one. After a refusal, nothing is reported until a whole message's worth of slots has
// been accepted. To keep the message, pass every tone in place of a bad reading.
pub fn Receiver.hear(edit self, slot: u64) -> Report? fails SlotError {
  spec n = (old @book).tones()

  claim succeeds == (slot < 1 << n)
  claim identical(@book, old @book) and @ignored == old @ignored
  claim if fails { @slots_heard == old @slots_heard and @latest.is_empty() }
  claim if succeeds {
    @slots_heard == old @slots_heard + 1
      and @latest.size == min(old @latest.size + 1, 3 * n + 2)
      and @latest == (old @latest + [slot | @ignored])[old @latest.size + 1 - @latest.size..]
  }

  claim if succeeds {
    (result is not none) == (@latest.size == 3 * n + 2 and shows_marker(@latest, n))
  }

  claim if succeeds and result is some(report) {
    Grid.of_slots(@latest[2 * n + 2..]) returns frame
      and is_verdict(report, @book, @ignored, frame, @slots_heard - (3 * n + 2))
  }

  // Decoding's time depends on the number of commands, so it waits for a marker.
  claim if succeeds and result is none { Codebook.best_fit never called }

  tones = @book.tones()
  if slot > low_bits(tones) {
    // The caller may skip this slot, and a frame with a gap in it can read as another command.
    @latest.clear()
    fail :unknown_tone(@slots_heard)
  }

  size = message_size(tones)
  if @latest.size == size { @latest.remove(0) }
  @latest.push(slot | @ignored)
  @slots_heard += 1

  if @latest.size < size or not has_marker(@latest, tones) { return none }
  frame = Grid.of_slots(@latest[frame_start(tones)..]) catch _ { panic("each slot was checked") }
  judge(@book, @ignored, frame, @slots_heard - size)
}

fn judge(book: Codebook, ignored: u64, frame: Grid, first_slot: Int) -> Report {
  require frame.tones == book.tones()
  proved require frame.fills(ignored)
  claim never panics
  claim is_verdict(result, book, ignored, frame, first_slot)

  // An ignored tone hides as much as a whine, so it's left out with the jamming. It isn't reported.
  jamming = frame.jamming_besides(ignored)
  left_out = Jamming { ..jamming, tones: jamming.tones | ignored }
  garbled = Report.garbled(Loss { first_slot, jamming })

  // If those lines alone are too much damage, there's no need to score the codewords.
  if not is_light_damage(book, left_out.count()) { return garbled }
  best = book.best_fit(frame, left_out) else return garbled
  if not is_light_damage(book, left_out.count() + best.faults()) { return garbled }
  if not hears_most(book.codeword(best.command), frame, left_out) { return garbled }

  interference = Interference { jamming, missing: best.missing, stray: best.stray }
  :delivered(Delivery { first_slot, command: best.command, interference })
}

// Damage that reaches the distance may hide a command that the sender has added. A lone codeword's
// distance can be over the tones, and damage that reaches those may mean that nothing was sent.
fn is_light_damage(book: Codebook, damage: Int) -> Bool {
  damage < book.distance() and damage < book.tones()
}

// A large distance lets a frame that's nearly silent pass for a command with many tones missing. So
// more than half of the codeword's tones that aren't left out have to be heard.
fn hears_most(word: [u8], frame: Grid, left_out: Jamming) -> Bool {
  proved require word.size == frame.tones, every tone in word { tone < frame.tones }
  claim result == is_mostly_heard(word, frame, left_out)

  var clear = 0, heard = 0
  for slot, tone in word {
    invariant clear == range_list(0, slot).count(done => not is_jammed(left_out, word[done], done))
    invariant heard == range_list(0, slot).count(
      done => not is_jammed(left_out, word[done], done) and is_heard(frame, word[done], done)
    )

    if has_bit(left_out.tones, tone) or has_bit(left_out.slots, slot) { continue }
    clear += 1
    heard += Int(frame.has(tone, slot))
  }

  2 * heard > clear
}

// A frame is delivered as the command that fits its other tones best, if its damage is light
// enough and most of that command is heard. The ignored tones are set throughout it, so none of
// them is missing.
pub spec fn is_verdict(
  report: Report,
  book: Codebook,
  ignored: u64,
  frame: Grid,
  first_slot: Int,
) -> Bool {
  frame.fills(ignored) and match report {
    :delivered(got) => got.first_slot == first_slot
      and is_deliverable(book, ignored, got.command, frame)
      and got.interference.jamming == frame.jamming_besides(ignored)
      and got.interference.missing == count_missing(book.codeword(got.command), frame)
      and got.interference.stray
        == count_stray(book.codeword(got.command), frame, lines_left_out(frame, ignored))
    :garbled(lost) => lost.first_slot == first_slot
      and lost.jamming == frame.jamming_besides(ignored)
      and every command in 0..book.commands() { not is_deliverable(book, ignored, command, frame) }
  }
}

pub spec fn is_deliverable(book: Codebook, ignored: u64, command: Int, frame: Grid) -> Bool {
  require frame.fills(ignored)

  if not (0 <= command < book.commands()) { return false }
  lines = lines_left_out(frame, ignored)
  faults = count_faults(book.codeword(command), frame, lines)
  lines.count() + faults < min(book.distance(), book.tones())
    and is_mostly_heard(book.codeword(command), frame, lines)
    and every other in 0..book.commands() {
      other == command or faults < count_faults(book.codeword(other), frame, lines)
    }
}

// More than half of the codeword's clear tones, which are those outside these lines, are heard in
// their own slots.
pub spec fn is_mostly_heard(word: [u8], frame: Grid, lines: Jamming) -> Bool {
  slots = range_list(0, word.size)
  clear = slots.count(slot => not is_jammed(lines, word[slot], slot))
  heard = slots.count(
    slot => not is_jammed(lines, word[slot], slot) and is_heard(frame, word[slot], slot)
  )
  2 * heard > clear
}

// The ignored tones, and the lines that are jammed.
pub spec fn lines_left_out(frame: Grid, ignored: u64) -> Jamming {
  require frame.fills(ignored)

  jamming = frame.jamming_besides(ignored)
  Jamming { ..jamming, tones: jamming.tones | ignored }
}
