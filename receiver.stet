// Listens to a wire a slot at a time, and reports the messages on it.
import ./fit { faults_are_missing_or_stray }
import ./grid { Grid, Jamming, SlotError, low_bits }
import ./mains { Codebook, Interference, Reception }
import ./marker { frame_start, has_marker, message_size, shows_marker }

// `first_slot` is the number of the message's first slot. Clicks are numbered from the start of its
// frame, which is the slots that hold the codeword.
pub data Delivery { first_slot: Int, command: Size, interference: Interference }
pub data Loss { first_slot: Int, jamming: Jamming }

// - delivered: a command to act on.
// - garbled: a marker was found, but its frame is too damaged to trust, or has a command that the
//   codebook lacks.
pub type Report = delivered(Delivery) | garbled(Loss)

Report is Shown {
  fn text(self) -> Text {
    match self {
      :delivered(got) => "command {got.command} at slot {got.first_slot} ({got.interference})"
      :garbled(lost) => "garbled at slot {lost.first_slot} ({lost.jamming})"
    }
  }
}

// Bit t of `ignored` is set if tone t is ignored. `latest` has the last slots that were heard,
// oldest first, and no more than a message has. The ignored tones are set in all of them, so the
// marker and the decoder leave those out, as they do a whine.
pub type Receiver {
  internal readonly book: Codebook,
  internal readonly ignored: u64 = 0,
  internal readonly latest: List<u64> = [],
  internal readonly slots_heard: Int = 0,
}
  claim @latest.size == min(@slots_heard, 3 * @book.tones() + 2)
  claim every slot in @latest { slot <= low_bits(@book.tones()) }

pub fn Receiver.new(take book: Codebook) -> Receiver {
  claim identical(result.book, book) and result.slots_heard == 0

  Receiver { book }
}

// no_such_tone has the first tone in the list that the codebook doesn't have.
pub type IgnoreError = no_such_tone(Int) | too_few_left

IgnoreError is Shown {
  fn text(self) -> Text {
    match self {
      :no_such_tone(tone) => "tone {tone} can't be ignored, since it isn't in use"
      :too_few_left => "a receiver needs at least two tones that it doesn't ignore"
    }
  }
}

// Makes a receiver that judges by the other tones, whatever is heard on these. Each of them uses up
// one of the distance, as a whine does.
pub fn Receiver.ignoring(take book: Codebook, tones: [Int]) -> Receiver fails IgnoreError {
  var ignored: u64 = 0
  for tone in tones {
    if not (0 <= tone < book.tones()) { fail :no_such_tone(tone) }
    ignored |= u64(1) << tone
  }

  if book.tones() - ignored.count_ones() < 2 { fail :too_few_left }
  Receiver { book, ignored }
}

// Takes the next slot, with bit t set if tone t was heard. Reports the message that ends with it,
// if there is one.
pub fn Receiver.hear(edit self, slot: u64) -> Report? fails SlotError {
  spec n = (old @book).tones()

  claim succeeds == (slot < 1 << n)
  claim if fails { identical(self, old self) }
  claim if succeeds {
    identical(@book, old @book)
      and @slots_heard == old @slots_heard + 1
      and @latest == (old @latest + [slot])[old @latest.size + 1 - @latest.size..]
  }

  claim if succeeds {
    (result is not none) == (@slots_heard >= 3 * n + 2 and shows_marker(@latest, n))
  }

  claim if succeeds and result is some(report) {
    Grid.of_slots(@latest[2 * n + 2..]) returns frame
      and is_verdict(report, @book, frame, @slots_heard - (3 * n + 2))
  }

  // Decoding's time depends on the number of commands, so it waits for a marker.
  claim if succeeds and result is none { Codebook.decode never called }

  tones = @book.tones()
  if slot > low_bits(tones) { fail :unknown_tone(@slots_heard) }

  size = message_size(tones)
  if @latest.size == size { @latest.remove(0) }
  @latest.push(slot | @ignored)
  @slots_heard += 1

  if @latest.size < size or not has_marker(@latest, tones) { return none }
  frame = Grid.of_slots(@latest[frame_start(tones)..]) catch _ { panic("each slot was checked") }
  judge(@book, @ignored, frame, @slots_heard - size)
}

fn judge(book: Codebook, ignored: u64, frame: Grid, first_slot: Int) -> Report {
  require frame.tones == book.tones()
  claim never panics
  claim is_verdict(result, book, frame, first_slot)

  jamming = frame.jamming_besides(ignored)
  if book.decode(frame) is :exact(got) | :nearest(got) {
    proof faults_are_missing_or_stray(book.codeword(got.command), frame)
    interference = Interference { ..got.interference, jamming }
    if is_trusted(book, ignored, interference) {
      return :delivered(Delivery { first_slot, command: got.command, interference })
    }
  }

  :garbled(Loss { first_slot, jamming })
}

// Damage that reaches the distance may hide a command that the sender has added. A lone codeword's
// distance can be over the tones, and damage that reaches those may mean that nothing was sent. An
// ignored tone hides as much as a whine, so it counts though it isn't reported.
fn is_trusted(book: Codebook, ignored: u64, interference: Interference) -> Bool {
  lines = ignored.count_ones() + interference.jamming.count()
  damage = lines + interference.missing + interference.stray
  damage < book.distance() and damage < book.tones()
}

// A frame is delivered as the command that fits it best, if its damage is light enough.
pub spec fn is_verdict(report: Report, book: Codebook, frame: Grid, first_slot: Int) -> Bool {
  match report {
    :delivered(got) => got.first_slot == first_slot
      and book.is_reception(
        Reception { command: got.command, interference: got.interference },
        frame,
      )
      and is_deliverable(book, got.command, frame)
    :garbled(lost) => lost.first_slot == first_slot
      and lost.jamming == frame.jamming()
      and every command in 0..book.commands() { not is_deliverable(book, command, frame) }
  }
}

pub spec fn is_deliverable(book: Codebook, command: Int, frame: Grid) -> Bool {
  book.fits_best(command, frame)
    and frame.jamming().count() + book.faults(command, frame) < min(book.distance(), book.tones())
}
