// Listens to a wire a slot at a time, and reports the messages on it.
import ./grid { Grid, Jamming, SlotError, low_bits }
import ./mains { Codebook, Interference }
import ./marker { frame_start, has_marker, message_size }

// `first_slot` is the number of the message's first slot. Clicks are numbered from the start of its
// frame, which is the slots that hold the codeword.
pub data Delivery { first_slot: Int, command: Size, interference: Interference }
pub data Loss { first_slot: Int, jamming: Jamming }

// - delivered: a command to act on.
// - garbled: a marker was found, but its frame is too damaged to trust, or has a command that the
//   codebook lacks.
pub type Report = delivered(Delivery) | garbled(Loss)

Report is Shown {
  fn text(self) -> Text {
    match self {
      :delivered(got) => "command {got.command} at slot {got.first_slot} ({got.interference})"
      :garbled(lost) => "garbled at slot {lost.first_slot} ({lost.jamming})"
    }
  }
}

// `latest` has the last slots that were heard, oldest first, and no more than a message has.
pub type Receiver { book: Codebook, latest: List<u64> = [], slots_heard: Int = 0 }

pub fn Receiver.new(take book: Codebook) -> Receiver { Receiver { book } }

// Takes the next slot, with bit t set if tone t was heard. Reports the message that ends with it,
// if there is one.
pub fn Receiver.hear(edit self, slot: u64) -> Report? fails SlotError {
  tones = @book.tones()
  if slot > low_bits(tones) { fail :unknown_tone(@slots_heard) }

  size = message_size(tones)
  if @latest.size == size { @latest.remove(0) }
  @latest.push(slot)
  @slots_heard += 1

  if @latest.size < size or not has_marker(@latest, tones) { return none }
  frame = Grid.of_slots(@latest[frame_start(tones)..]) catch _ { panic("each slot was checked") }
  judge(@book, frame, @slots_heard - size)
}

fn judge(book: Codebook, frame: Grid, first_slot: Int) -> Report {
  match book.decode(frame) {
    :exact(got) | :nearest(got) if is_trusted(book, got.interference) =>
      :delivered(Delivery { first_slot, command: got.command, interference: got.interference })
    :exact(got) | :nearest(got) => :garbled(Loss { first_slot, jamming: got.interference.jamming })
    :undecodable(jamming) => :garbled(Loss { first_slot, jamming })
  }
}

// Damage that reaches the distance may hide a command that the sender has added. A lone codeword's
// distance can be over the tones, and damage that reaches those may mean that nothing was sent.
fn is_trusted(book: Codebook, interference: Interference) -> Bool {
  damage = interference.jamming.count() + interference.missing + interference.stray
  damage < book.distance() and damage < book.tones()
}
