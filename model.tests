// A plain decoder and receiver, written from the words of SPEC.md, README.md and NOTES.md. They
// look at one cell at a time, and use the package only to read a codeword or a cell.
import ./mains { Codebook, Decoded, Delivery, Grid, Interference, Jamming, Loss, Reception, Report }

pub fn plain_decode(book: Codebook, heard: Grid, ignored: [Int] = []) -> Decoded {
  lines = List.filled_by(heard.tones, line => line)
  tones = lines.filter(tone => not ignored.has(tone))
  var whines = tones.filter(tone => lines.all(slot => heard.has(tone, slot)))
  var clicks = lines.filter(slot => tones.all(tone => heard.has(tone, slot)))

  // The signal itself fills a line that crosses the only clear one.
  if clicks.size == lines.size - 1 and whines.size == 1 { whines.clear() }
  if whines.size == tones.size - 1 and clicks.size == 1 { clicks.clear() }
  jamming = Jamming { tones: mask_of(whines), slots: mask_of(clicks) }

  clear_tones = tones.filter(tone => not whines.has(tone))
  clear_slots = lines.filter(slot => not clicks.has(slot))
  candidates = List.filled_by(book.commands(), command => {
    var interference = Interference { jamming }
    for slot in clear_slots {
      sent = book.codeword(command)[slot]
      for tone in clear_tones {
        if tone == sent and not heard.has(tone, slot) { interference.missing += 1 }
        if tone != sent and heard.has(tone, slot) { interference.stray += 1 }
      }
    }

    Reception { command, interference }
  })

  fewest = candidates.map(faults_of).min() else panic("a codebook is never empty")
  [winner] = candidates.filter(each => faults_of(each) == fewest) else return :undecodable(jamming)
  if fewest == 0 { :exact(winner) } else { :nearest(winner) }
}

// Says what a receiver reports after the last of these slots, which are those that it accepted. If
// it has refused any, `refused_at` is how many it had accepted by the last refusal.
pub fn plain_report(
  book: Codebook,
  slots: [u64],
  ignored: [Int] = [],
  refused_at: Size = 0,
) -> Report? {
  n = book.tones()
  first_slot = slots.size - (3 * n + 2)
  if first_slot < refused_at { return none }

  message = slots[first_slot..]
  lines = List.filled_by(n, line => line)
  tones = lines.filter(tone => not ignored.has(tone))
  usable = tones.filter(tone => {
    not message.all(slot => is_in(slot, tone))
      and not marker_slots(message, tone).any(slot => tones.all(other => is_in(slot, other)))
  })

  in_both = usable.count(tone => marker_slots(message, tone).all(slot => is_in(slot, tone)))
  if in_both < 2 or in_both <= usable.size - in_both { return none }

  frame = Grid.of_slots(message.last_items(n)) catch _ { panic("a slot is too wide") }
  match plain_decode(book, frame, ignored) {
    :undecodable(jamming) => :garbled(Loss { first_slot, jamming })
    :exact(got) | :nearest(got) => {
      jamming = got.interference.jamming
      left_out = lines.count(line => ignored.has(line) or is_in(jamming.tones, line))
        + lines.count(line => is_in(jamming.slots, line))
      word = book.codeword(got.command)
      clear = lines.filter(slot => {
        not ignored.has(word[slot])
          and not is_in(jamming.tones, word[slot])
          and not is_in(jamming.slots, slot)
      })

      heard = clear.count(slot => frame.has(word[slot], slot))
      if left_out + faults_of(got) >= min(book.distance(), n) or heard <= clear.size - heard {
        return :garbled(Loss { first_slot, jamming })
      }

      :delivered(Delivery { first_slot, command: got.command, interference: got.interference })
    }
  }
}

fn marker_slots(message: [u64], tone: Int) -> [u64] { message[1..][2 * tone..][..2] }

fn is_in(mask: u64, line: Int) -> Bool { (mask & (u64(1) << line)) != 0 }

fn faults_of(reception: Reception) -> Int {
  reception.interference.missing + reception.interference.stray
}

pub fn mask_of(lines: [Int]) -> u64 {
  var mask: u64 = 0
  for line in lines { mask |= u64(1) << line }
  mask
}
