// A plain decoder, written from SPEC.md's words. It looks at one cell at a time, and uses the
// package only to read a codeword or a cell.
import ./mains { Codebook, Decoded, Grid, Interference, Jamming, Reception }

pub fn plain_decode(book: Codebook, heard: Grid) -> Decoded {
  lines = List.filled_by(heard.tones, line => line)
  var whines = lines.filter(tone => lines.all(slot => heard.has(tone, slot)))
  var clicks = lines.filter(slot => lines.all(tone => heard.has(tone, slot)))

  // The signal itself fills a line that crosses the only clear one.
  if clicks.size == lines.size - 1 and whines.size == 1 { whines.clear() }
  if whines.size == lines.size - 1 and clicks.size == 1 { clicks.clear() }
  jamming = Jamming { tones: mask_of(whines), slots: mask_of(clicks) }

  clear_tones = lines.filter(tone => not whines.has(tone))
  clear_slots = lines.filter(slot => not clicks.has(slot))
  candidates = List.filled_by(book.commands(), command => {
    var interference = Interference { jamming }
    for slot in clear_slots {
      sent = book.codeword(command)[slot]
      for tone in clear_tones {
        if tone == sent and not heard.has(tone, slot) { interference.missing += 1 }
        if tone != sent and heard.has(tone, slot) { interference.stray += 1 }
      }
    }

    Reception { command, interference }
  })

  fewest = candidates.map(faults_of).min() else panic("a codebook is never empty")
  [winner] = candidates.filter(each => faults_of(each) == fewest) else return :undecodable(jamming)
  if fewest == 0 { :exact(winner) } else { :nearest(winner) }
}

fn faults_of(reception: Reception) -> Int {
  reception.interference.missing + reception.interference.stray
}

pub fn mask_of(lines: [Int]) -> u64 {
  var mask: u64 = 0
  for line in lines { mask |= u64(1) << line }
  mask
}
