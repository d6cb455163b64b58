// Scores every codeword against a grid. A codeword's faults are the cells, outside the jammed rows
// and columns, where the grid differs from it. The best one has the fewest.
import ./codewords { Codewords }
import ./grid { Grid, Jamming, ToneCount, has_bit, low_bits, max_tones }

// Each codeword's grid is packed into `width` machine words, with as many whole slots in each as
// fit. Up to 8 tones take one word, and 16 take four.
pub type Scorer { tones: ToneCount, slots_per_word: Size, width: Size, packed: List<u64> }

pub data Best { command: Size, faults: Int }

pub fn Scorer.new(code: Codewords) -> Scorer {
  slots_per_word = 64 / code.tones
  width = code.tones.ceil_div(slots_per_word)
  var scorer = Scorer { tones: code.tones, slots_per_word, width, packed: [] }
  for word in code.words {
    cells = scorer.pack(slot => u64(1) << word[slot])
    scorer.packed.extend(cells[..width])
  }

  scorer
}

// Returns none if several codewords tie for the fewest faults.
pub fn Scorer.best(self, grid: Grid, jamming: Jamming) -> Best? {
  require grid.tones == @tones

  clear_tones = low_bits(@tones) & ~jamming.tones
  heard = @pack(slot => grid.slots()[slot])
  clear = @pack(slot => if has_bit(jamming.slots, slot) { 0 } else { clear_tones })

  var best = Best { command: 0, faults: Int.max_value() }, is_tied = true
  for command in 0..@packed.size / @width {
    var faults = 0
    for at in 0..@width {
      faults += ((@packed[command * @width + at] ^ heard[at]) & clear[at]).count_ones()
    }

    if faults <= best.faults {
      is_tied = faults == best.faults
      best = Best { command, faults }
    }
  }

  if is_tied { none } else { best }
}

fn Scorer.pack(self, column: fn(Int) -> u64) -> [u64; max_tones] {
  var cells = [u64(0); max_tones]
  for slot in 0..@tones {
    cells[slot / @slots_per_word] |= column(slot) << (slot % @slots_per_word * @tones)
  }

  cells
}
