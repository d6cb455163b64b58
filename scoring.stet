// Scores every codeword against a grid. A codeword's faults are the cells, outside the jammed rows
// and columns, where the grid differs from it. The best one has the fewest.
import ./codewords { Codewords }
import ./grid { Grid, Jamming, ToneCount, has_bit, low_bits, max_tones }

// This many codewords are scored side by side.
const lanes = 8

// No codeword has this many faults.
const too_many: u64 = max_tones * max_tones + 1

// Each codeword's grid is packed into `width` machine words, with as many whole slots in each as
// fit. Up to 8 tones take one word, and 16 take four. Word w of command c is
// packed[c / lanes * width + w][c % lanes].
pub type Scorer {
  tones: ToneCount,
  commands: Size,
  width: Int where 1 <= it <= max_tones,
  packed: List<[u64; lanes]>,
}

pub data Best { command: Size, faults: Int }

pub fn Scorer.new(code: Codewords) -> Scorer {
  commands = code.words.size
  width = code.tones.ceil_div(64 / code.tones)
  var packed = List.filled(commands.ceil_div(lanes) * width, [u64(0); lanes])
  for command, word in code.words {
    cells = pack<max_tones>(code.tones, slot => u64(1) << word[slot])
    for at in 0..width {
      packed[command / lanes * width + at][command % lanes] = cells[at]
    }
  }

  Scorer { tones: code.tones, commands, width, packed }
}

// Returns none if several codewords tie for the fewest faults.
pub fn Scorer.best(self, grid: Grid, jamming: Jamming) -> Best? {
  require grid.tones == @tones

  // The usual widths get their own copies, which have less scratch space to clear.
  match @width {
    1 => @scan<1>(grid, jamming)
    2..=4 => @scan<4>(grid, jamming)
    else => @scan<max_tones>(grid, jamming)
  }
}

simd fn Scorer.scan<room>(self, grid: Grid, jamming: Jamming) -> Best? {
  require @width <= room

  width = if room == 1 { 1 } else { @width }
  clear_tones = low_bits(@tones) & ~jamming.tones
  heard = pack<room>(@tones, slot => grid.slots()[slot])
  clear = pack<room>(@tones, slot => if has_bit(jamming.slots, slot) { 0 } else { clear_tones })

  // Each lane keeps its two lowest scores, and the command that had the lowest.
  var fewest = [too_many; lanes], next_fewest = [too_many; lanes], winner = [0; lanes]
  for block in 0..@commands.ceil_div(lanes) {
    rows = @packed[block * width..block * width + width]
    var faults = [u64(0); lanes]
    for at in 0..width {
      for k in 0..lanes {
        faults[k] +%= u64(((rows[at][k] ^ heard[at]) & clear[at]).count_ones())
      }
    }

    for k in 0..lanes {
      command = block * lanes + k
      score = if command < @commands { faults[k] } else { too_many }
      next_fewest[k] = min(next_fewest[k], max(fewest[k], score))
      winner[k] = if score < fewest[k] { command } else { winner[k] }
      fewest[k] = min(fewest[k], score)
    }
  }

  var lowest = too_many, command = 0, ties = 0
  for k in 0..lanes { lowest = min(lowest, fewest[k]) }
  for k in 0..lanes {
    command |= if fewest[k] == lowest { winner[k] } else { 0 }
    ties += Int(fewest[k] == lowest) + Int(next_fewest[k] == lowest)
  }

  if ties == 1 { Best { command, faults: Int(lowest) } } else { none }
}

inline fn pack<room>(tones: ToneCount, column: fn(Int) -> u64) -> [u64; room] {
  var cells = [u64(0); room], at = 0, shift = 0
  for slot in 0..tones {
    if shift + tones > 64 { (at, shift) = (at + 1, 0) }
    cells[at] |= column(slot) << shift
    shift += tones
  }

  cells
}
