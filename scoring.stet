// Scores every codeword against a grid. A codeword's faults are the cells, outside the jammed rows
// and columns, where the grid differs from it. The best one has the fewest.
import ./bits { fits_in, has_bit, joined_fits, joined_ones, low_bits }
import ./codewords { Codewords }
import ./fit { clear_cells, count_faults, faults_are_ones, faults_in_slot, fits_best }
import ./grid { Grid, Jamming, ToneCount, max_tones }

part proofs/packing, proofs/lanes

// This many codewords are scored side by side.
const lanes = 8

// No codeword has this many faults.
const too_many: u64 = max_tones * max_tones + 1

// Each codeword's grid is packed into `width` machine words, with as many whole slots in each as
// fit. Up to 8 tones take one word, and 16 take four. Word w of command c is
// packed[c / lanes * width + w][c % lanes].
pub type Scorer {
  pub readonly code: ProofOnly<Codewords>,
  tones: ToneCount,
  commands: Size,
  width: Int where 1 <= it <= max_tones,
  packed: List<[u64; lanes]>,
}
  claim @tones == @code.tones and @commands == @code.words.size and @width == width_for(@tones)
  claim has_packed(@packed, @code, @width, @commands)

pub data Best { command: Size, faults: Int }

pub fn Scorer.new(code: Codewords) -> Scorer {
  claim identical(result.code, code)

  commands = code.words.size
  width = code.tones.ceil_div(64 / code.tones)
  var packed = List.filled(commands.ceil_div(lanes) * width, [u64(0); lanes])
  for command, word in code.words {
    invariant has_packed(packed, code, width, command)

    cells = pack<max_tones>(code.tones, proof_only(columns_of(word)), slot => u64(1) << word[slot])
    spec before = packed
    for at in 0..width {
      invariant has_written(packed, before, command / lanes * width, command % lanes, cells[..at])

      packed[command / lanes * width + at][command % lanes] = cells[at]
    }

    proof packs_one_more(packed, before, code, width, command, cells[..width])
  }

  Scorer { code: proof_only(code), tones: code.tones, commands, width, packed }
}

// Returns none if several codewords tie for the fewest faults.
pub fn Scorer.best(self, grid: Grid, jamming: Jamming) -> Best? {
  require grid.tones == @tones
  claim is_best_or_tie(result, @code.words, grid, jamming)

  // The usual widths get their own copies, which have less scratch space to clear.
  match @width {
    1 => @scan<1>(grid, jamming)
    2..=4 => @scan<4>(grid, jamming)
    else => @scan<max_tones>(grid, jamming)
  }
}

// The answer names the command that fits best, and is none only if no one command does.
pub spec fn is_best_or_tie(answer: Best?, words: [List<u8>], grid: Grid, jamming: Jamming) -> Bool {
  match answer {
    some(best) => fits_best(words, best.command, grid, jamming)
      and best.faults == count_faults(words[best.command], grid, jamming)
    none => every command in 0..words.size { not fits_best(words, command, grid, jamming) }
  }
}

simd fn Scorer.scan<room>(self, grid: Grid, jamming: Jamming) -> Best? {
  require @width <= room
  proved require grid.tones == @tones
  claim is_best_or_tie(result, @code.words, grid, jamming)

  width = if room == 1 { 1 } else { @width }
  clear_tones = low_bits(@tones) & ~jamming.tones
  heard = pack<room>(@tones, proof_only(grid.slots()), slot => grid.slots()[slot])
  clear = pack<room>(
    @tones,
    proof_only(clear_columns(@tones, jamming)),
    slot => if has_bit(jamming.slots, slot) { 0 } else { clear_tones },
  )

  spec scores = scores_of(@code.words, grid, jamming)
  var leaders = Leaders {}
  for block in 0..@commands.ceil_div(lanes) {
    invariant leaders.follow(scores, block)

    proof row_is_inside(block, @commands.ceil_div(lanes), width)
    rows = @packed[block * width..block * width + width]
    faults = count_lanes<room>(rows, width, heard, clear)
    prove every k in 0..lanes {
      if block * lanes + k < @commands { faults[k] == scores[block * lanes + k] }
    } by {
      lane_has_faults(self, grid, jamming, heard[..], clear[..], block, k)
    }

    leaders.add(proof_only(scores), block, @commands, faults)
  }

  best = leaders.best(proof_only(scores))
  proof scores_give_best_or_tie(best, @code.words, grid, jamming)
  best
}

// Counts the faults of each codeword in a block.
inline fn count_lanes<room>(
  rows: [[u64; lanes]],
  width: Int,
  heard: [u64; room],
  clear: [u64; room],
) -> [u64; lanes] {
  proved require rows.size == width, width <= room, width <= max_tones
  claim every k in 0..lanes { result[k] == lane_ones(rows, k, heard[..], clear[..], width) }

  var faults = [u64(0); lanes]
  for at in 0..width {
    for k in 0..lanes {
      invariant every lane in 0..lanes {
        faults[lane] == lane_ones(rows, lane, heard[..], clear[..], at + Int(lane < k))
      }

      faults[k] +%= u64(((rows[at][k] ^ heard[at]) & clear[at]).count_ones())
    }
  }

  faults
}

// Each lane keeps its two lowest scores, and the command that had the lowest.
type Leaders {
  fewest: [u64; lanes] = [too_many; lanes],
  next_fewest: [u64; lanes] = [too_many; lanes],
  winner: [Int; lanes] = [0; lanes],
}

// Takes in a block's faults. The last block may have lanes that are past the last command.
inline fn Leaders.add(
  edit self,
  scores: ProofOnly<List<Int>>,
  block: Size,
  commands: Size,
  faults: [u64; lanes],
) {
  proved require scores.size == commands, are_scores(scores), @follow(scores, block)
  proved require every k in 0..lanes {
    if block * lanes + k < commands { faults[k] == scores[block * lanes + k] }
  }

  claim @follow(scores, block + 1)

  for k in 0..lanes {
    command = block * lanes + k
    score = if command < commands { faults[k] } else { too_many }
    proof lane_takes_score(scores, k, block, @fewest[k], @next_fewest[k], @winner[k], score)
    @next_fewest[k] = min(@next_fewest[k], max(@fewest[k], score))
    @winner[k] = if score < @fewest[k] { command } else { @winner[k] }
    @fewest[k] = min(@fewest[k], score)
  }
}

inline fn Leaders.best(self, scores: ProofOnly<List<Int>>) -> Best? {
  proved require are_scores(scores), @follow(scores, (scores.size + lanes - 1) / lanes)
  claim is_lowest_or_tie(result, scores)

  var lowest = too_many, command = 0, ties = 0
  for k in 0..lanes {
    invariant lowest <= too_many and every lane in 0..k { lowest <= @fewest[lane] }
    invariant lowest == too_many or any lane in 0..k { lowest == @fewest[lane] }

    lowest = min(lowest, @fewest[k])
  }

  // `first` is the lane with the lowest score, and `second` is where that score came up again.
  spec var first = 0, second = 0
  for k in 0..lanes {
    invariant ties >= 0
    invariant if ties == 0 {
      command == 0 and every lane in 0..k { @fewest[lane] != lowest }
    }

    invariant if ties >= 1 { 0 <= first < k and @fewest[first] == lowest }
    invariant if ties == 1 {
      command == @winner[first]
        and @next_fewest[first] != lowest
        and every lane in 0..k { lane == first or @fewest[lane] != lowest }
    }

    invariant if ties >= 2 {
      0 <= second < k
        and if second == first { @next_fewest[first] == lowest } else { @fewest[second] == lowest }
    }

    prove @fewest[k] <= @next_fewest[k]
    spec first = if ties == 0 { k } else { first }
    spec second = if ties < 2 { k } else { second }
    command |= if @fewest[k] == lowest { @winner[k] } else { 0 }
    ties += Int(@fewest[k] == lowest) + Int(@next_fewest[k] == lowest)
  }

  proof if ties == 1 {
    one_lane_wins(self, scores, first)
  } else {
    lanes_tie(self, scores, first, second)
  }

  if ties == 1 { Best { command, faults: Int(lowest) } } else { none }
}

// Packs the word that `column` gives for each slot. `columns` lists those words, for the proof.
inline fn pack<room>(
  tones: ToneCount,
  columns: ProofOnly<List<u64>>,
  column: fn(Int) -> u64,
) -> [u64; room] {
  spec gives_columns = every slot in 0..tones {
    column(slot) returns _ and column(slot) == columns[slot]
  }

  proved require columns.size == tones, width_for(tones) <= room
  claim if gives_columns {
    every at in 0..room { result[at] == packed_word(columns, tones, at, tones) }
  }

  var cells = [u64(0); room], at = 0, shift = 0
  for slot in 0..tones {
    invariant at == home(tones, slot - 1) and shift == filled(tones, slot)
    invariant if gives_columns {
      every word in 0..room { cells[word] == packed_word(columns, tones, word, slot) }
    }

    proof slot_is_inside(tones, slot)
    if shift + tones > 64 { (at, shift) = (at + 1, 0) }
    cells[at] |= column(slot) << shift
    shift += tones
  }

  cells
}
