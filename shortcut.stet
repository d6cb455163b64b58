// Finds the winner without scoring every codeword, when the damage is less than the distance. An
// index guesses the command from the slots that are still clean, and that one's score settles it.
import ./bits { first_bit, has_bit, low_bits }
import ./codewords { Codewords }
import ./fit { count_faults, faults_are_ones, faults_in_slot, fits_best, near_enough_is_best }
import ./grid { Grid, Jamming, ToneCount }
import ./scoring { Best }

part proofs/shortcut

// For each cell of the grid, a bit set of the commands that use it. Each set has `stride` words.
pub type Shortcut {
  pub readonly code: ProofOnly<Codewords>,
  tones: ToneCount,
  stride: Size,
  users: List<u64>,
}
  claim @tones == @code.tones and @stride % lanes == 0
  claim are_sets(@users, @tones * @tones, @stride, @code.words.size)

// The sets are read this many words at a time.
const lanes = 4

pub fn Shortcut.new(code: Codewords) -> Shortcut {
  claim identical(result.code, code)

  (tones, stride) = (code.tones, code.words.size.ceil_div(64).round_up(lanes))
  var users = List.filled(tones * tones * stride, u64(0))
  for command, word in code.words {
    invariant are_sets(users, tones * tones, stride, code.words.size)

    for slot, tone in word {
      proof adding_a_user(
        users,
        tones * tones,
        stride,
        code.words.size,
        slot * tones + tone,
        command,
      )
      users[(slot * tones + tone) * stride + command / 64] |= u64(1) << (command % 64)
    }
  }

  Shortcut { code: proof_only(code), tones, stride, users }
}

// Returns what scoring every codeword would, or none if it can't tell.
pub simd fn Shortcut.best(self, code: Codewords, grid: Grid, jamming: Jamming) -> Best? {
  require grid.tones == @tones, code.tones == @tones
  proved require identical(@code, code)
  claim never panics
  claim if result is some(best) {
    fits_best(code.words, best.command, grid, jamming)
      and best.faults == count_faults(code.words[best.command], grid, jamming)
  }

  // Two codewords differ in at least twice this many clear cells. So one with fewer faults than
  // this is nearer to the grid than any other.
  margin = code.distance - jamming.count()
  if margin <= 0 { return none }

  slots = grid.slots()
  clear_tones = low_bits(@tones) & ~jamming.tones
  var clean_slots: u64 = 0
  for slot, heard in slots {
    invariant are_clean(clean_slots, slots, clear_tones)

    clean_slots |= u64((heard & clear_tones).count_ones() == 1) << slot
  }

  clean_slots &= ~jamming.slots

  // No two codewords agree in this many slots. A lone codeword's distance can be over the tones.
  needed = max(@tones - code.distance + 1, 1)
  if clean_slots.count_ones() < needed { return none }
  command = try @user_of(slots, clear_tones, clean_slots, needed)

  word = code.words[command]
  var faults = 0
  for slot, heard in slots {
    invariant faults == range_list(0, slot).sum(done => faults_in_slot(word, grid, jamming, done))

    proof faults_are_ones(word, grid, jamming, slot)
    clear = if has_bit(jamming.slots, slot) { 0 } else { clear_tones }
    faults += ((heard ^ (u64(1) << word[slot])) & clear).count_ones()
  }

  if faults >= margin { return none }
  proof near_enough_is_best(code, command, grid, jamming)
  Best { command, faults }
}

// Finds the command that has the clear tone which was heard in each of the first clean slots.
inline fn Shortcut.user_of(
  self,
  slots: [u64],
  clear_tones: u64,
  clean_slots: u64,
  needed: Int,
) -> Size? {
  proved require slots.size == @tones, clear_tones <= low_bits(@tones)
  proved require are_clean(clean_slots, slots, clear_tones), 1 <= needed <= clean_slots.count_ones()
  claim never panics
  claim if result is some(command) { command < @code.words.size }

  for start in 0..@stride by lanes {
    var left = [u64.max_value(); lanes], unread = clean_slots
    for read_slots in 0..needed {
      invariant are_clean(unread, slots, clear_tones) and unread.count_ones() >= needed - read_slots
      invariant read_slots == 0
        or every k in 0..lanes { has_only_commands(left[k], start + k, @code.words.size) }

      proof reading_a_slot(unread, slots, clear_tones, @tones)
      slot = unread.trailing_zeros()
      unread &= unread - 1
      at = (slot * @tones + (slots[slot] & clear_tones).trailing_zeros()) * @stride + start
      proof reading_a_set(self, slot, (slots[slot] & clear_tones).trailing_zeros(), start)
      users = @users[at..at + lanes]
      for k in 0..lanes { left[k] &= users[k] }
    }

    var occupied: u32 = 0
    for k in 0..lanes {
      invariant every lane in 0..32 {
        not has_bit32(occupied, lane) or lane < k and left[lane] != 0
      }

      occupied |= if left[k] != 0 { u32(1) << k } else { 0 }
    }

    if occupied != 0 {
      lane = occupied.trailing_zeros()
      prove lane < 32 and has_bit32(occupied, lane) by bits
      proof first_bit(left[lane])
      return (start + lane) * 64 + left[lane].trailing_zeros()
    }
  }

  none
}
