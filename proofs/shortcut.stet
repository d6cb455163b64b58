// Why the index stays in bounds and only names real commands. Nothing rests on its guess being
// right.
part of shortcut

spec fn has_only_commands(bits: u64, at: Int, commands: Int) -> Bool {
  every bit in 0..64 { not has_bit(bits, bit) or at * 64 + bit < commands }
}

spec fn are_sets(users: [u64], cells: Int, stride: Int, commands: Int) -> Bool {
  users.size == cells * stride and (stride > 0 or users.is_empty()) and every at, bits in users {
    stride > 0 and has_only_commands(bits, at % stride, commands)
  }
}

proof fn adding_a_user(
  users: [u64],
  cells: Int,
  stride: Int,
  commands: Int,
  cell: Int,
  command: Int,
) {
  require are_sets(users, cells, stride, commands),
    0 <= cell < cells,
    0 <= command < commands,
    commands <= stride * 64

  spec at = cell * stride + command / 64

  claim 0 <= at < users.size
    and are_sets(
      users.with_item_at(at, users[at] | (u64(1) <<% (command % 64))),
      cells,
      stride,
      commands,
    )
}

proof fn reading_a_set(shortcut: Shortcut, slot: Int, tone: Int, start: Int) {
  require 0 <= slot < shortcut.tones,
    0 <= tone < shortcut.tones,
    0 <= start < shortcut.stride,
    start % lanes == 0

  spec cell = slot * shortcut.tones + tone
  spec at = cell * shortcut.stride + start

  claim 0 <= at <= shortcut.users.size - lanes and every k in 0..lanes {
    has_only_commands(shortcut.users[at + k], start + k, shortcut.code.words.size)
  }
}

// Each of these slots has a clear tone.
spec fn are_clean(mask: u64, slots: [u64], clear_tones: u64) -> Bool {
  every slot in 0..64 {
    not has_bit(mask, slot) or slot < slots.size and slots[slot] & clear_tones != 0
  }
}

proof fn reading_a_slot(unread: u64, slots: [u64], clear_tones: u64, tones: ToneCount) {
  require are_clean(unread, slots, clear_tones),
    unread.count_ones() > 0,
    clear_tones <= low_bits(tones)

  spec slot = unread.trailing_zeros()
  spec rest = unread & (unread -% 1)

  claim unread != 0, slot < slots.size and (slots[slot] & clear_tones).trailing_zeros() < tones
  claim are_clean(rest, slots, clear_tones), rest.count_ones() == unread.count_ones() - 1

  prove slots[slot] & clear_tones != 0
}
