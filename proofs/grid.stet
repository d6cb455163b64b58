// Why the masks in Grid.jamming say what the cells do.
part of grid

pub proof fn full_word(word: u64, tones: ToneCount) {
  require word <= low_bits(tones)
  claim (word == low_bits(tones)) == every tone in 0..tones { has_bit(word, tone) }

  gap = (word ^ low_bits(tones)).trailing_zeros()
  prove if word != low_bits(tones) { gap < tones and not has_bit(word, gap) }
}

spec fn has_only(mask: u64, line: Int) -> Bool {
  every bit in 0..max_tones { has_bit(mask, bit) == (bit == line) }
}

spec fn has_all_but(mask: u64, line: Int, tones: Int) -> Bool {
  every bit in 0..max_tones { has_bit(mask, bit) == (bit < tones and bit != line) }
}

proof fn one_line(mask: u64) {
  spec line = mask.trailing_zeros()

  claim if mask.is_power_of_two() { line < max_tones and has_only(mask, line) } by bits
  claim every at in 0..max_tones {
    if has_only(mask, at) { mask.is_power_of_two() }
  } by bits
}

proof fn all_lines_but_one(mask: u64, tones: ToneCount) {
  require every bit in tones..max_tones { not has_bit(mask, bit) }

  spec rest = mask ^ low_bits(tones)
  spec line = rest.trailing_zeros()

  claim if rest.is_power_of_two() { line < tones and has_all_but(mask, line, tones) }
  claim every at in 0..tones {
    if has_all_but(mask, at, tones) { rest.is_power_of_two() }
  }

  one_line(rest)
}

spec fn are_full_lines(grid: Grid, rows: u64, columns: u64) -> Bool {
  (every tone in 0..max_tones { has_bit(rows, tone) == grid.is_full_row(tone) })
    and every slot in 0..max_tones { has_bit(columns, slot) == grid.is_full_column(slot) }
}

proof fn alone_in_column(grid: Grid, rows: u64, columns: u64, tone: Int, slot: Int) {
  require are_full_lines(grid, rows, columns), 0 <= tone < grid.tones, 0 <= slot < grid.tones
  claim grid.is_alone_in_column(tone, slot)
    == (has_only(rows, tone) and has_all_but(columns, slot, grid.tones))

  if grid.is_alone_in_column(tone, slot) { prove not grid.has(Int(tone == 0), slot) }
}

proof fn alone_in_row(grid: Grid, rows: u64, columns: u64, tone: Int, slot: Int) {
  require are_full_lines(grid, rows, columns), 0 <= tone < grid.tones, 0 <= slot < grid.tones
  claim grid.is_alone_in_row(tone, slot)
    == (has_only(columns, slot) and has_all_but(rows, tone, grid.tones))

  if grid.is_alone_in_row(tone, slot) {
    prove not grid.has(tone, Int(slot == 0))
  } else if has_only(columns, slot) and has_all_but(rows, tone, grid.tones) {
    prove every column in 0..grid.tones { grid.is_full_column(column) == grid.has(tone, column) }
  }
}

// Grid.jamming's first exception applies just when a tone is alone in the only clear slot.
proof fn lone_tone(grid: Grid, rows: u64, columns: u64) {
  require are_full_lines(grid, rows, columns)

  spec clear = columns ^ low_bits(grid.tones)
  spec applies = clear.is_power_of_two() and rows.is_power_of_two()

  claim if applies {
    has_only(rows, rows.trailing_zeros())
      and rows.trailing_zeros() < grid.tones
      and clear.trailing_zeros() < grid.tones
      and grid.is_alone_in_column(rows.trailing_zeros(), clear.trailing_zeros())
  }

  claim every tone in 0..grid.tones {
    every slot in 0..grid.tones {
      if grid.is_alone_in_column(tone, slot) { applies }
    }
  } by {
    alone_in_column(grid, rows, columns, tone, slot)
  }

  one_line(rows)
  all_lines_but_one(columns, grid.tones)
  if applies { prove has_bit(rows, rows.trailing_zeros()) }
}

// The second applies just when a slot is alone in the only clear row.
proof fn lone_slot(grid: Grid, rows: u64, columns: u64) {
  require are_full_lines(grid, rows, columns)

  spec clear = rows ^ low_bits(grid.tones)
  spec applies = clear.is_power_of_two() and columns.is_power_of_two()

  claim if applies {
    has_only(columns, columns.trailing_zeros())
      and columns.trailing_zeros() < grid.tones
      and clear.trailing_zeros() < grid.tones
      and grid.is_alone_in_row(clear.trailing_zeros(), columns.trailing_zeros())
  }

  claim every tone in 0..grid.tones {
    every slot in 0..grid.tones {
      if grid.is_alone_in_row(tone, slot) { applies }
    }
  } by {
    alone_in_row(grid, rows, columns, tone, slot)
  }

  one_line(columns)
  all_lines_but_one(rows, grid.tones)
  if applies { prove has_bit(columns, columns.trailing_zeros()) }
}
