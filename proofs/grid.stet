// Why the masks in Grid.jamming say what the cells do.
part of grid

spec fn are_full_lines(grid: Grid, rows: u64, columns: u64) -> Bool {
  (every tone in 0..max_tones { has_bit(rows, tone) == grid.is_full_row(tone) })
    and every slot in 0..max_tones { has_bit(columns, slot) == grid.is_full_column(slot) }
}

proof fn alone_in_column(grid: Grid, rows: u64, columns: u64, tone: Int, slot: Int) {
  require are_full_lines(grid, rows, columns), 0 <= tone < grid.tones, 0 <= slot < grid.tones
  claim grid.is_alone_in_column(tone, slot)
    == (has_only(rows, tone) and has_all_but(columns, slot, grid.tones))

  if grid.is_alone_in_column(tone, slot) { prove not grid.has(Int(tone == 0), slot) }
}

proof fn alone_in_row(grid: Grid, rows: u64, columns: u64, tone: Int, slot: Int) {
  require are_full_lines(grid, rows, columns), 0 <= tone < grid.tones, 0 <= slot < grid.tones
  claim grid.is_alone_in_row(tone, slot)
    == (has_only(columns, slot) and has_all_but(rows, tone, grid.tones))

  if grid.is_alone_in_row(tone, slot) {
    prove not grid.has(tone, Int(slot == 0))
  } else if has_only(columns, slot) and has_all_but(rows, tone, grid.tones) {
    prove every column in 0..grid.tones { grid.is_full_column(column) == grid.has(tone, column) }
  }
}

// Grid.jamming's first exception applies just when a tone is alone in the only clear slot.
proof fn lone_tone(grid: Grid, rows: u64, columns: u64) {
  require are_full_lines(grid, rows, columns)

  spec clear = columns ^ low_bits(grid.tones)
  spec applies = clear.is_power_of_two() and rows.is_power_of_two()

  claim if applies {
    has_only(rows, rows.trailing_zeros())
      and rows.trailing_zeros() < grid.tones
      and clear.trailing_zeros() < grid.tones
      and grid.is_alone_in_column(rows.trailing_zeros(), clear.trailing_zeros())
  }

  claim every tone in 0..grid.tones {
    every slot in 0..grid.tones {
      if grid.is_alone_in_column(tone, slot) { applies }
    }
  } by {
    alone_in_column(grid, rows, columns, tone, slot)
  }

  one_bit(rows)
  all_bits_but_one(columns, grid.tones)
  if applies { prove has_bit(rows, rows.trailing_zeros()) }
}

// The second applies just when a slot is alone in the only clear row.
proof fn lone_slot(grid: Grid, rows: u64, columns: u64) {
  require are_full_lines(grid, rows, columns)

  spec clear = rows ^ low_bits(grid.tones)
  spec applies = clear.is_power_of_two() and columns.is_power_of_two()

  claim if applies {
    has_only(columns, columns.trailing_zeros())
      and columns.trailing_zeros() < grid.tones
      and clear.trailing_zeros() < grid.tones
      and grid.is_alone_in_row(clear.trailing_zeros(), columns.trailing_zeros())
  }

  claim every tone in 0..grid.tones {
    every slot in 0..grid.tones {
      if grid.is_alone_in_row(tone, slot) { applies }
    }
  } by {
    alone_in_row(grid, rows, columns, tone, slot)
  }

  one_bit(columns)
  all_bits_but_one(rows, grid.tones)
  if applies { prove has_bit(columns, columns.trailing_zeros()) }
}

proof fn other_whines_show(grid: Grid, ignored: u64, jamming: Jamming) {
  require grid.fills(ignored), is_jamming_of(grid, jamming)

  spec whines = jamming.tones & ~ignored
  spec clear = jamming.slots ^ low_bits(grid.tones)
  spec applies = clear.is_power_of_two() and whines.is_power_of_two()

  claim every tone in 0..max_tones {
    grid.shows_whine_besides(ignored, tone) == (has_bit(whines, tone) and not applies)
  } by {
    prove has_bit(whines, tone) == (grid.shows_whine(tone) and not has_bit(ignored, tone))
    prove every slot in 0..grid.tones {
      if grid.is_alone_in_column(tone, slot) { grid.is_alone_besides(ignored, tone, slot) }
    }
  }

  claim ignored != 0 or not applies

  lone_tone_besides(grid, ignored, jamming)
  if ignored == 0 and applies {
    prove has_bit(whines, whines.trailing_zeros())
    prove grid.is_alone_in_column(whines.trailing_zeros(), clear.trailing_zeros())
  }
}

// The exception in Grid.jamming_besides applies just when a tone that passed for a whine is the
// only one in the clear slot that isn't ignored.
proof fn lone_tone_besides(grid: Grid, ignored: u64, jamming: Jamming) {
  require grid.fills(ignored), is_jamming_of(grid, jamming)

  spec whines = jamming.tones & ~ignored
  spec clear = jamming.slots ^ low_bits(grid.tones)
  spec applies = clear.is_power_of_two() and whines.is_power_of_two()

  claim if applies {
    has_only(whines, whines.trailing_zeros())
      and whines.trailing_zeros() < grid.tones
      and clear.trailing_zeros() < grid.tones
      and grid.is_alone_besides(ignored, whines.trailing_zeros(), clear.trailing_zeros())
  }

  claim every tone in 0..grid.tones {
    every slot in 0..grid.tones {
      if has_bit(whines, tone) and grid.is_alone_besides(ignored, tone, slot) { applies }
    }
  } by {
    if has_bit(whines, tone) and grid.is_alone_besides(ignored, tone, slot) {
      if grid.is_full_column(slot) { nearly_full_mask(ignored, tone, grid.tones) }
      prove not grid.is_full_column(slot)
      one_clear_slot(grid, jamming, slot)
      prove has_only(whines, tone)
    }
  }

  one_bit(whines)
  all_bits_but_one(jamming.slots, grid.tones)
  if applies {
    prove has_bit(whines, whines.trailing_zeros())
    only_whine_is_alone(grid, ignored, jamming, whines.trailing_zeros(), clear.trailing_zeros())
  }
}

spec fn is_jamming_of(grid: Grid, jamming: Jamming) -> Bool {
  (every tone in 0..max_tones { has_bit(jamming.tones, tone) == grid.shows_whine(tone) })
    and every slot in 0..max_tones { has_bit(jamming.slots, slot) == grid.shows_click(slot) }
}

proof fn only_whine_is_alone(grid: Grid, ignored: u64, jamming: Jamming, tone: Int, slot: Int) {
  require is_jamming_of(grid, jamming), 0 <= tone < grid.tones, 0 <= slot < grid.tones
  require has_only(jamming.tones & ~ignored, tone), has_all_but(jamming.slots, slot, grid.tones)
  claim grid.is_alone_besides(ignored, tone, slot)

  prove has_bit(jamming.tones & ~ignored, tone)
  prove every column in 0..grid.tones { column == slot or grid.is_full_column(column) }
  prove every row in 0..grid.tones {
    row == tone or has_bit(ignored, row) or not grid.has(row, slot)
  } by {
    if row != tone and grid.has(row, slot) {
      prove every column in 0..grid.tones { not grid.is_alone_in_column(row, column) }
    }
  }
}

proof fn one_clear_slot(grid: Grid, jamming: Jamming, slot: Int) {
  require is_jamming_of(grid, jamming), 0 <= slot < grid.tones
  require every column in 0..grid.tones { grid.is_full_column(column) == (column != slot) }
  claim has_all_but(jamming.slots, slot, grid.tones)

  prove every column in 0..grid.tones { column == slot or grid.shows_click(column) } by {
    if grid.tones > 2 and column != slot {
      prove every row in 0..grid.tones { not grid.is_alone_in_row(row, column) } by {
        prove grid.is_full_column(third(slot, column))
      }
    }
  }
}

// One of the first three lines, and neither of these.
pub spec fn third(one: Int, other: Int) -> Int {
  claim 0 <= result < 3 and result != one and result != other

  if one != 0 and other != 0 { 0 } else if one != 1 and other != 1 { 1 } else { 2 }
}

// A filled row passes for a whine, unless it's all that the only clear slot has.
proof fn ignored_tones_show(grid: Grid, ignored: u64, jamming: Jamming) {
  require grid.fills(ignored), is_jamming_of(grid, jamming)

  spec hidden = ignored & ~jamming.tones
  spec has_one_clear = (jamming.slots ^ low_bits(grid.tones)).is_power_of_two()

  claim hidden == 0 or has_one_clear
  claim if has_one_clear { jamming.slots.count_ones() == grid.tones - 1 }

  all_bits_but_one(jamming.slots, grid.tones)
  count_all_but_one(jamming.slots, grid.tones)
  if hidden != 0 {
    spec tone = hidden.trailing_zeros()
    prove every slot in 0..grid.tones {
      if grid.is_alone_in_column(tone, slot) { has_one_clear }
    } by {
      if grid.is_alone_in_column(tone, slot) {
        prove not grid.has(Int(tone == 0), slot)
        one_clear_slot(grid, jamming, slot)
      }
    }
  }
}
