// Why the masks in Grid.jamming_besides say what the cells do.
part of grid

spec fn are_full_lines(grid: Grid, rows: u64, columns: u64) -> Bool {
  (every tone in 0..max_tones { has_bit(rows, tone) == grid.is_full_row(tone) })
    and every slot in 0..max_tones { has_bit(columns, slot) == grid.is_full_column(slot) }
}

proof fn alone_in_column(grid: Grid, ignored: u64, rows: u64, columns: u64, tone: Int, slot: Int) {
  require grid.fills(ignored), are_full_lines(grid, rows, columns)
  require 0 <= tone < grid.tones, 0 <= slot < grid.tones, not has_bit(ignored, tone)
  claim grid.is_alone_besides(ignored, tone, slot)
    == (has_only(rows & ~ignored, tone) and has_all_but(columns, slot, grid.tones))

  // Another tone isn't ignored, so a slot with just this one isn't full.
  if every other in 0..grid.tones { other == tone or has_bit(ignored, other) } {
    nearly_full_mask(ignored, tone, grid.tones)
  }

  if grid.is_alone_besides(ignored, tone, slot) { prove not grid.is_full_column(slot) }
}

proof fn alone_in_row(grid: Grid, rows: u64, columns: u64, tone: Int, slot: Int) {
  require are_full_lines(grid, rows, columns), 0 <= tone < grid.tones, 0 <= slot < grid.tones
  claim grid.is_alone_in_row(tone, slot)
    == (has_only(columns, slot) and has_all_but(rows, tone, grid.tones))

  if grid.is_alone_in_row(tone, slot) {
    prove not grid.has(tone, Int(slot == 0))
  } else if has_only(columns, slot) and has_all_but(rows, tone, grid.tones) {
    prove every column in 0..grid.tones { grid.is_full_column(column) == grid.has(tone, column) }
  }
}

// The first exception in Grid.jamming_besides applies just when a tone is alone in the only clear
// slot.
proof fn lone_tone(grid: Grid, ignored: u64, rows: u64, columns: u64) {
  require grid.fills(ignored), are_full_lines(grid, rows, columns)

  spec whines = rows & ~ignored
  spec clear = columns ^ low_bits(grid.tones)
  spec applies = clear.is_power_of_two() and whines.is_power_of_two()

  claim if applies {
    has_only(whines, whines.trailing_zeros())
      and whines.trailing_zeros() < grid.tones
      and clear.trailing_zeros() < grid.tones
      and grid.is_alone_besides(ignored, whines.trailing_zeros(), clear.trailing_zeros())
  }

  claim every tone in 0..grid.tones {
    every slot in 0..grid.tones {
      if not has_bit(ignored, tone) and grid.is_alone_besides(ignored, tone, slot) { applies }
    }
  } by {
    if not has_bit(ignored, tone) { alone_in_column(grid, ignored, rows, columns, tone, slot) }
  }

  one_bit(whines)
  all_bits_but_one(columns, grid.tones)
  if applies {
    alone_in_column(grid, ignored, rows, columns, whines.trailing_zeros(), clear.trailing_zeros())
  }
}

// The second applies just when a slot is alone in the only clear row.
proof fn lone_slot(grid: Grid, rows: u64, columns: u64) {
  require are_full_lines(grid, rows, columns)

  spec clear = rows ^ low_bits(grid.tones)
  spec applies = clear.is_power_of_two() and columns.is_power_of_two()

  claim if applies {
    has_only(columns, columns.trailing_zeros())
      and columns.trailing_zeros() < grid.tones
      and clear.trailing_zeros() < grid.tones
      and grid.is_alone_in_row(clear.trailing_zeros(), columns.trailing_zeros())
  }

  claim every tone in 0..grid.tones {
    every slot in 0..grid.tones {
      if grid.is_alone_in_row(tone, slot) { applies }
    }
  } by {
    alone_in_row(grid, rows, columns, tone, slot)
  }

  one_bit(columns)
  all_bits_but_one(rows, grid.tones)
  if applies { prove has_bit(columns, columns.trailing_zeros()) }
}

// With two tones, the first exception applies wherever the second would, so the click is kept.
proof fn two_tones_read_either_way(grid: Grid, ignored: u64, rows: u64, columns: u64) {
  require grid.fills(ignored), are_full_lines(grid, rows, columns)
  claim if grid.tones == 2 and (rows ^ 0b11).is_power_of_two() and columns.is_power_of_two() {
    (columns ^ 0b11).is_power_of_two() and (rows & ~ignored).is_power_of_two()
  }

  if grid.tones == 2 {
    mask_fits(columns, 2)
    prove ignored == 0
  }
}
