// Reads the bits of a u64, and has the plain facts about them that the proofs use. It knows nothing
// of tones or slots, and imports nothing.

// A number of a mask's lowest bits.
pub type Width = Int where 1 <= it <= 64

pub inline fn low_bits(width: Width) -> u64 { u64.max_value() >> (64 - width) }

pub inline fn has_bit(mask: u64, at: Int) -> Bool {
  require 0 <= at < 64

  (mask >> at) & 1 == 1
}

// The code and its claims both read bits by has_bit, so a slip in it would change them alike.
pub proof fn has_bit_reads_one_bit(mask: u64, at: Int) {
  require 0 <= at < 64
  claim has_bit(mask, at) == ((mask & (u64(1) << at)) != 0) by bits
}

// ---- Which bits a mask has.

pub spec fn has_only(mask: u64, at: Int) -> Bool {
  every bit in 0..64 { has_bit(mask, bit) == (bit == at) }
}

pub spec fn has_all_but(mask: u64, gap: Int, width: Int) -> Bool {
  every bit in 0..64 { has_bit(mask, bit) == (bit < width and bit != gap) }
}

pub spec fn without(mask: u64, at: Int) -> u64 { mask & ~(u64(1) <<% at) }

pub spec fn fits_in(mask: u64, width: Int) -> Bool {
  width >= 64 or width >= 0 and mask >> width == 0
}

// Masks with the same bits are equal.
pub proof fn same_bits(one: u64, other: u64) {
  require every bit in 0..64 { has_bit(one, bit) == has_bit(other, bit) }
  claim one == other
}

// The trailing zeros end at a bit that the mask has.
pub proof fn first_bit(mask: u64) {
  claim if mask != 0 {
    mask.trailing_zeros() < 64 and has_bit(mask, mask.trailing_zeros())
  } by bits
}

// A mask equals `low_bits` just when it has each of the low bits.
pub proof fn full_mask(mask: u64, width: Width) {
  require mask <= low_bits(width)
  claim (mask == low_bits(width)) == every bit in 0..width { has_bit(mask, bit) }

  gap = (mask ^ low_bits(width)).trailing_zeros()
  prove if mask != low_bits(width) { gap < width and not has_bit(mask, gap) }
}

// A mask is over `low_bits` only if it has a higher bit.
pub proof fn mask_fits(mask: u64, width: Width) {
  claim mask <= low_bits(width) or any bit in 0..64 { bit >= width and has_bit(mask, bit) } by bits
}

// A power of two is a mask with just one bit.
pub proof fn one_bit(mask: u64) {
  spec lowest = mask.trailing_zeros()

  claim if mask.is_power_of_two() { lowest < 64 and has_only(mask, lowest) } by bits
  claim every at in 0..64 {
    if has_only(mask, at) { mask.is_power_of_two() }
  } by bits
}

// The same goes for the bits that a mask lacks.
pub proof fn all_bits_but_one(mask: u64, width: Width) {
  require every bit in width..64 { not has_bit(mask, bit) }

  spec rest = mask ^ low_bits(width)
  spec gap = rest.trailing_zeros()

  claim if rest.is_power_of_two() { gap < width and has_all_but(mask, gap, width) }
  claim every at in 0..width {
    if has_all_but(mask, at, width) { rest.is_power_of_two() }
  }

  one_bit(rest)
}

// Two masks side by side fit in the sum of their widths.
pub proof fn joined_fits(low: u64, high: u64, shift: Int, width: Int) {
  require shift >= 0, width >= 1, shift + width <= 64
  claim if fits_in(low, shift) and fits_in(high, width) {
    fits_in(low | (high <<% shift), shift + width)
  } by bits
}

// ---- How many ones a mask has.

// `count_ones` counts the bits that `has_bit` finds.
pub proof fn ones_are_bits(mask: u64, end: Int) {
  require 0 <= end <= 64, every bit in end..64 { not has_bit(mask, bit) }
  claim mask.count_ones() == range_list(0, end).count(bit => 0 <= bit < 64 and has_bit(mask, bit))

  if end > 0 {
    rest = without(mask, end - 1)
    clearing_a_bit(mask, end - 1)
    ones_are_bits(rest, end - 1)
    count_same(
      range_list(0, end - 1),
      bit => 0 <= bit < 64 and has_bit(mask, bit),
      bit => 0 <= bit < 64 and has_bit(rest, bit),
    )
  }
}

// `without` takes away that bit alone.
pub proof fn clearing_a_bit(mask: u64, at: Int) {
  require 0 <= at < 64
  claim without(mask, at).count_ones() == mask.count_ones() - Int(has_bit(mask, at)) by bits
  claim not has_bit(without(mask, at), at) by bits
  claim every bit in 0..64 {
    bit == at or has_bit(without(mask, at), bit) == has_bit(mask, bit)
  } by bits
}

// A mask with no ones has no bits.
pub proof fn some_bit(mask: u64) {
  claim mask.count_ones() > 0 or every bit in 0..64 { not has_bit(mask, bit) }
}

// Part of a mask has no more ones than the whole.
pub proof fn fewer_bits(part: u64, whole: u64) {
  require every bit in 0..64 {
    if has_bit(part, bit) { has_bit(whole, bit) }
  }

  claim part.count_ones() <= whole.count_ones()

  ones_are_bits(part, 64)
  ones_are_bits(whole, 64)
}

// The ones of two masks add up if they share no bit.
pub proof fn counts_add(one: u64, other: u64) {
  require every bit in 0..64 { not (has_bit(one, bit) and has_bit(other, bit)) }
  claim (one | other).count_ones() == one.count_ones() + other.count_ones()

  ones_are_bits(one, 64)
  ones_are_bits(other, 64)
  ones_are_bits(one | other, 64)
}

// So do the ones of two masks side by side.
pub proof fn joined_ones(low: u64, high: u64, shift: Int, width: Int) {
  require shift >= 0, width >= 1, shift + width <= 64, fits_in(low, shift), fits_in(high, width)
  claim (low | (high <<% shift)).count_ones() == low.count_ones() + high.count_ones()
  decreases width

  prove (low | ((high & 1) <<% shift)).count_ones() == low.count_ones() + Int(high & 1) by bits
  prove high.count_ones() == (high >> 1).count_ones() + Int(high & 1) by bits

  if width == 1 {
    prove high & 1 == high and high >> 1 == 0 by bits
  } else {
    prove fits_in(low | ((high & 1) <<% shift), shift + 1) and fits_in(high >> 1, width - 1) by bits
    prove low | ((high & 1) <<% shift) | ((high >> 1) <<% (shift + 1))
      == low | (high <<% shift) by bits
    joined_ones(low | ((high & 1) <<% shift), high >> 1, shift + 1, width - 1)
  }
}

// A mask with all of the first `end` bits, but perhaps one, has at least this many ones.
pub proof fn nearly_full_mask(mask: u64, gap: Int, end: Int) {
  require 0 <= end <= 64, gap >= 0, every bit in 0..end { bit == gap or has_bit(mask, bit) }
  claim mask.count_ones() >= end - Int(gap < end and not has_bit(mask, gap))

  if end > 0 {
    clearing_a_bit(mask, end - 1)
    nearly_full_mask(without(mask, end - 1), gap, end - 1)
  }
}
