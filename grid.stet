// The grid of tones heard over time, and the jamming that shows in it.
import ./bits {
  all_bits_but_one, full_mask, has_all_but, has_bit, has_only, low_bits, mask_fits,
  nearly_full_mask, one_bit,
}

part proofs/grid

// A slot's tones are the bits of one u64.
pub const max_tones = 64

// A frame has as many slots as there are tones.
pub type ToneCount = Int where 2 <= it <= max_tones

// Bit t of `tones` says that tone t is drowned in every slot, as by a charger's whine. Bit s of
// `slots` says that every tone is drowned in slot s, as by a dimmer's click.
pub data Jamming { tones: u64 = 0, slots: u64 = 0 }

// The jammed tones and slots together, which is the number to compare with a codebook's distance.
pub fn Jamming.count(self) -> Int { @tones.count_ones() + @slots.count_ones() }

Jamming is Shown {
  fn text(self) -> Text {
    var parts = List<Text>()
    if @tones != 0 { parts.push("whine on {numbered("tone", @tones)}") }
    if @slots != 0 { parts.push("clicks in {numbered("slot", @slots)}") }
    if parts.is_empty() { "no jamming" } else { parts.join("; ") }
  }
}

fn numbered(noun: Str, mask: u64) -> Text {
  var numbers = List<Text>()
  for number in 0..max_tones {
    if has_bit(mask, number) { numbers.push("{number}") }
  }

  "{noun}{if numbers.size > 1 { "s" } else { "" }} {numbers.join(", ")}"
}

// One frame, with a row for each tone and a column for each slot. Bit t of columns[s] says that
// tone t was heard in slot s.
pub type Grid { pub readonly tones: ToneCount, columns: [u64; max_tones] }
  // The bits and columns outside the frame are all 0.
  claim every slot in 0..max_tones {
    @columns[slot] <= if slot < @tones { low_bits(@tones) } else { 0 }
  }

pub type GridError = bad_slot_count(Int) | unknown_tone(Int)

GridError is Shown {
  fn text(self) -> Text {
    match self {
      :bad_slot_count(count) => "a grid has 2 to {max_tones} slots, and not {count}"
      :unknown_tone(slot) => "slot {slot} has a tone that's outside the grid"
    }
  }
}

// unknown_tone has the number of a slot with a tone that the wire or the receiver doesn't have.
pub type SlotError = unknown_tone(Int)

SlotError is Shown {
  fn text(self) -> Text {
    match self {
      :unknown_tone(slot) => "slot {slot} has a tone that isn't in use"
    }
  }
}

pub fn Grid.silent(tones: ToneCount) -> Grid {
  claim result.tones == tones
  claim every tone in 0..tones {
    every slot in 0..tones { not result.has(tone, slot) }
  }

  Grid { tones, columns: [0; max_tones] }
}

// Takes a detector's output, which is a word for each slot, with bit t set if it heard tone t.
pub fn Grid.of_slots(slots: [u64]) -> Grid fails GridError {
  claim succeeds
    == (2 <= slots.size <= max_tones and every heard in slots { heard < 1 << slots.size })
  claim if succeeds { result.tones == slots.size and result.slots() == slots }

  tones = ToneCount.of(slots.size) else fail :bad_slot_count(slots.size)
  var grid = Grid.silent(tones)
  for slot, heard in slots {
    if heard > low_bits(tones) { fail :unknown_tone(slot) }
    grid.columns[slot] = heard
  }

  grid
}

// Returns a word for each slot, as `of_slots` takes them.
pub fn Grid.slots(self) -> [u64] {
  claim result.size == @tones and every heard in result { heard <= low_bits(@tones) }
  claim every tone in 0..@tones {
    every slot in 0..@tones { has_bit(result[slot], tone) == @has(tone, slot) }
  }

  @columns[..@tones]
}

pub fn Grid.has(self, tone: Int, slot: Int) -> Bool {
  require 0 <= tone < @tones, 0 <= slot < @tones

  has_bit(@columns[slot], tone)
}

pub fn Grid.set(edit self, tone: Int, slot: Int, is_heard: Bool = true) {
  require 0 <= tone < @tones, 0 <= slot < @tones
  claim @tones == old @tones
  claim every row in 0..@tones {
    every column in 0..@tones {
      @has(row, column)
        == if row == tone and column == slot { is_heard } else { (old self).has(row, column) }
    }
  }

  bit = u64(1) << tone
  @columns[slot] = if is_heard { @columns[slot] | bit } else { @columns[slot] & ~bit }
}

internal fn Grid.set_slot(edit self, slot: Int, heard: u64) {
  require 0 <= slot < @tones, heard <= low_bits(@tones)
  claim @tones == old @tones
  claim every column in 0..@tones {
    @slots()[column] == if column == slot { heard } else { (old self).slots()[column] }
  }

  @columns[slot] = heard
}

// Fills the jammed rows and columns. Jamming outside the frame has no effect on it.
pub fn Grid.jam(edit self, jamming: Jamming) {
  claim @tones == old @tones
  claim every tone in 0..@tones {
    every slot in 0..@tones {
      @has(tone, slot)
        == ((old self).has(tone, slot)
          or has_bit(jamming.tones, tone)
          or has_bit(jamming.slots, slot))
    }
  }

  all = low_bits(@tones)
  for slot in 0..@tones {
    @columns[slot] |= if has_bit(jamming.slots, slot) { all } else { jamming.tones & all }
  }
}

// Finds the full rows and columns.
pub fn Grid.jamming(self) -> Jamming {
  claim every tone in 0..max_tones { has_bit(result.tones, tone) == @shows_whine(tone) }
  claim every slot in 0..max_tones { has_bit(result.slots, slot) == @shows_click(slot) }

  @jamming_besides(0)
}

// Finds the jamming that the other tones show, in a grid whose ignored rows have been filled.
internal inline fn Grid.jamming_besides(self, ignored: u64) -> Jamming {
  proved require @fills(ignored)
  claim every tone in 0..max_tones {
    has_bit(result.tones, tone) == @shows_whine_besides(ignored, tone)
  }

  claim every slot in 0..max_tones { has_bit(result.slots, slot) == @shows_click(slot) }

  all = low_bits(@tones)
  var rows = all, slots: u64 = 0
  for slot in 0..@tones {
    // `rows` has those that are full so far.
    invariant every tone in 0..max_tones {
      has_bit(rows, tone) == (tone < @tones and every done in 0..slot { @has(tone, done) })
    }

    // The prover can find this one, but only by its longer search.
    invariant every done in 0..max_tones {
      has_bit(slots, done) == (done < slot and @is_full_column(done))
    }

    proof full_mask(@columns[slot], @tones)
    rows &= @columns[slot]
    slots |= u64(@columns[slot] == all) << slot
  }

  tones = rows & ~ignored
  proof lone_tone(self, ignored, rows, slots)
  proof lone_slot(self, rows, slots)
  proof two_tones_read_either_way(self, ignored, rows, slots)

  // When one slot is left, the tone that was sent in it fills its own row, and isn't a whine. The
  // same goes for the slot of the one tone that's left.
  if (slots ^ all).is_power_of_two() and tones.is_power_of_two() { return Jamming { slots } }
  if (rows ^ all).is_power_of_two() and slots.is_power_of_two() { return Jamming { tones } }
  Jamming { tones, slots }
}

// A full row is a whine, unless it's ignored, or it's just the one tone that was heard in the only
// clear slot.
pub spec fn Grid.shows_whine_besides(self, ignored: u64, tone: Int) -> Bool {
  @is_full_row(tone)
    and not has_bit(ignored, tone)
    and not any slot in 0..@tones { @is_alone_besides(ignored, tone, slot) }
}

pub spec fn Grid.shows_whine(self, tone: Int) -> Bool { @shows_whine_besides(0, tone) }

// A full column is a click, unless it's just the one slot that has the only clear tone. With two
// tones a grid can be read either way, and it's a click.
pub spec fn Grid.shows_click(self, slot: Int) -> Bool {
  @is_full_column(slot)
    and (@tones == 2 or not any tone in 0..@tones { @is_alone_in_row(tone, slot) })
}

pub spec fn Grid.is_full_row(self, tone: Int) -> Bool {
  0 <= tone < @tones and every slot in 0..@tones { @has(tone, slot) }
}

pub spec fn Grid.is_full_column(self, slot: Int) -> Bool {
  0 <= slot < @tones and every tone in 0..@tones { @has(tone, slot) }
}

// Apart from the ignored tones, this is the only one in its slot, and all the other slots are full.
pub spec fn Grid.is_alone_besides(self, ignored: u64, tone: Int, slot: Int) -> Bool {
  every row in 0..@tones {
    every column in 0..@tones {
      has_bit(ignored, row) or @has(row, column) == (column != slot or row == tone)
    }
  }
}

pub spec fn Grid.is_alone_in_column(self, tone: Int, slot: Int) -> Bool {
  @is_alone_besides(0, tone, slot)
}

// This is the only slot with its tone, and all the other tones fill their rows.
pub spec fn Grid.is_alone_in_row(self, tone: Int, slot: Int) -> Bool {
  every row in 0..@tones {
    every column in 0..@tones { @has(row, column) == (row != tone or column == slot) }
  }
}

// Each ignored tone has a full row, and at least two tones aren't ignored.
pub spec fn Grid.fills(self, ignored: u64) -> Bool {
  ignored.count_ones() <= @tones - 2 and every tone in 0..max_tones {
    if has_bit(ignored, tone) { @is_full_row(tone) }
  }
}

// Draws a line for each tone, from tone 0 down, with # where it was heard.
Grid is Shown {
  fn text(self) -> Text {
    var drawing = ""
    for tone in 0..@tones {
      if tone > 0 { drawing.push('\n') }
      for slot in 0..@tones {
        drawing.push(if @has(tone, slot) { '#' } else { '.' })
      }
    }

    drawing
  }
}

Grid is Equal
