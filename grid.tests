fn diagonal(tones: ToneCount) -> Grid {
  var grid = Grid.silent(tones)
  for slot in 0..tones { grid.set(slot, slot) }
  grid
}

test "a grid is drawn with a row for each tone" {
  var grid = Grid.of_slots([0b010, 0b100, 0b101])
  expect "{grid}" == "..#\n#..\n.##"
  grid.set(2, 2, false)
  expect grid.slots() == [0b010, 0b100, 0b001]
}

test "a detector's output has to fit a frame" {
  expect Grid.of_slots([1]) fails :bad_slot_count(1)
  expect Grid.of_slots([u64(0); 65]) fails :bad_slot_count(65)
  expect Grid.of_slots([0b01, 0b100]) fails :unknown_tone(1)
  expect Grid.of_slots([u64.max_value(); 64]).jamming().count() == 128
  expect "{GridError.bad_slot_count(1)}" == "a grid has 2 to 64 slots, and not 1"
  expect "{GridError.unknown_tone(1)}" == "slot 1 has a tone that's outside the grid"
}

test "jamming fills rows and columns, inside the frame only" {
  var grid = diagonal(4)
  grid.jam(Jamming { tones: 0b1_0010, slots: 0b1_0100 })
  expect "{grid}" == "#.#.\n####\n..#.\n..##"
  expect grid == Grid.of_slots([0b0011, 0b0010, 0b1111, 0b1010])
}

test "jamming of fewer lines than there are tones is found exactly" {
  tones = each(3..=6)
  for whines in 0..=low_bits(tones) {
    for clicks in 0..=low_bits(tones) {
      jamming = Jamming { tones: u64(whines), slots: u64(clicks) }
      var grid = diagonal(tones)
      grid.jam(jamming)
      if jamming.count() < tones { expect grid.jamming() == jamming }
    }
  }
}

test "the last clear line of the widest grid isn't taken for jamming" {
  jamming = each(Jamming { tones: u64.max_value() - 1 }, Jamming { slots: u64.max_value() >> 1 })
  var grid = diagonal(64)
  grid.jam(jamming)
  expect grid.jamming() == jamming
}

test "with two tones, a whine looks just like a click, and is reported as one" {
  var grid = diagonal(2)
  grid.jam(Jamming { tones: 0b01 })
  expect grid.jamming() == Jamming { slots: 0b10 }
}

test "jamming is described in words" {
  expect "{Jamming {}}" == "no jamming"
  expect "{Jamming { tones: 0b100 }}" == "whine on tone 2"
  expect "{Jamming { tones: 0b101, slots: 1 << 63 }}" == "whine on tones 0, 2; clicks in slot 63"
}
