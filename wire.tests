import ./grid { Jamming }

fn diagonal() -> Grid { Grid.of_slots([1, 2, 4, 8]) }

fn cells_heard(frame: Grid) -> Int { frame.slots().sum(slot => slot.count_ones()) }

test "a quiet wire changes nothing" {
  var wire = Wire.new(Noise {})
  expect wire.carry(diagonal()) == diagonal()
}

test "a charger drowns its tone in every frame" {
  var wire = Wire.new(Noise { chargers: [Charger { tone: 1 }, Charger { tone: 63 }] })
  for _ in 0..3 {
    expect "{wire.carry(diagonal())}" == "#...\n####\n..#.\n...#"
  }
}

test "a dimmer's clicks drift from frame to frame" {
  var wire = Wire.new(Noise { dimmers: [Dimmer { period: 3, delay: 5 }] })
  for slots in [u64(0), 0b0010, 0b1001, 0b0100] {
    expect wire.carry(diagonal()).jamming() == Jamming { slots }
  }
}

test "a dimmer with the longest period clicks once" {
  var wire = Wire.new(Noise { dimmers: [Dimmer { period: Int.max_value(), delay: 1 }] })
  expect wire.carry(diagonal()).jamming() == Jamming { slots: 0b10 }
  expect wire.carry(diagonal()) == diagonal()
}

test "jamming is heard even where every tone goes missing" {
  var wire = Wire.new(Noise { chargers: [Charger { tone: 0 }], missing_chance: 1.0 })
  expect "{wire.carry(diagonal())}" == "####\n....\n....\n...."
}

test "tones stray at the given rate, and the same way for the same seed" {
  noise = Noise { stray_chance: 0.25 }
  var wire = Wire.new(noise, 7), twin = Wire.new(noise, 7), stray = 0
  for _ in 0..1000 {
    heard = wire.carry(diagonal())
    expect heard == twin.carry(diagonal())
    stray += cells_heard(heard) - 4
  }

  // A quarter of 12,000 cells, give or take four standard deviations.
  expect 2810 < stray < 3190
}

test "tones go missing at the given rate, and none strays for it" {
  var wire = Wire.new(Noise { missing_chance: 0.25 }, 7), missing = 0
  for _ in 0..3000 {
    heard = wire.carry(diagonal())
    for slot, cells in heard.slots() { expect cells == 0 or cells == diagonal().slots()[slot] }
    missing += 4 - cells_heard(heard)
  }

  // A quarter of 12,000 tones, give or take four standard deviations.
  expect 2810 < missing < 3190
}

test "a tone that was sent isn't lost to stray ones" {
  var wire = Wire.new(Noise { stray_chance: 0.9 })
  for _ in 0..1000 {
    heard = wire.carry(diagonal())
    for slot in 0..4 { expect heard.has(slot, slot) }
  }
}

test "hiss reaches every cell of a frame of any size" {
  tones = each(2..=64)
  var full = Grid.silent(tones)
  full.jam(Jamming { slots: u64.max_value() })
  var wire = Wire.new(Noise { missing_chance: 1.0, stray_chance: 1.0 })
  expect wire.carry(Grid.silent(tones)) == full
  expect wire.carry(full) == Grid.silent(tones)
}

test "each seed and each frame has its own hiss" {
  var frames = Set<List<u64>>()
  for seed in [Int.min_value(), -1, 0, 1, Int.max_value()] {
    var wire = Wire.new(Noise { stray_chance: 0.5 }, seed)
    for _ in 0..3 { frames.add(copy wire.carry(Grid.silent(8)).slots()) }
  }

  expect frames.size == 15
}

// A seed's run can be repeated in a later version, too.
test "frames of every size are carried as they always were" {
  (missing_chance, stray_chance, expected) = each(
    (0.1, 0.1, u64(10764508633372438191)),
    (0.3, 0.0, u64(4403555388068234523)),
    (0.0, 0.02, u64(9314924245771885407)),
  )

  (charger, dimmer) = (Charger { tone: 2 }, Dimmer { period: 7, delay: 3 })
  noise = Noise { chargers: [charger], dimmers: [dimmer], missing_chance, stray_chance }
  var wire = Wire.new(noise, 5), checksum: u64 = 0
  for tones in 2..=64 {
    heard = wire.carry(Grid.of_slots(List.filled_by(tones, tone => u64(1) << tone)))
    for slot in heard.slots() {
      checksum = (checksum ^ slot ^ (checksum >> 32)) *% 0x100000001b3
    }
  }

  expect checksum == expected
}

fn hissing_house() -> Noise {
  Noise {
    chargers: [Charger { tone: 2 }, Charger { tone: 5 }],
    dimmers: [Dimmer { period: 4, delay: 1 }],
    missing_chance: 0.1,
    stray_chance: 0.1,
  }
}

test "a run has the chargers within its tones, and the dimmers run on from call to call" {
  chargers: List<Charger> = [Charger { tone: 1 }, Charger { tone: 3 }]
  var wire = Wire.new(Noise { chargers, dimmers: [Dimmer { period: 3, delay: 2 }] })
  expect wire.carry_slots(3, [0, 1, 0, 4]) == [2, 3, 7, 6]
  expect wire.carry_slots(3, []).is_empty()
  expect wire.carry_slots(4, [0]) == [10]
  expect wire.carry_slots(64, [0, 1 << 63]) == [u64.max_value(), (1 << 63) + 10]
}

test "24 slots come out the same as frames, as one run and as a mix with a refused run" {
  sent = List.filled_by(24, slot => u64(1) << (slot * 3 % 8))
  seed = each(0..20)
  var framed = Wire.new(hissing_house(), seed), in_frames = List<u64>()
  for frame in sent.chunks(8) { in_frames.extend(framed.carry(Grid.of_slots(frame)).slots()) }

  var whole = Wire.new(hissing_house(), seed)
  expect whole.carry_slots(8, sent) == in_frames

  var mixed = Wire.new(hissing_house(), seed), in_pieces = List<u64>()
  for run in [sent[..3], sent[3..3], sent[3..8]] { in_pieces.append(mixed.carry_slots(8, run)) }
  in_pieces.extend(mixed.carry(Grid.of_slots(sent[8..16])).slots())
  expect mixed.carry_slots(8, [1, 256]) fails :unknown_tone(1)
  for slot in sent[16..] { in_pieces.append(mixed.carry_slots(8, [slot])) }
  expect in_pieces == in_frames
}

type Piece = frame | run(u8)

test "any split gives the same slots" (tones: ToneCount, noise: Noise, seed: Int, split: [Piece]) {
  var rng = random.new(seed), wire = Wire.new(noise, seed)
  var sent = List<u64>(), heard = List<u64>()
  for piece in split {
    size = if piece is :run(length) { Int(length) } else { tones }
    slots = List.filled_by(size, _ => rng.next() & low_bits(tones))
    sent.extend(slots)
    match piece {
      :frame => heard.extend(wire.carry(Grid.of_slots(slots)).slots())
      :run(_) => heard.append(wire.carry_slots(tones, slots))
    }
  }

  var twin = Wire.new(noise, seed)
  expect twin.carry_slots(tones, sent) == heard
}

test "a run is refused at its first slot with a tone that isn't in use" {
  tones = each(2..64)
  bad = each(u64(1) << tones, u64(1) << 63)
  var wire = Wire.new(Noise {})
  expect wire.carry_slots(tones, [0, low_bits(tones), bad, bad]) fails :unknown_tone(2)
  expect "{SlotError.unknown_tone(2)}" == "slot 2 has a tone that isn't in use"
}
