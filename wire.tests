fn diagonal() -> Grid { Grid.of_slots([1, 2, 4, 8]) }

fn cells_heard(frame: Grid) -> Int { frame.slots().sum(slot => slot.count_ones()) }

test "a quiet wire changes nothing" {
  var wire = Wire.new(Noise {})
  expect wire.carry(diagonal()) == diagonal()
}

test "a charger drowns its tone in every frame" {
  var wire = Wire.new(Noise { chargers: [Charger { tone: 1 }, Charger { tone: 63 }] })
  for _ in 0..3 {
    expect "{wire.carry(diagonal())}" == "#...\n####\n..#.\n...#"
  }
}

test "a dimmer's clicks drift from frame to frame" {
  var wire = Wire.new(Noise { dimmers: [Dimmer { period: 3, delay: 5 }] })
  for slots in [u64(0), 0b0010, 0b1001, 0b0100] {
    expect wire.carry(diagonal()).jamming() == Jamming { slots }
  }
}

test "a dimmer with the longest period clicks once" {
  var wire = Wire.new(Noise { dimmers: [Dimmer { period: Int.max_value(), delay: 1 }] })
  expect wire.carry(diagonal()).jamming() == Jamming { slots: 0b10 }
  expect wire.carry(diagonal()) == diagonal()
}

test "jamming is heard even where every tone goes missing" {
  var wire = Wire.new(Noise { chargers: [Charger { tone: 0 }], missing_chance: 1.0 })
  expect "{wire.carry(diagonal())}" == "####\n....\n....\n...."
}

test "tones stray at the given rate, and the same way for the same seed" {
  noise = Noise { stray_chance: 0.25 }
  var wire = Wire.new(noise, 7), twin = Wire.new(noise, 7), stray = 0
  for _ in 0..1000 {
    heard = wire.carry(diagonal())
    expect heard == twin.carry(diagonal())
    stray += cells_heard(heard) - 4
  }

  // A quarter of 12,000 cells, give or take four standard deviations.
  expect 2810 < stray < 3190
}

test "tones go missing at the given rate, and none strays for it" {
  var wire = Wire.new(Noise { missing_chance: 0.25 }, 7), missing = 0
  for _ in 0..3000 {
    heard = wire.carry(diagonal())
    for slot, cells in heard.slots() { expect cells == 0 or cells == diagonal().slots()[slot] }
    missing += 4 - cells_heard(heard)
  }

  // A quarter of 12,000 tones, give or take four standard deviations.
  expect 2810 < missing < 3190
}

test "a tone that was sent isn't lost to stray ones" {
  var wire = Wire.new(Noise { stray_chance: 0.9 })
  for _ in 0..1000 {
    heard = wire.carry(diagonal())
    for slot in 0..4 { expect heard.has(slot, slot) }
  }
}

test "hiss reaches every cell of a frame of any size" {
  tones = each(2..=64)
  var full = Grid.silent(tones)
  full.jam(Jamming { slots: u64.max_value() })
  var wire = Wire.new(Noise { missing_chance: 1.0, stray_chance: 1.0 })
  expect wire.carry(Grid.silent(tones)) == full
  expect wire.carry(full) == Grid.silent(tones)
}

test "each seed and each frame has its own hiss" {
  var frames = Set<List<u64>>()
  for seed in [Int.min_value(), -1, 0, 1, Int.max_value()] {
    var wire = Wire.new(Noise { stray_chance: 0.5 }, seed)
    for _ in 0..3 { frames.add(copy wire.carry(Grid.silent(8)).slots()) }
  }

  expect frames.size == 15
}

// A seed's run can be repeated in a later version, too.
test "frames of every size are carried as they always were" {
  (missing_chance, stray_chance, expected) = each(
    (0.1, 0.1, u64(10764508633372438191)),
    (0.3, 0.0, u64(4403555388068234523)),
    (0.0, 0.02, u64(9314924245771885407)),
  )

  (charger, dimmer) = (Charger { tone: 2 }, Dimmer { period: 7, delay: 3 })
  noise = Noise { chargers: [charger], dimmers: [dimmer], missing_chance, stray_chance }
  var wire = Wire.new(noise, 5), checksum: u64 = 0
  for tones in 2..=64 {
    heard = wire.carry(Grid.of_slots(List.filled_by(tones, tone => u64(1) << tone)))
    for slot in heard.slots() {
      checksum = (checksum ^ slot ^ (checksum >> 32)) *% 0x100000001b3
    }
  }

  expect checksum == expected
}
