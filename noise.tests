// What the decoder promises under noise: on small codes for every jamming, and on all sizes for
// random ones.
import random
import ./helpers { random_book, random_lines }
import ./mains { Codebook, Decoded, Grid, Interference, Jamming, Reception, ToneCount }
import ./model { mask_of, plain_decode }

fn jammed(book: Codebook, command: Size, jamming: Jamming) -> Grid {
  var heard = book.encode(command)
  heard.jam(jamming)
  heard
}

fn command_of(decoded: Decoded) -> Size? {
  match decoded {
    :exact(reception) | :nearest(reception) => reception.command
    :undecodable(_) => none
  }
}

// Jams `count` lines. How they're split between tones and slots is even odds, to reach the
// extremes.
fn random_jamming(edit rng: random.Rng, tones: ToneCount, count: Size) -> Jamming {
  whines = rng.below(count + 1)
  Jamming {
    tones: mask_of(random_lines(edit rng, tones, min(whines, tones))),
    slots: mask_of(random_lines(edit rng, tones, min(count - whines, tones))),
  }
}

fn flip_cells(edit rng: random.Rng, edit heard: Grid, count: Size) {
  for _ in 0..count {
    (tone, slot) = (rng.below(heard.tones), rng.below(heard.tones))
    heard.set(tone, slot, not heard.has(tone, slot))
  }
}

test "every jamming of a small code is survived below its distance, and never misleads" {
  (tones, distance, commands) = each((3, 3, 3), (4, 2, 24), (4, 3, 12), (5, 4, 20), (5, 5, 5))
  book = Codebook.new(tones, distance, commands)
  for command in 0..commands {
    for lines in 0..1 << (2 * tones) {
      jamming = Jamming { tones: u64(lines >> tones), slots: u64(lines % (1 << tones)) }
      decoded = book.decode(jammed(book, command, jamming))
      if jamming.count() < distance {
        expect decoded == :exact(Reception { command, interference: Interference { jamming } })
      } else {
        expect decoded is :undecodable(_) or (decoded is :exact(got) and got.command == command)
      }
    }
  }
}

test "two tones survive one jammed line" {
  book = Codebook.new(2, 2, 2)
  (command, line) = (each(0..2), each(u64(1), 2))
  jamming = each(Jamming { tones: line }, Jamming { slots: line })
  expect book.decode(jammed(book, command, jamming)) is :exact(got) and got.command == command
}

test "the most jamming that's promised is survived at any size" (tones: ToneCount, seed: u64) {
  var rng = random.new(seed)
  book = random_book(edit rng, tones, small_chance: 0.5)
  for _ in 0..20 {
    command = rng.below(book.commands())
    jamming = random_jamming(edit rng, tones, book.distance() - 1)
    expect book.decode(jammed(book, command, jamming)) is :exact(got)
      and got.command == command
      and (tones == 2 or got.interference == Interference { jamming })
  }
}

test "heavier jamming never gives another command" (tones: ToneCount, seed: u64) {
  var rng = random.new(seed)
  book = random_book(edit rng, tones, small_chance: 0.5)
  for _ in 0..20 {
    command = rng.below(book.commands())
    jamming = random_jamming(edit rng, tones, rng.between(book.distance(), 2 * tones))
    found = command_of(book.decode(jammed(book, command, jamming)))
    expect found is none or found == command
  }
}

test "a missing or stray tone costs no more than a jammed line" (tones: ToneCount, seed: u64) {
  var rng = random.new(seed)
  book = random_book(edit rng, tones, small_chance: 0.5)
  for _ in 0..20 {
    (command, flips) = (rng.below(book.commands()), rng.below(book.distance()))
    var heard = jammed(book, command, random_jamming(edit rng, tones, book.distance() - 1 - flips))
    flip_cells(edit rng, edit heard, flips)
    expect command_of(book.decode(heard)) == command
  }
}

// Tries each way to flip up to `flips` more cells, from `first_cell` on.
fn survives_flips(
  book: Codebook,
  command: Size,
  heard: Grid,
  flips: Size,
  first_cell: Size,
) -> Bool {
  if command_of(book.decode(heard)) != command { return false }
  if flips == 0 { return true }
  for cell in first_cell..heard.tones * heard.tones {
    (tone, slot) = (cell / heard.tones, cell % heard.tones)
    var flipped = heard
    flipped.set(tone, slot, not heard.has(tone, slot))
    if not survives_flips(book, command, flipped, flips - 1, cell + 1) { return false }
  }

  true
}

// Random flips seldom fill a line, break a jammed one, or all land on one rival's cells.
test "every mix of jamming and flipped cells below the distance is survived by a small code" {
  set_time_limit(120s)
  (tones, distance, commands) =
    each((2, 2, 2), (3, 3, 3), (4, 3, 12), (4, 4, 4), (5, 4, 20), (5, 5, 5))
  book = Codebook.new(tones, distance, commands)
  for command in 0..commands {
    for lines in 0..1 << (2 * tones) {
      jamming = Jamming { tones: u64(lines >> tones), slots: u64(lines % (1 << tones)) }
      if jamming.count() >= distance { continue }
      flips = distance - 1 - jamming.count()
      expect survives_flips(book, command, jammed(book, command, jamming), flips, 0)
    }
  }
}

// One of the book's codewords, under any amount of jamming and flipped cells.
fn noisy_frame(edit rng: random.Rng, book: Codebook) -> Grid {
  tones = book.tones()
  jamming = random_jamming(edit rng, tones, rng.below(tones + 3))
  var heard = jammed(book, rng.below(book.commands()), jamming)

  // A second sender makes near ties.
  if rng.chance(0.3) {
    for slot, tone in book.codeword(rng.below(book.commands())) { heard.set(tone, slot) }
  }

  flip_cells(edit rng, edit heard, rng.choice([0, 1, 3, tones, tones * tones]) else 0)
  heard
}

test "any noise decodes as the plain decoder says" (tones: ToneCount, seed: u64) {
  var rng = random.new(seed)
  book = random_book(edit rng, tones, small_chance: 0.5)
  for _ in 0..6 {
    heard = noisy_frame(edit rng, book)
    expect book.decode(heard) == plain_decode(book, heard)
  }
}

test "a large codebook decodes as the plain decoder says" {
  var rng = random.new(1)
  (tones, distance, commands) = each((6, 2, 720), (8, 6, 336), (10, 8, 720), (17, 15, 1001))
  book = Codebook.new(tones, distance, commands)
  for _ in 0..60 {
    heard = noisy_frame(edit rng, book)
    expect book.decode(heard) == plain_decode(book, heard)
  }
}

test "every grid of four tones decodes as the plain decoder says" {
  set_time_limit(120s)
  (distance, commands) = each((4, 4), (3, 12))
  book = Codebook.new(4, distance, commands)
  for cells in 0..1 << 16 {
    heard = Grid.of_slots([0, 4, 8, 12].map(shift => u64((cells >> shift) & 15)))
    expect book.decode(heard) == plain_decode(book, heard)
  }
}
