import ./model { plain_decode }

fn rotations_of_four() -> Codebook {
  Codebook.of(4, 4, [[0, 1, 2, 3], [1, 2, 3, 0], [2, 3, 0, 1], [3, 0, 1, 2]])
}

// A drawing has a row for each tone, with # where it was heard.
fn drawn(rows: [Str]) -> Grid {
  var heard = Grid.silent(rows.size)
  for tone, row in rows {
    for slot, cell in row.bytes { heard.set(tone, slot, cell == '#') }
  }

  heard
}

fn exactly(command: Size, jamming: Jamming) -> Decoded {
  :exact(Reception { command, interference: Interference { jamming } })
}

test "a table that breaks a rule is refused" {
  expect Codebook.of(3, 3, []) fails :empty
  expect Codebook.of(3, 3, [[0, 1, 2], [1, 1, 0]]) fails :not_an_ordering(1)
  expect Codebook.of(3, 3, [[0, 1, 2], [1, 2, 0], [0, 2, 1]]) fails :too_close(0, 2)
  expect "{TableError.empty}" == "the table has no codewords"
  expect "{TableError.not_an_ordering(1)}" == "codeword 1 doesn't use each tone exactly once"
  expect "{TableError.too_close(0, 2)}"
    == "codewords 0 and 2 differ in fewer slots than the distance"
}

test "a command is sent as one tone in each slot" {
  expect rotations_of_four().encode(1) == drawn(["...#", "#...", ".#..", "..#."])
}

test "a whine and two clicks are survived and described" {
  heard = drawn([".#.#", "##.#", "####", ".###"])
  expect rotations_of_four().decode(heard) == exactly(1, Jamming { tones: 0b0100, slots: 0b1010 })
}

test "one clear slot or tone is enough when the codewords differ everywhere" {
  book = rotations_of_four()
  expect book.decode(drawn(["###.", "###.", "####", "###."]))
    == exactly(3, Jamming { slots: 0b111 })
  expect book.decode(drawn(["####", "####", "####", ".#.."]))
    == exactly(2, Jamming { tones: 0b111 })
}

test "missing and stray tones are counted apart from the jamming" {
  :nearest(reception) = rotations_of_four().decode(drawn(["#.##", "####", "..#.", "...."])) else {
    panic("it wasn't a near match")
  }

  expect reception.command == 0
  expect "{reception.interference}" == "whine on tone 1; 1 missing tone; 2 stray tones"
}

test "a tie is undecodable" {
  book = rotations_of_four()
  expect book.decode(Grid.silent(4)) == :undecodable(Jamming {})
  expect book.decode(drawn(["#..#", "##..", ".##.", "..##"])) == :undecodable(Jamming {})
  expect book.decode(drawn(["####", ".#.#", "####", ".#.#"]))
    == :undecodable(Jamming { tones: 0b0101, slots: 0b1010 })
  expect book.decode(drawn(["####", "####", "####", "####"]))
    == :undecodable(Jamming { tones: 0b1111, slots: 0b1111 })
}

test "a blip on an idle wire isn't an exact match" {
  expect rotations_of_four().decode(drawn(["#...", "....", "....", "...."])) is :nearest(_)
}

test "every grid of three tones decodes as the plain decoder says" {
  table: List<List<u8>> = [[0, 1, 2], [1, 2, 0], [2, 0, 1], [0, 2, 1], [1, 0, 2], [2, 1, 0]]
  book = Codebook.of(3, 2, table[..each(1..=6)])
  for cells in 0..512 {
    heard = Grid.of_slots([u64(cells & 7), u64((cells >> 3) & 7), u64(cells >> 6)])
    expect book.decode(heard) == plain_decode(book, heard)
  }
}
