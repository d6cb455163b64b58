import ./model { plain_decode }

fn rotations_of_four() -> Codebook {
  Codebook.of(4, 4, [[0, 1, 2, 3], [1, 2, 3, 0], [2, 3, 0, 1], [3, 0, 1, 2]])
}

// A drawing has a row for each tone, with # where it was heard.
fn drawn(rows: [Str]) -> Grid {
  var heard = Grid.silent(rows.size)
  for tone, row in rows {
    for slot, cell in row.bytes { heard.set(tone, slot, cell == '#') }
  }

  heard
}

fn exactly(command: Size, jamming: Jamming) -> Decoded {
  :exact(Reception { command, interference: Interference { jamming } })
}

test "a table that breaks a rule is refused" {
  expect Codebook.of(3, 3, []) fails :empty
  expect Codebook.of(3, 3, [[0, 1, 2], [1, 1, 0]]) fails :not_an_ordering(1)
  expect Codebook.of(3, 3, [[0, 1, 2], [1, 2, 0], [0, 2, 1]]) fails :too_close(0, 2)
  expect "{TableError.empty}" == "the table has no codewords"
  expect "{TableError.not_an_ordering(1)}" == "codeword 1 doesn't use each tone exactly once"
  expect "{TableError.too_close(0, 2)}"
    == "codewords 0 and 2 differ in fewer slots than the distance"
}

test "a table's codewords are used as they're given, at the distance that's asked for" {
  table: List<List<u8>> = [[2, 3, 4, 5, 0, 1], [0, 1, 2, 3, 4, 5], [5, 0, 1, 2, 3, 4]]
  distance = each(1..=6)
  book = Codebook.of(6, distance, table)
  expect (book.tones(), book.distance(), book.commands()) == (6, distance, 3)
  for command, word in table { expect book.codeword(command) == word }
  expect Codebook.of(6, 6, table + [[1, 4, 3, 0, 5, 4]]) fails :not_an_ordering(3)
  expect Codebook.of(6, 6, table + [[1, 4, 3, 0, 2, 5]]) fails :too_close(1, 3)
}

test "a command is sent as one tone in each slot" {
  expect rotations_of_four().encode(1) == drawn(["...#", "#...", ".#..", "..#."])
}

test "a whine and two clicks are survived and described" {
  heard = drawn([".#.#", "##.#", "####", ".###"])
  expect rotations_of_four().decode(heard) == exactly(1, Jamming { tones: 0b0100, slots: 0b1010 })
}

test "one clear slot or tone is enough when the codewords differ everywhere" {
  book = rotations_of_four()
  expect book.decode(drawn(["###.", "###.", "####", "###."]))
    == exactly(3, Jamming { slots: 0b111 })
  expect book.decode(drawn(["####", "####", "####", ".#.."]))
    == exactly(2, Jamming { tones: 0b111 })
}

test "missing and stray tones are counted apart from the jamming" {
  :nearest(reception) = rotations_of_four().decode(drawn(["#.##", "####", "..#.", "...."])) else {
    panic("it wasn't a near match")
  }

  expect reception.command == 0
  expect "{reception.interference}" == "whine on tone 1; 1 missing tone; 2 stray tones"
}

test "a tie is undecodable" {
  book = rotations_of_four()
  expect book.decode(Grid.silent(4)) == :undecodable(Jamming {})
  expect book.decode(drawn(["#..#", "##..", ".##.", "..##"])) == :undecodable(Jamming {})
  expect book.decode(drawn(["####", ".#.#", "####", ".#.#"]))
    == :undecodable(Jamming { tones: 0b0101, slots: 0b1010 })
  expect book.decode(drawn(["####", "####", "####", "####"]))
    == :undecodable(Jamming { tones: 0b1111, slots: 0b1111 })
}

test "a blip on an idle wire isn't an exact match" {
  expect rotations_of_four().decode(drawn(["#...", "....", "....", "...."])) is :nearest(_)
}

// The grid is the same as if the command had been sent. README.md gives this as a limit.
test "jamming that covers a whole codeword is an exact match, even on an idle wire" {
  jamming = Jamming { tones: 0b0011, slots: 0b1100 }
  var heard = Grid.silent(4)
  heard.jam(jamming)
  expect rotations_of_four().decode(heard) == exactly(0, jamming)
}

test "three clicks and a whine on an idle wire look like a command under three clicks" {
  var heard = Grid.silent(4)
  heard.jam(Jamming { tones: 0b0100, slots: 0b0111 })
  expect rotations_of_four().decode(heard) == exactly(3, Jamming { slots: 0b0111 })
}

test "every grid of three tones decodes as the plain decoder says" {
  table: List<List<u8>> = [[0, 1, 2], [1, 2, 0], [2, 0, 1], [0, 2, 1], [1, 0, 2], [2, 1, 0]]
  book = Codebook.of(3, 2, table[..each(1..=6)])
  for cells in 0..512 {
    heard = Grid.of_slots([u64(cells & 7), u64((cells >> 3) & 7), u64(cells >> 6)])
    expect book.decode(heard) == plain_decode(book, heard)
  }
}

fn table_of(book: Codebook) -> List<List<u8>> { book.code.words }

test "a codebook that's built keeps both rules" {
  tones = each(2, 3, 6, 7, 10, 15, 33, 64)
  book = Codebook.strongest(tones, min(each(2, 20, 150), tones * tones - tones))
  table = table_of(book)
  for command, word in table {
    expect word.sorted() == List.filled_by(tones, tone => u8(tone))
    for other in table[..command] {
      expect List.filled_by(tones, slot => Int(word[slot] != other[slot])).sum() >= book.distance()
    }
  }
}

test "a codebook that can't be built says why" {
  expect Codebook.new(8, 7, 57) fails :impossible(56)
  expect Codebook.new(4, 5, 2) fails :impossible(1)
  expect Codebook.new(2, each(3, 64), 1).commands() == 1
  expect Codebook.strongest(4, 25) fails :impossible(24)
  expect Codebook.new(8, 4, 337, patience: 0) fails :not_found(336)
  expect Codebook.new(8, 4, 337).commands() == 337
  expect "{BuildError.impossible(56)}".ends_with("has over 56 codewords")
  expect "{BuildError.not_found(9)}" == "the search ran out of patience after 9 codewords"
}

fn strongest_distance(tones: ToneCount, commands: CommandCount) -> Int {
  Codebook.strongest(tones, commands).distance()
}

test strongest_distance {
  2, 2    => 2
  4, 13   => 2
  6, 12   => 5
  8, 8    => 8
  8, 9    => 7
  8, 56   => 7
  8, 57   => 6
  16, 240 => 15
  64, 65  => 63
}

test "a receiver may take a command that it doesn't have for a near match" {
  var heard = Codebook.new(4, 3, 12).encode(4)
  heard.jam(Jamming { slots: 0b0110 })
  expect Codebook.new(4, 3, 2).decode(heard) is :nearest(_)
}

test "adding commands leaves the earlier codewords alone" {
  (tones, distance) = each((8, 6), (7, 4), (15, 13))
  expect table_of(Codebook.new(tones, distance, 60))[..40]
    == table_of(Codebook.new(tones, distance, 40))
}

test "adding commands leaves the earlier codewords alone, at every size" {
  (tones, spare) = (each(3..=64), each(0, 1, 2))
  distance = tones - spare
  table = table_of(Codebook.new(tones, distance, tones))
  for commands in [1, 2, table.size - 1] {
    expect table_of(Codebook.new(tones, distance, commands)) == table[..commands]
  }
}

// The most is tones! / (distance - 1)!, and these are the sizes where that stops fitting in an Int.
test "a count is only called impossible above the bound" {
  expect Codebook.new(18, 2, 1 << 56) fails :impossible(6_402_373_705_728_000)
  expect search.upper_bound(20, 2) == 2_432_902_008_176_640_000
  expect search.upper_bound(each(21, 64), 2) is none
}

fn last_codeword(tones: ToneCount, distance: Distance, commands: CommandCount) -> List<u8> {
  copy Codebook.new(tones, distance, commands).codeword(commands - 1)
}

// Installed devices would take each other's commands for different ones if any of these changed.
test last_codeword {
  6, 6, 5    => [4, 5, 0, 1, 2, 3]
  8, 7, 40   => [7, 2, 6, 3, 5, 0, 4, 1]
  9, 8, 50   => [4, 1, 7, 0, 6, 3, 8, 5, 2]
  10, 8, 300 => [6, 3, 8, 4, 5, 7, 9, 1, 0, 2]
  7, 4, 100  => [2, 0, 5, 3, 1, 4, 6]
  6, 3, 200  => [1, 4, 0, 2, 3, 5]
  5, 2, 77   => [1, 4, 2, 0, 3]
  10, 9, 12  => [9, 5, 0, 6, 2, 4, 7, 1, 8, 3]
  8, 4, 340  => [0, 7, 5, 2, 6, 3, 1, 4]
}

test "there's a command for each tone at the two largest distances" {
  tones = each(2..=64)
  expect Codebook.new(tones, tones - each(0, 1), tones).commands() == tones
}

fn capacity(tones: ToneCount, distance: Distance) -> Int {
  code = search.collect(tones, distance, 5000, default_patience)
  code.words.size
}

test "the count in not_found is the most that can be asked for" {
  (tones, distance, most) = each((6, 5, 12), (12, 9, 1320), (14, 11, 2184))
  expect Codebook.new(tones, distance, most).commands() == most
  expect Codebook.new(tones, distance, most + 1) fails BuildError.not_found(most)
}

test "README.md's counts that come from the search" {
  expect capacity(12, 11) == 21
  expect capacity(16, 13) == 243
}

test "a lone command is the answer for every grid, even at a distance over the tones" {
  book = Codebook.new(3, each(1, 3, 4, 5, 64), 1)
  for cells in 0..512 {
    heard = Grid.of_slots([u64(cells & 7), u64((cells >> 3) & 7), u64(cells >> 6)])
    expect book.decode(heard) == plain_decode(book, heard)
    expect book.decode(heard) is not :undecodable(_)
  }
}

test "a message is silence, every tone twice, silence and the codeword" {
  expect Codebook.new(4, 4, 4).message(1) == [0, 1, 1, 2, 2, 4, 4, 8, 8, 0, 2, 4, 8, 1]

  tones = each(2..=64)
  book = Codebook.new(tones, tones, 2)
  var expected: List<u64> = [0]
  for tone in 0..tones { expected.grow_by(2, u64(1) << tone) }
  expected.push(0)
  expected.extend(book.encode(1).slots())
  expect book.message(1) == expected
}
