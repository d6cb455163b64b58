// Builds the whole of every family that comes from a field, which compares all its pairs, and
// checks that none of its codewords has changed. pinned.tests only has time for samples of them.
// From the project's top, run `stet build slow/families.stet -o tmp/families && tmp/families`.
// It takes about four minutes.
import crc { crc32 }
import mains { Codebook, CommandCount, Distance, ToneCount }

const field_sizes = [
  4, 5, 7, 8, 9, 11, 13, 16, 17, 19, 23, 25, 27, 29, 31, 32, 37, 41, 43, 47, 49, 53, 59, 61, 64,
]

// If this changes, installed devices would take each other's commands for different ones.
const pinned: u32 = 0x44ee_fa65

fn add_family(edit checksum: u32, tones: ToneCount, distance: Distance, commands: CommandCount) {
  book = Codebook.new(tones, distance, commands, patience: 0)
  for command in 0..commands { checksum = crc32(checksum, book.codeword(command)) }
}

fn main() -> u8 {
  var checksum: u32 = 0
  for size in field_sizes {
    add_family(edit checksum, size, size - 1, size * (size - 1))
    if size < 64 {
      add_family(edit checksum, size + 1, size - 1, (size + 1) * size * (size - 1))
    }
  }

  Console.print("checksum {checksum.hex(8)}: {if checksum == pinned { "ok" } else { "CHANGED" }}")
  u8(checksum != pinned)
}
