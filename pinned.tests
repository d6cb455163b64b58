// Both ends of a wire build their own codebook, perhaps years apart. If one of these checksums
// changes, installed devices would take each other's commands for different ones. So mend the code,
// and never the checksum.
import crc { crc32 }
import ./family { Family }
import ./mains { Codebook, CommandCount, Distance, ToneCount, default_patience }

// Builds as many of the commands as `new` can.
fn up_to(tones: ToneCount, distance: Distance, commands: CommandCount, patience: Size) -> Codebook {
  Codebook.new(tones, distance, commands, patience) catch e {
    match e {
      :impossible(most) => up_to(tones, distance, most, patience)
      :not_found(found) => up_to(tones, distance, found, patience)
    }
  }
}

fn add_codewords(edit checksum: u32, book: Codebook) {
  checksum = crc32(checksum, "{book.commands()} commands")
  for command in 0..book.commands() { checksum = crc32(checksum, book.codeword(command)) }
}

// More commands than this would take many minutes to build, at best.
const most_commands = 1 << 20

fn size_of(family: Family) -> Size {
  var low: Size = 0, high: Size = most_commands
  while low < high {
    middle = (low + high) / 2
    if family.word(middle) is none { high = middle } else { low = middle + 1 }
  }

  low
}

// Covers every distance. The first checksum is of the first codewords, which go past the rotations
// and into the search. The second is of the family's size, and of words from its last to its first.
fn checksums(tones: ToneCount) -> (u32, u32) {
  var first_words: u32 = 0, families: u32 = 0
  for distance in 1..=tones + Int(tones < 64) {
    add_codewords(edit first_words, up_to(tones, distance, tones + 8, 100))

    family = Family.largest(tones, distance)
    var end = size_of(family)
    families = crc32(families, "{end} words")
    while end > 0 {
      families = crc32(families, family.word(end - 1) else panic("it's before the family's end"))
      end /= 3
    }
  }

  (first_words, families)
}

test checksums {
  2  => (0xe773_b2a2, 0xf263_62dd)
  3  => (0x61a8_9f8b, 0xb012_8cc3)
  4  => (0x9c62_6ea4, 0xe59a_f9de)
  5  => (0xd23b_0554, 0x146e_4411)
  6  => (0x445d_ffb6, 0xbb7b_d75f)
  7  => (0xc2d0_7f98, 0x18a1_69d0)
  8  => (0xb007_aa38, 0x6b8e_3222)
  9  => (0xe439_59b2, 0x57a0_d2ff)
  10 => (0x4aca_6aca, 0x320a_23d0)
  11 => (0x9413_173e, 0x272a_7366)
  12 => (0x779e_fad7, 0x17b7_e791)
  13 => (0x09d2_c4de, 0x4ac6_23ab)
  14 => (0x4879_726f, 0x45a7_bd81)
  15 => (0xb271_3a83, 0xc9cd_bbe3)
  16 => (0xa570_e8c2, 0xa691_4915)
  17 => (0x097b_15b9, 0x1229_df98)
  18 => (0x16ff_23d4, 0x1b4d_ceb6)
  19 => (0xa5db_9a48, 0x5951_1572)
  20 => (0xd26a_0c19, 0x0449_2d04)
  21 => (0xf110_62e8, 0xbee2_66a6)
  22 => (0x2822_95ac, 0x70dc_da50)
  23 => (0x1d82_16ae, 0x4986_871d)
  24 => (0xabf3_4e80, 0xb0ba_0349)
  25 => (0xa053_d1bb, 0x4228_2cf3)
  26 => (0xa889_1706, 0xd998_c69d)
  27 => (0x1399_fb75, 0xe9dc_f429)
  28 => (0x4daa_9525, 0x5702_fe7f)
  29 => (0xcfef_b3cb, 0xe8f8_29a6)
  30 => (0x0d33_ed2f, 0xddde_cf16)
  31 => (0xfd17_015e, 0x2d9d_d345)
  32 => (0x372a_847e, 0x536d_795d)
  33 => (0xaa1c_bec1, 0xbcf4_1571)
  34 => (0x3a6a_4f99, 0x506c_4449)
  35 => (0xf136_4d50, 0x8d56_1208)
  36 => (0x6696_6c4a, 0xfe66_51ac)
  37 => (0x566d_b2a2, 0x5b32_3499)
  38 => (0x7a7b_79ea, 0x5a0e_f9b6)
  39 => (0xcd7e_12f6, 0xee42_b3ef)
  40 => (0x87ac_b7bf, 0xd7fe_b796)
  41 => (0x921b_a15b, 0x7701_dfa5)
  42 => (0xbead_e589, 0x0115_64a3)
  43 => (0x8f4e_049f, 0xba85_9df7)
  44 => (0x88e4_a0a6, 0xb7e6_407c)
  45 => (0x2248_fd05, 0x04ea_67a8)
  46 => (0x2045_1f3c, 0x4dcf_f0de)
  47 => (0x9fe4_959d, 0x30f7_9faa)
  48 => (0x117a_39e3, 0x2642_1121)
  49 => (0x7c89_cc8f, 0xa356_b4c6)
  50 => (0x4f08_1ba9, 0x3743_bc95)
  51 => (0x9203_9453, 0x7cdf_ddf2)
  52 => (0x4129_056e, 0xf07d_b803)
  53 => (0xfe8d_725f, 0x860f_e4c5)
  54 => (0x1dfb_cbf3, 0x85e9_f5f0)
  55 => (0x14be_cb39, 0x36e2_c364)
  56 => (0x2d5f_28eb, 0x40ae_6158)
  57 => (0x7893_b4ac, 0xdd07_c9b1)
  58 => (0x5214_ae0d, 0x8cb5_c7ef)
  59 => (0x7513_dc65, 0x2c6b_26a0)
  60 => (0x4ae7_adfa, 0x526f_7023)
  61 => (0x54f1_453b, 0xadfb_c07a)
  62 => (0xa191_3c72, 0x9bb3_d18b)
  63 => (0x219d_74e5, 0x0fc3_ecee)
  64 => (0x203d_ee59, 0xefa4_a846)
}

// Covers the whole of a codebook that the search has added to until it gave up.
fn searched(tones: ToneCount, distance: Distance) -> (Size, u32) {
  book = up_to(tones, distance, 5000, default_patience)
  var checksum: u32 = 0
  add_codewords(edit checksum, book)
  (book.commands(), checksum)
}

test searched {
  6, 5   => (12, 0xdba3_d903)
  7, 4   => (120, 0xe64a_5e96)
  7, 5   => (42, 0x10b9_118b)
  8, 4   => (1400, 0x0591_dc5d)
  10, 9  => (18, 0x13b6_00fe)
  11, 9  => (110, 0xe641_2861)
  12, 11 => (21, 0x7632_23a8)
  13, 11 => (156, 0x832a_9b89)
  14, 13 => (22, 0x460d_165d)
  15, 13 => (78, 0xd421_b0d3)
  15, 14 => (21, 0x89eb_411e)
  16, 13 => (243, 0x7149_1687)
  18, 17 => (21, 0x4dcb_d9e2)
  20, 19 => (20, 0x7072_3d80)
  21, 19 => (90, 0x8f60_5a52)
  22, 21 => (22, 0xf6e2_9314)
  36, 35 => (36, 0x5e27_a874)
}

// How soon the search gives up decides which distance `strongest` chooses.
expect default_patience == 10_000
