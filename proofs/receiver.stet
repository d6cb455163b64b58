// Why a receiver's mask says what its list does.
part of receiver

proof fn tones_left(ignored: u64, tones: [Int], n: Int) {
  require 0 <= n <= 64, every tone in tones { 0 <= tone < n }
  require every bit in 0..64 { has_bit(ignored, bit) == tones.has(bit) }
  claim range_list(0, n).count(tone => not tones.has(tone)) == n - ignored.count_ones()

  ones_are_bits(ignored, n)
}
