// Why a receiver's masks say what its list and its frame do.
part of receiver

proof fn tones_left(ignored: u64, tones: [Int], n: Int) {
  require 0 <= n <= 64, every tone in tones { 0 <= tone < n }
  require every bit in 0..64 { has_bit(ignored, bit) == tones.has(bit) }
  claim range_list(0, n).count(tone => not tones.has(tone)) == n - ignored.count_ones()

  ones_are_bits(ignored, n)
}

// The decoder leaves out the right lines, except in a frame that's too damaged to deliver.
pub proof fn what_is_left_out(frame: Grid, ignored: u64) {
  require frame.fills(ignored)

  spec lines = left_out(frame, ignored)

  claim lines.count() == ignored.count_ones() + frame.jamming_besides(ignored).count()
  claim lines == frame.jamming()
    or (lines.count() >= frame.tones and frame.jamming().count() >= frame.tones - 1)

  counts_add(frame.jamming_besides(ignored).tones, ignored)
}
