// The marker that shows where a message starts. A message is a silent slot, the marker, a silent
// slot and a codeword.
import ./grid { ToneCount, has_bit, low_bits }

pub fn message_size(tones: ToneCount) -> Int { 3 * tones + 2 }

// Where a message's codeword starts.
pub fn frame_start(tones: ToneCount) -> Int { 2 * tones + 2 }

// The marker has each tone in this slot of a message and the next. No tone is sent twice running
// anywhere else, since a codeword has each tone once, and silence on both sides.
pub fn marker_slot(tone: Int) -> Int { 2 * tone + 1 }

// Says whether these slots, taken as a message, have its marker.
pub fn has_marker(slots: [u64], tones: ToneCount) -> Bool {
  require slots.size == message_size(tones)

  all = low_bits(tones)
  var whines = all
  for heard in slots { whines &= heard }

  // A whine or a click would pass for a tone's part of the marker, so such a tone has no say.
  var usable = 0, marked = 0
  for tone in 0..tones {
    (first, second) = (slots[marker_slot(tone)], slots[marker_slot(tone) + 1])
    if has_bit(whines, tone) or first == all or second == all { continue }
    usable += 1
    marked += Int(has_bit(first & second, tone))
  }

  marked >= 2 and 2 * marked > usable
}
