// The marker that shows where a message starts. A message is a silent slot, the marker, a silent
// slot and a codeword.
import ./bits { full_mask, has_bit, low_bits }
import ./grid { ToneCount, max_tones }

pub fn message_size(tones: ToneCount) -> Int { 3 * tones + 2 }

// Where a message's codeword starts.
pub fn frame_start(tones: ToneCount) -> Int { 2 * tones + 2 }

// The marker has each tone in this slot of a message and the next. No tone is sent twice running
// anywhere else, since a codeword has each tone once, and silence on both sides.
pub fn marker_slot(tone: Int) -> Int { 2 * tone + 1 }

// Says whether these slots, taken as a message, have its marker.
pub fn has_marker(slots: [u64], tones: ToneCount) -> Bool {
  require slots.size == message_size(tones)
  proved require every heard in slots { heard <= low_bits(tones) }
  claim never panics
  claim result == shows_marker(slots, tones)

  all = low_bits(tones)
  var whines = all
  for done, heard in slots {
    invariant every tone in 0..tones {
      has_bit(whines, tone) == every at in 0..done { has_tone(slots, tone, at) }
    }

    whines &= heard
  }

  // A whine or a click would pass for a tone's part of the marker, so such a tone has no say.
  var usable = 0, marked = 0
  for tone in 0..tones {
    invariant usable == range_list(0, tone).count(done => is_usable(slots, tones, done))
    invariant marked == range_list(0, tone).count(done => is_marked(slots, tones, done))

    (first, second) = (slots[marker_slot(tone)], slots[marker_slot(tone) + 1])
    proof full_mask(first, tones)
    proof full_mask(second, tones)
    if has_bit(whines, tone) or first == all or second == all { continue }
    usable += 1
    marked += Int(has_bit(first & second, tone))
  }

  marked >= 2 and 2 * marked > usable
}

// The claims are in the words below, which go a cell at a time and don't use the layout above.

// The message for this codeword has this tone in this slot.
pub spec fn is_in_message(word: [u8], tone: Int, at: Int) -> Bool {
  n = word.size
  (0 <= tone < n and (at == 2 * tone + 1 or at == 2 * tone + 2))
    or (2 * n + 2 <= at < 3 * n + 2 and word[at - (2 * n + 2)] == tone)
}

pub spec fn shows_marker(slots: [u64], tones: Int) -> Bool {
  usable = range_list(0, tones).count(tone => is_usable(slots, tones, tone))
  marked = range_list(0, tones).count(tone => is_marked(slots, tones, tone))
  marked >= 2 and 2 * marked > usable
}

pub spec fn is_usable(slots: [u64], tones: Int, tone: Int) -> Bool {
  not (every at in 0..slots.size { has_tone(slots, tone, at) })
    and not has_every_tone(slots, tones, 2 * tone + 1)
    and not has_every_tone(slots, tones, 2 * tone + 2)
}

pub spec fn is_marked(slots: [u64], tones: Int, tone: Int) -> Bool {
  is_usable(slots, tones, tone)
    and has_tone(slots, tone, 2 * tone + 1)
    and has_tone(slots, tone, 2 * tone + 2)
}

pub spec fn has_every_tone(slots: [u64], tones: Int, at: Int) -> Bool {
  every tone in 0..tones { has_tone(slots, tone, at) }
}

pub spec fn has_tone(slots: [u64], tone: Int, at: Int) -> Bool {
  0 <= tone < max_tones and 0 <= at < slots.size and has_bit(slots[at], tone)
}
