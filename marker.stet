// The marker that shows where a message starts. A message is a silent slot, the marker, a silent
// slot and a codeword.
import ./grid { ToneCount }

pub fn message_size(tones: ToneCount) -> Int { 3 * tones + 2 }

// Where a message's codeword starts.
pub fn frame_start(tones: ToneCount) -> Int { 2 * tones + 2 }

// The marker has each tone in this slot of a message and the next. No tone is sent twice running
// anywhere else, since a codeword has each tone once, and silence on both sides.
pub fn marker_slot(tone: Int) -> Int { 2 * tone + 1 }
