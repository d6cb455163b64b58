import ./mains { Charger, Dimmer, Noise, Wire }

// Command 1's message, with 4 tones at distance 4.
const message: List<u64> = [0, 1, 1, 2, 2, 4, 4, 8, 8, 0, 2, 4, 8, 1]

fn four_commands() -> Codebook { Codebook.new(4, 4, 4) }

// Without a list to ignore, the receiver comes from `Receiver.new`.
fn reports(book: Codebook, slots: [u64], ignoring: [Int]? = none) -> List<Report> {
  var receiver = if ignoring is some(tones) {
    Receiver.ignoring(book, tones)
  } else {
    Receiver.new(book)
  }

  slots.filter_map(slot => receiver.hear(slot))
}

fn delivered(
  first_slot: Int,
  command: Size,
  jamming: Jamming = Jamming {},
  missing: Size = 0,
  stray: Size = 0,
) -> Report {
  interference = Interference { jamming, missing, stray }
  :delivered(Delivery { first_slot, command, interference })
}

fn garbled(first_slot: Int, jamming: Jamming = Jamming {}) -> Report {
  :garbled(Loss { first_slot, jamming })
}

fn with_slots(take slots: List<u64>, positions: [Int], heard: u64) -> List<u64> {
  for at in positions { slots[at] = heard }
  slots
}

fn with_frame(frame: [u64]) -> List<u64> { message[..10] + frame }

fn commands_in(book: Codebook, slots: [u64]) -> List<Size> {
  reports(book, slots)
    .filter_map(report => if report is :delivered(got) { got.command } else { none })
}

// ---- Finding messages by their markers.

test "messages are found on a jammed wire, whenever the receiver starts" {
  book = Codebook.new(8, 7, 56)
  sent = List.filled(5, u64(0)) + book.message(42) + book.message(42) + [0, 0, 0] + book.message(7)
  var wire = Wire.new(Noise {
    chargers: [Charger { tone: 2 }, Charger { tone: 5 }],
    dimmers: [Dimmer { period: 4, delay: 1 }],
  })

  heard = wire.carry_slots(8, sent)
  first = Jamming { tones: 0b100100, slots: 0b01000100 }
  second = Jamming { ..first, slots: 0b00010001 }
  third = Jamming { ..first, slots: 0b10001000 }
  expect reports(book, heard)
    == [delivered(5, 42, first), delivered(31, 42, second), delivered(60, 7, third)]
  expect reports(book, heard[6..]) == [delivered(25, 42, second), delivered(54, 7, third)]
}

test "a message is found with your own table's codewords, and with no others" {
  book = Codebook.of(3, 3, [[2, 0, 1], [0, 1, 2]])
  sent = book.message(0)
  expect sent == [0, 1, 1, 2, 2, 4, 4, 0, 4, 1, 2]
  expect reports(book, sent) == [delivered(0, 0)]
  expect reports(book, sent[..8] + [2, 4, 1]) == [garbled(0)]
}

test "a marker needs two of the usable tones, and more than half of them" {
  book = four_commands()
  expect reports(book, with_slots(message, [1], 0)) == [delivered(0, 1)]
  expect reports(book, with_slots(message, [1, 3], 0)).is_empty()
  expect reports(book, with_slots(message, [1, 3], 15)) == [delivered(0, 1)]
  expect reports(book, with_slots(message, [1, 3, 5], 15)).is_empty()
}

test "a tone is a whine only if it's heard in every slot of the message" {
  // Tone 2 loses its marker and tone 3 is clicked, so the marker is found only if tone 0 counts.
  var heard = with_slots(message, [5], 0).map(slot => slot | 0b1)
  heard[7] = 15
  expect reports(four_commands(), heard).is_empty()

  gap = each(0, 3, 4, 5, 6, 9, 10, 11, 12, 13)
  heard[gap] &= ~u64(1)
  expect reports(four_commands(), heard).size == 1
}

test "jamming that makes up a frame on an idle wire gives no report" {
  book = Codebook.new(8, 8, 8)
  heard = List.filled_by(1000, slot => if slot % 8 < 4 { u64(255) } else { 15 })
  expect reports(book, heard).is_empty()
  expect book.decode(Grid.of_slots(heard[..8])) is :exact(got) and got.command == 4
}

// ---- Damage has to be less than the distance, and less than the number of tones.

test "a frame whose damage reaches the distance is garbled" {
  book = four_commands()
  expect reports(book, with_frame([0, 5, 9, 1])) == [delivered(0, 1, missing: 1, stray: 2)]
  expect reports(book, with_frame([0, 5, 9, 5])) == [garbled(0)]
  expect reports(book, with_frame([0, 0, 0, 0])) == [garbled(0)]
  expect reports(book, with_slots(message.map(slot => slot | 0b11), [10, 11], 15))
    == [garbled(0, Jamming { tones: 0b11, slots: 0b11 })]
}

test "a frame that has all of two commands is a tie, and is garbled" {
  expect reports(four_commands(), with_frame([3, 6, 12, 9])) == [garbled(0)]
}

test "a command that the receiver lacks is garbled, though another is nearest" {
  (sender, book) = (Codebook.new(4, 3, 12), Codebook.new(4, 3, 4))
  heard = with_slots(sender.message(4).map(slot => slot | 0b10), [10], 15)
  expect reports(book, heard) == [garbled(0, Jamming { tones: 0b10, slots: 0b1 })]
  expect book.decode(Grid.of_slots(heard[10..])) is :nearest(got) and got.command == 2
}

test "a lone command isn't made out of silence, however large its distance" {
  book = Codebook.new(4, 9, 1)
  expect reports(book, book.message(0)) == [delivered(0, 0)]
  expect reports(book, with_slots(book.message(0), [10, 11, 12, 13], 0)) == [garbled(0)]
}

// ---- Most of a command's clear tones have to be heard (rule 15 of NOTES.md).

test "a command is delivered only if more than half of its clear tones are heard" {
  book = four_commands()
  expect reports(book, with_frame([2, 4, 8, 0])) == [delivered(0, 1, missing: 1)]
  expect reports(book, with_frame([2, 4, 0, 0])) == [garbled(0)]
}

test "a tone under a click or a whine isn't clear" {
  book = four_commands()
  expect reports(book, with_frame([15, 4, 8, 0]))
    == [delivered(0, 1, Jamming { slots: 0b1 }, missing: 1)]
  expect reports(book, with_frame([15, 15, 8, 0])) == [garbled(0, Jamming { slots: 0b11 })]
  expect reports(book, with_frame([15, 15, 15, 1])) == [delivered(0, 1, Jamming { slots: 0b111 })]
  expect reports(book, with_frame([3, 5, 1, 1]))
    == [delivered(0, 1, Jamming { tones: 0b1 }, missing: 1)]
}

test "a whine and a click that cover the same tone leave the other three clear" {
  expect reports(four_commands(), with_frame([3, 5, 1, 15]))
    == [delivered(0, 1, Jamming { tones: 0b1, slots: 0b1000 }, missing: 1)]
}

test "two unsteady chargers and a dimmer on an idle wire give garbled reports, and no command" {
  cycle: List<u64> = [255, 0, 128, 255, 130, 130, 255, 2, 0, 255, 0, 0]
  heard = List.filled_by(12_000, at => cycle[at % 12])
  jamming = Jamming { slots: 0b100100 }
  expect reports(Codebook.new(8, 7, 56), heard)
    == List.filled_by(998, cycles => garbled(1 + 12 * cycles, jamming))
}

test "the messages of a neighbor with 6 tones are garbled" {
  (neighbor, book) = (Codebook.new(6, 4, 120), Codebook.new(8, 7, 56))
  for command in 0..120 {
    expect reports(book, neighbor.message(command) + List.filled(26, u64(0))) == [garbled(0)]
  }
}

// ---- Refused slots (rules 10, 13 and 16).

test "a message is delivered at its last slot, unless a slot is refused partway through it" {
  (refused_at, ignored) = (each(-1..14), each(List<Int>(), [0]))
  var receiver = Receiver.ignoring(four_commands(), ignored)
  for at, slot in message {
    if at == refused_at {
      expect receiver.hear(16) fails :unknown_tone(number) and number == at
    }

    expect receiver.hear(slot) == if at == 13 and refused_at <= 0 { delivered(0, 1) } else { none }
  }
}

test "a slot that's refused between two messages loses neither, and gets no number" {
  var receiver = Receiver.new(four_commands())
  expect message.filter_map(slot => receiver.hear(slot)) == [delivered(0, 1)]
  expect receiver.hear(16) fails :unknown_tone(14)
  expect message.filter_map(slot => receiver.hear(slot)) == [delivered(14, 1)]
}

test "a refused slot loses its message, and a click in its place doesn't" {
  book = Codebook.new(8, 8, 8)
  sent = book.message(0) + List.filled(5, u64(0)) + book.message(3)
  var receiver = Receiver.new(book)
  for slot in sent[..18] { expect receiver.hear(slot) is none }
  expect receiver.hear(256) fails :unknown_tone(18)
  expect sent[19..].filter_map(slot => receiver.hear(slot)) == [delivered(30, 3)]

  expect reports(book, with_slots(sent, [18], 255))
    == [delivered(0, 0, Jamming { slots: 0b1 }), delivered(31, 3)]
}

test "a refusal partway through a message stops even a garbled report" {
  expect reports(four_commands(), with_frame([0, 0, 0, 0])) == [garbled(0)]

  var receiver = Receiver.new(four_commands())
  for slot in message[..10] { expect receiver.hear(slot) is none }
  expect receiver.hear(16) fails :unknown_tone(10)
  for _ in 0..4 { expect receiver.hear(0) is none }
}

test "tones are still ignored after a refusal" {
  var receiver = Receiver.ignoring(four_commands(), [0, 1])
  expect receiver.hear(1) is none
  for _ in 0..2 { expect receiver.hear(16) fails :unknown_tone(1) }
  expect message.filter_map(slot => receiver.hear(slot & ~0b11)) == [delivered(1, 1)]
}

// ---- Ignored tones (rules 10 and 14).

test "a list to ignore is refused if it has an unknown tone, or leaves fewer than two" {
  book = four_commands()
  unknown = each(4, 63, 64, -1, Int.max_value())
  expect Receiver.ignoring(book, [unknown]) fails :no_such_tone(tone) and tone == unknown
  expect Receiver.ignoring(book, [0, 1, 2, 9, 8]) fails :no_such_tone(9)
  expect Receiver.ignoring(book, [0, 1, 2]) fails :too_few_left

  two_tones = Codebook.new(2, 2, 2)
  expect Receiver.ignoring(two_tones, [each(0, 1)]) fails :too_few_left
  expect reports(two_tones, two_tones.message(1), ignoring: []) == [delivered(0, 1)]
}

test "a message gets through swallowed tones only if those are ignored" {
  book = four_commands()
  swallowed: List<u64> = [0, 0, 0, 0, 0, 4, 4, 8, 8, 0, 0, 4, 8, 0]
  expect reports(book, swallowed).is_empty()
  expect reports(book, swallowed, ignoring: []).is_empty()
  expect reports(book, swallowed, ignoring: [2, 3]).is_empty()

  // The list's order and repeats don't matter.
  tones: List<Int> = each([0, 1], [1, 0, 1])
  for heard in [swallowed, message, message.map(slot => slot | 0b11)] {
    expect reports(book, heard, ignoring: tones) == [delivered(0, 1)]
  }
}

test "chargers that whine for part of a frame garble it, unless their tones are ignored" {
  book = Codebook.new(8, 7, 56)
  var heard = book.message(42)
  for at in 19..=24 { heard[at] |= 0b100100 }
  expect reports(book, heard) == [garbled(0)]
  expect reports(book, heard, ignoring: [2, 5]) == [delivered(0, 42)]
}

test "a slot with all of the other tones is a click, in the frame and in the marker" {
  (book, click) = (four_commands(), u64(each(14, 15)))
  expect reports(book, with_slots(message, [11], click), ignoring: [0])
    == [delivered(0, 1, Jamming { slots: 0b10 })]
  expect reports(book, with_slots(message, [3, 5], click), ignoring: [0]).is_empty()
}

test "a whine is reported only on a tone that isn't ignored" {
  book = Codebook.new(8, 7, 56)
  var wire = Wire.new(Noise {
    chargers: [Charger { tone: 2 }, Charger { tone: 5 }],
    dimmers: [Dimmer { period: 4, delay: 1 }],
  })

  heard = wire.carry_slots(8, List.filled(5, u64(0)) + book.message(42))
  expect reports(book, heard, ignoring: [2])
    == [delivered(5, 42, Jamming { tones: 0b100000, slots: 0b01000100 })]
}

test "a line that the signal fills isn't reported when a tone is ignored" {
  book = four_commands()
  expect reports(book, with_frame([2, 14, 14, 14]), ignoring: [0])
    == [garbled(0, Jamming { slots: 0b1110 })]
  expect reports(book, with_frame([14, 14, 14, 1]), ignoring: [0])
    == [garbled(0, Jamming { slots: 0b0111 })]
  expect reports(book, with_frame([6, 6, 14, 6]), ignoring: [0])
    == [delivered(0, 1, Jamming { tones: 0b0110 })]
}

test "two tones in the only clear slot are whines, unless one of them is ignored" {
  (book, clicks) = (four_commands(), Jamming { slots: 0b1110 })
  heard = with_frame([3, 15, 15, 15])
  expect reports(book, heard) == [garbled(0, Jamming { ..clicks, tones: 0b011 })]
  expect reports(book, heard, ignoring: [0]) == [garbled(0, clicks)]
  expect reports(book, with_frame([7, 15, 15, 15]), ignoring: [0])
    == [garbled(0, Jamming { ..clicks, tones: 0b110 })]
}

test "only the other tones are counted as missing or stray" {
  book = four_commands()
  expect reports(book, with_frame([3, 5, 8, 0]), ignoring: [0]) == [delivered(0, 1)]
  expect reports(book, with_frame([0, 6, 8, 1]), ignoring: [0])
    == [delivered(0, 1, missing: 1, stray: 1)]
  expect reports(book, with_frame([1, 0, 1, 0]), ignoring: [0]) == [garbled(0)]
}

test "ignored tones count against the distance, so an added command isn't taken for another" {
  // On tones 2 and 3, command 5 is two cells from command 0, and four from the rest.
  (sender, book) = (Codebook.new(4, 3, 12), Codebook.new(4, 3, 4))
  expect reports(book, sender.message(5), ignoring: [0, 1]) == [garbled(0)]
  expect reports(book, sender.message(0), ignoring: [0, 1]) == [delivered(0, 0)]

  weak = Codebook.new(4, 2, 2)
  expect reports(weak, weak.message(0), ignoring: [0, 1]) == [garbled(0)]
}

test "ignoring a tone doesn't make a lone command out of silence" {
  book = Codebook.new(4, 9, 1)
  expect reports(book, with_slots(book.message(0), [10, 11, 12, 13], 0), ignoring: [0])
    == [garbled(0)]
}

test "an ignored tone isn't clear" {
  book = four_commands()
  expect reports(book, with_frame([2, 4, 0, 0]), ignoring: [0]) == [delivered(0, 1, missing: 1)]
  expect reports(book, with_frame([0, 4, 8, 0]), ignoring: [0, 1]) == [delivered(0, 1)]
  expect reports(book, with_frame([0, 4, 0, 0]), ignoring: [0, 1]) == [garbled(0)]
}

test "the lowest and highest of 64 tones can be ignored, under a whine and a click" {
  book = Codebook.new(64, 63, 4032)
  (whine, ignored) = (u64(1) << 62, (u64(1) << 63) | 1)
  sent = book.message(4031)
  jammed = with_slots(sent.map(slot => slot | whine), [sent.size - 1], u64.max_value())
  expect reports(book, jammed.map(slot => slot & ~ignored), ignoring: [0, 63])
    == [delivered(0, 4031, Jamming { tones: whine, slots: 1 << 63 })]
}

// ---- Descriptions.

test "a report is described in words" {
  expect "{delivered(5, 42, Jamming { tones: 0b100 })}" == "command 42 at slot 5 (whine on tone 2)"
  expect "{garbled(0, Jamming { slots: 0b11 })}" == "garbled at slot 0 (clicks in slots 0, 1)"
}

test "a report's description counts its missing and stray tones" {
  expect reports(four_commands(), with_frame([3, 6, 8, 0])).map(report => "{report}")
    == ["command 1 at slot 0 (no jamming; 1 missing tone; 2 stray tones)"]
}

test "a refused list is described in words" {
  expect "{IgnoreError.no_such_tone(9)}" == "tone 9 can't be ignored, since it isn't in use"
  expect "{IgnoreError.too_few_left}"
    == "a receiver needs at least two tones that it doesn't ignore"
}

// ---- The limits that README.md gives, where the slots can't show what was sent.

test "a slot that's dropped or heard twice can give another command" {
  book = Codebook.new(8, 8, 8)
  sent = book.message(0) + List.filled(26, u64(0))
  expect commands_in(book, sent[..18] + sent[19..]) == [1]
  expect commands_in(book, sent[..18] + sent[17..]) == [7]
}

test "a message that's cut short can give another command, unless its sender waits" {
  book = Codebook.new(8, 6, 336)
  sent = book.message(11)
  expect commands_in(book, sent[..20] + sent) == [268, 11]
  expect reports(book, sent[..20] + List.filled(6, u64(0)) + sent)
    == [garbled(0), delivered(26, 11)]

  // The first try gets through too, if it got far enough.
  expect commands_in(book, sent[..23] + List.filled(3, u64(0)) + sent) == [11, 11]
}

test "unsteady chargers and a dimmer can still fake a command on an idle wire" {
  // Tones 1 and 3 whine for part of each cycle, and every fourth slot is a click.
  two: List<u64> = [15, 2, 2, 2, 15, 10, 10, 8, 15, 8, 2, 2]
  heard = List.filled_by(48, at => two[at % 12])
  expect commands_in(four_commands(), heard) == [2, 3, 2, 3, 2]
  expect reports(four_commands(), heard, ignoring: [1, 3]).is_empty()

  // Tones 0, 1 and 6 do, and every third slot is a click.
  three: List<u64> = [255, 3, 2, 255, 0, 0, 255, 65, 65, 255, 67, 67]
  expect commands_in(Codebook.new(8, 8, 8), List.filled_by(48, at => three[at % 12])) == [7, 7]
}

test "other tones or another distance don't keep two systems apart" {
  (book, silence) = (Codebook.new(8, 6, 336), List.filled(26, u64(0)))
  expect commands_in(book, Codebook.new(7, 6, 42).message(0) + silence) == [2]
  expect commands_in(book, Codebook.new(8, 8, 8).message(0)) == [0]
}

test "whines that start or stop can give a false command just before a real one" {
  book = Codebook.new(8, 7, 56)
  silence = List.filled(8, u64(0))

  // Tones 1 and 4 stop whining partway through the marker, and every third slot is a click.
  var heard = silence + book.message(2)
  for at in 0..15 { heard[at] |= 0b1_0010 }
  for at in 0..heard.size by 3 { heard[at] = 255 }
  expect commands_in(book, heard) == [6, 2]
  expect reports(book, heard, ignoring: [1, 4]) == [delivered(8, 2, Jamming { slots: 0b1001_0010 })]

  // Four whines start along with the message, whose own jamming is within the promise.
  whining = silence + book.message(50).map(slot => slot | 0b11_0011)
  expect commands_in(book, with_slots(whining, [23], 255)) == [53, 50]
}

test "adding a command with `strongest` can make an older receiver deliver wrong ones" {
  (sender, book) = (Codebook.strongest(8, 57), Codebook.strongest(8, 56))
  commands = List.filled_by(57, command => command)
  expect commands.count(sent => commands_in(book, sender.message(sent)).any(got => got != sent))
    == 15
}

test "ignoring many tones can give a fake that shows no interference" {
  // Tone 7 is stray in the frame's first slot, and missing from its last.
  book = Codebook.new(8, 7, 56)
  var heard = book.message(0)
  for at in [18, 25] { heard[at] ^= 1 << 7 }
  expect reports(book, heard) == [delivered(0, 0, missing: 1, stray: 1)]
  expect reports(book, heard, ignoring: [0, 1, 2, 3, 4, 5]) == [delivered(0, 23)]
}

test "two messages that overlap can give a third command" {
  book = Codebook.new(8, 8, 8)
  var overlaps_with_a_third = 0
  for first in 0..8 {
    for second in 0..8 {
      for delay in 0..26 {
        var heard = book.message(first) + List.filled(52, u64(0))
        for at, slot in book.message(second) { heard[delay + at] |= slot }
        has_a_third = commands_in(book, heard).any(got => got != first and got != second)
        overlaps_with_a_third += Int(has_a_third)
      }
    }
  }

  expect overlaps_with_a_third == 8
}
