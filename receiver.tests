import ./mains { Charger, Dimmer, Noise, Wire }

// Command 1's message, with 4 tones at distance 4.
const message: List<u64> = [0, 1, 1, 2, 2, 4, 4, 8, 8, 0, 2, 4, 8, 1]

fn four_commands() -> Codebook { Codebook.new(4, 4, 4) }

fn reports(book: Codebook, slots: [u64]) -> List<Report> {
  var receiver = Receiver.new(book)
  slots.filter_map(slot => receiver.hear(slot))
}

fn delivered(first_slot: Int, command: Size, jamming: Jamming = Jamming {}) -> Report {
  :delivered(Delivery { first_slot, command, interference: Interference { jamming } })
}

fn garbled(jamming: Jamming = Jamming {}) -> Report { :garbled(Loss { first_slot: 0, jamming }) }

fn with_slots(take slots: List<u64>, positions: [Int], heard: u64) -> List<u64> {
  for at in positions { slots[at] = heard }
  slots
}

fn with_frame(frame: [u64]) -> List<u64> { message[..10] + frame }

test "a message is delivered at its last slot, and a refused slot changes nothing" {
  refused_at = each(-1..14)
  var receiver = Receiver.new(four_commands())
  for at, slot in message {
    if at == refused_at {
      expect receiver.hear(16) fails :unknown_tone(number) and number == at
    }

    expect receiver.hear(slot) == if at == 13 { delivered(0, 1) } else { none }
  }
}

test "messages are found on a jammed wire, whenever the receiver starts" {
  book = Codebook.new(8, 7, 56)
  sent = List.filled(5, u64(0)) + book.message(42) + book.message(42) + [0, 0, 0] + book.message(7)
  var wire = Wire.new(Noise {
    chargers: [Charger { tone: 2 }, Charger { tone: 5 }],
    dimmers: [Dimmer { period: 4, delay: 1 }],
  })

  heard = wire.carry_slots(8, sent)
  first = Jamming { tones: 0b100100, slots: 0b01000100 }
  second = Jamming { ..first, slots: 0b00010001 }
  third = Jamming { ..first, slots: 0b10001000 }
  expect reports(book, heard)
    == [delivered(5, 42, first), delivered(31, 42, second), delivered(60, 7, third)]
  expect reports(book, heard[6..]) == [delivered(25, 42, second), delivered(54, 7, third)]
}

test "jamming that makes up a frame on an idle wire gives no report" {
  book = Codebook.new(8, 8, 8)
  heard = List.filled_by(1000, slot => if slot % 8 < 4 { u64(255) } else { 15 })
  expect reports(book, heard).is_empty()
  expect book.decode(Grid.of_slots(heard[..8])) is :exact(got) and got.command == 4
}

test "a marker needs two of the usable tones, and more than half of them" {
  book = four_commands()
  expect reports(book, with_slots(message, [1], 0)) == [delivered(0, 1)]
  expect reports(book, with_slots(message, [1, 3], 0)).is_empty()
  expect reports(book, with_slots(message, [1, 3], 15)) == [delivered(0, 1)]
  expect reports(book, with_slots(message, [1, 3, 5], 15)).is_empty()
}

test "a frame whose damage reaches the distance is garbled" {
  book = four_commands()
  interference = Interference { jamming: Jamming {}, missing: 1, stray: 2 }
  expect reports(book, with_frame([0, 5, 9, 1]))
    == [:delivered(Delivery { first_slot: 0, command: 1, interference })]
  expect reports(book, with_frame([0, 5, 9, 5])) == [garbled()]
  expect reports(book, with_frame([0, 0, 0, 0])) == [garbled()]
  expect reports(book, with_slots(message.map(slot => slot | 0b11), [10, 11], 15))
    == [garbled(Jamming { tones: 0b11, slots: 0b11 })]
}

test "a command that the receiver lacks is garbled, though another is nearest" {
  (sender, book) = (Codebook.new(4, 3, 12), Codebook.new(4, 3, 4))
  heard = with_slots(sender.message(4).map(slot => slot | 0b10), [10], 15)
  expect reports(book, heard) == [garbled(Jamming { tones: 0b10, slots: 0b1 })]
  expect book.decode(Grid.of_slots(heard[10..])) is :nearest(got) and got.command == 2
}

test "a lone command isn't made out of silence, however large its distance" {
  book = Codebook.new(4, 9, 1)
  expect reports(book, book.message(0)) == [delivered(0, 0)]
  expect reports(book, with_slots(book.message(0), [10, 11, 12, 13], 0)) == [garbled()]
}

test "a report is described in words" {
  expect "{delivered(5, 42, Jamming { tones: 0b100 })}" == "command 42 at slot 5 (whine on tone 2)"
  expect "{garbled(Jamming { slots: 0b11 })}" == "garbled at slot 0 (clicks in slots 0, 1)"
}

test "a tone is a whine only if it's heard in every slot of the message" {
  // Tone 2 loses its marker and tone 3 is clicked, so the marker is found only if tone 0 counts.
  var heard = with_slots(message, [5], 0).map(slot => slot | 0b1)
  heard[7] = 15
  expect reports(four_commands(), heard).is_empty()

  gap = each(0, 3, 4, 5, 6, 9, 10, 11, 12, 13)
  heard[gap] &= ~u64(1)
  expect reports(four_commands(), heard).size == 1
}
