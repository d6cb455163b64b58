// Sends a few commands through a house that gets noisier, and draws what the receiver hears. Then
// listens to a noisy wire, without being told where the messages start.
import mains { Charger, Codebook, Decoded, Dimmer, Noise, Receiver, Wire }

const commands = ["porch on", "porch off", "blinds up", "blinds down", "fan on", "fan off"]

fn describe(decoded: Decoded) -> Text {
  match decoded {
    :exact(got) => "{commands[got.command]} ({got.interference})"
    :nearest(got) => "probably {commands[got.command]} ({got.interference})"
    :undecodable(jamming) => "undecodable ({jamming})"
  }
}

fn show(book: Codebook, scene: Str, command: Size, take noise: Noise) {
  var wire = Wire.new(noise)
  sent = book.encode(command)
  heard = wire.carry(sent)

  Console.print("\n{scene}, sending {commands[command]}:")
  heard_drawing = "{heard}"
  heard_rows = heard_drawing.lines()
  for tone, row in "{sent}".lines() {
    Console.print("  tone {tone}  {row}  ->  {heard_rows[tone]}")
  }

  Console.print("  received: {describe(book.decode(heard))}")
}

// Each press is the slot where its message starts, and its command.
fn listen(book: Codebook, scene: Str, presses: [(Size, Size)], take noise: Noise) {
  Console.print("\n{scene}, listening:")
  var sent = List<u64>()
  for (first_slot, command) in presses {
    Console.print("  slot {first_slot}: sent {commands[command]}")
    sent.grow_to(first_slot, 0)
    sent.append(book.message(command))
  }

  var wire = Wire.new(noise), receiver = Receiver.new(book)
  for slot in wire.carry_slots(book.tones(), sent) {
    match receiver.hear(slot) {
      none => {}
      some(:delivered(got)) => Console.print(
        "  slot {got.first_slot}: delivered {commands[got.command]} ({got.interference})"
      )
      some(:garbled(lost)) => Console.print("  slot {lost.first_slot}: garbled ({lost.jamming})")
    }
  }
}

fn main() {
  book = Codebook.strongest(tones: 8, commands: commands.size)
  Console.print("{book.commands()} commands on {book.tones()} tones, {book.distance()} slots apart")

  chargers: List<Charger> = [Charger { tone: 1 }, Charger { tone: 4 }, Charger { tone: 6 }]
  hall = Dimmer { period: 4, delay: 1 }
  kitchen = Dimmer { period: 4, delay: 2 }
  show(book, "A phone is charging", 0, Noise { chargers: chargers[..1] })
  show(book, "Three chargers and two dimmers", 3, Noise { chargers, dimmers: [hall, kitchen] })
  show(book, "A dimmer and some hiss", 5, Noise {
    dimmers: [hall],
    missing_chance: 0.2,
    stray_chance: 0.05,
  })

  show(book, "Too much at once", 2, Noise {
    chargers: [0, 2, 4, 6].map(tone => Charger { tone }),
    dimmers: [Dimmer { period: 2, delay: 1 }],
  })

  presses: List<(Size, Size)> = [(5, 0), (31, 0), (200, 3), (1000, 4), (1030, 1)]
  jamming = Noise { chargers: chargers[..2], dimmers: [Dimmer { period: 5, delay: 1 }] }
  listen(book, "Two chargers and a dimmer", presses, jamming)

  // This much hiss loses two messages, and fakes one out of a real message read a slot early.
  listen(book, "The same with heavy hiss", presses, Noise {
    ..jamming,
    missing_chance: 0.05,
    stray_chance: 0.08,
  })
}
