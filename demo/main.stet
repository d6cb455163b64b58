// Sends a few commands through a house that gets noisier, and draws what the receiver hears.
import mains { Charger, Codebook, Decoded, Dimmer, Noise, Wire }

const commands = ["porch on", "porch off", "blinds up", "blinds down", "fan on", "fan off"]

fn describe(decoded: Decoded) -> Text {
  match decoded {
    :exact(got) => "{commands[got.command]} ({got.interference})"
    :nearest(got) => "probably {commands[got.command]} ({got.interference})"
    :undecodable(jamming) => "undecodable ({jamming})"
  }
}

fn show(book: Codebook, scene: Str, command: Size, take noise: Noise) {
  var wire = Wire.new(noise)
  sent = book.encode(command)
  heard = wire.carry(sent)

  Console.print("\n{scene}, sending {commands[command]}:")
  heard_drawing = "{heard}"
  heard_rows = heard_drawing.lines()
  for tone, row in "{sent}".lines() {
    Console.print("  tone {tone}  {row}  ->  {heard_rows[tone]}")
  }

  Console.print("  received: {describe(book.decode(heard))}")
}

fn main() {
  book = Codebook.strongest(tones: 8, commands: commands.size)
  Console.print("{book.commands()} commands on {book.tones()} tones, {book.distance()} slots apart")

  chargers: List<Charger> = [Charger { tone: 1 }, Charger { tone: 4 }, Charger { tone: 6 }]
  hall = Dimmer { period: 4, delay: 1 }
  kitchen = Dimmer { period: 4, delay: 2 }
  show(book, "A phone is charging", 0, Noise { chargers: chargers[..1] })
  show(book, "Three chargers and two dimmers", 3, Noise { chargers, dimmers: [hall, kitchen] })
  show(book, "A dimmer and some hiss", 5, Noise {
    dimmers: [hall],
    missing_chance: 0.2,
    stray_chance: 0.05,
  })

  show(book, "Too much at once", 2, Noise {
    chargers: [0, 2, 4, 6].map(tone => Charger { tone }),
    dimmers: [Dimmer { period: 2, delay: 1 }],
  })
}
