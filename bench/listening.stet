// Listens to a wire for the number of slots that it's given, and prints the time for each. The wire
// is idle, with a whine and clicks, apart from a message after every 100,000 slots.
import mains { Charger, Codebook, Dimmer, Noise, Receiver, Wire }

fn main() {
  [some(tones), some(distance), some(commands), some(slots)] = Env.args()
      .map(arg => arg.to_int()) else {
    panic("usage: listening TONES DISTANCE COMMANDS SLOTS")
  }

  book = Codebook.new(tones, distance, commands)
  var wire = Wire.new(Noise {
    chargers: [Charger { tone: 0 }],
    dimmers: [Dimmer { period: 1000, delay: 500 }],
  })

  heard = wire.carry_slots(tones, List.filled(100_000, u64(0)) + book.message(commands - 1))

  var receiver = Receiver.new(book)
  rounds = slots.ceil_div(heard.size)
  start = Clock.monotonic()
  for _ in 0..rounds {
    [:delivered(got)] = heard.filter_map(slot => receiver.hear(slot)) else {
      panic("there wasn't just one delivery")
    }

    if got.command != commands - 1 { panic("the wrong command was delivered") }
  }

  Console.print("{(Clock.monotonic() - start).micros() * 1000 / (rounds * heard.size)} ns a slot")
}
