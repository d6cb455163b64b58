// Counts what hiss does to 100,000 messages, and how many commands it fakes on an idle wire.
import mains { Charger, Codebook, Dimmer, Noise, Receiver, Wire }
import random

const messages = 100_000

fn measure(book: Codebook, scene: Str, take noise: Noise, ignored: [Int] = []) {
  var rng = random.new(1), wire = Wire.new(noise, 2), receiver = Receiver.ignoring(book, ignored)
  var slots_sent = 0, delivered = 0, faked = 0, faked_while_idle = 0
  for _ in 0..messages {
    (gap, command) = (rng.below(10), rng.below(book.commands()))
    run = List.filled(gap, u64(0)) + book.message(command)
    for slot in wire.carry_slots(book.tones(), run) {
      some(:delivered(got)) = receiver.hear(slot) else continue
      is_real = got.first_slot == slots_sent + gap and got.command == command
      if is_real { delivered += 1 } else { faked += 1 }
    }

    slots_sent += run.size
  }

  receiver = Receiver.ignoring(book, ignored)
  for slot in wire.carry_slots(book.tones(), List.filled(slots_sent, u64(0))) {
    faked_while_idle += Int(receiver.hear(slot) is some(:delivered(_)))
  }

  Console.print(
    "{scene}: {delivered} delivered, {faked} faked, {faked_while_idle} faked while idle"
  )
}

fn main() {
  for (tones, distance, commands) in [(4, 4, 4), (8, 8, 8), (8, 7, 56), (16, 15, 240)] {
    book = Codebook.new(tones, distance, commands)
    Console.print("\n{tones} tones, distance {distance}, {commands} commands")
    for chance in [0.01, 0.05] {
      hiss = Noise { missing_chance: chance, stray_chance: chance }
      measure(book, "hiss of {chance}", hiss)
      if tones == 8 {
        measure(book, "  ignoring six tones", hiss, [0, 1, 2, 3, 4, 5])
      }

      jammed = Noise {
        ..hiss,
        chargers: [Charger { tone: 2 }, Charger { tone: 5 }],
        dimmers: [Dimmer { period: 4, delay: 1 }],
      }

      measure(book, "hiss of {chance}, two chargers and a dimmer", jammed)
      if tones > 5 {
        measure(book, "  ignoring the chargers' tones", jammed, [2, 5])
        measure(book, "  ignoring a good tone too", jammed, [2, 5, 6])
      }
    }
  }
}
