// Counts the ways in which one dropped or repeated slot turns a message into another command, on a
// quiet wire.
import mains { Codebook, Receiver }

const codebooks: List<(Int, Int, Int)> = [
  (4, 4, 4),
  (4, 3, 12),
  (8, 8, 8),
  (8, 7, 56),
  (8, 6, 336),
  (12, 12, 12),
  (12, 11, 21),
  (12, 10, 1320),
  (16, 16, 16),
  (16, 15, 240),
  (17, 17, 17),
  (17, 16, 272),
  (17, 15, 4080),
]

fn gives_another(edit receiver: Receiver, heard: [u64], command: Size) -> Bool {
  reports = heard.filter_map(slot => receiver.hear(slot))
  reports.any(report => report is :delivered(got) and got.command != command)
}

fn measure(book: Codebook) {
  size = 3 * book.tones() + 2
  silence = List.filled(size, u64(0))
  var receiver = Receiver.new(book), dropped = 0, repeated = 0
  for command in 0..book.commands() {
    sent = copy silence + book.message(command) + copy silence
    for at in size..2 * size {
      dropped += Int(gives_another(edit receiver, sent[..at] + sent[at + 1..], command))
      repeated += Int(gives_another(edit receiver, sent[..at + 1] + sent[at..], command))
    }
  }

  Console.print("{book.tones()} tones, distance {book.distance()}, {book.commands()} commands")
  Console.print("  of {book.commands() * size} slots: {dropped} if dropped, {repeated} if repeated")
}

fn main() {
  for (tones, distance, commands) in codebooks { measure(Codebook.new(tones, distance, commands)) }
}
