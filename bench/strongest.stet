// Builds the strongest codebook for the tones and commands that it's given, and prints its
// distance. The scripts in test/ and slow/ time it.
import mains { Codebook }

fn main() {
  [some(tones), some(commands)] = Env.args().map(arg => arg.to_int()) else {
    panic("usage: strongest TONES COMMANDS")
  }

  book = Codebook.strongest(tones, commands)
  last = commands - 1
  if not (book.decode(book.encode(last)) is :exact(got) and got.command == last) {
    panic("the last command wasn't decoded")
  }

  Console.print("{book.distance()}")
}
