// Times building a codebook, and decoding three kinds of frame with it.
import mains { Codebook, Distance, Grid, Jamming, ToneCount }
import random
import extra/timing

// Frames with `flips` flipped cells under `jams` jammed lines, as a Wire makes them.
fn frames(book: Codebook, jams: Size, flips: Size) -> List<Grid> {
  var rng = random.new(1)
  List.filled_by(256, _ => {
    var heard = book.encode(rng.below(book.commands()))
    for _ in 0..flips {
      (tone, slot) = (rng.below(book.tones()), rng.below(book.tones()))
      heard.set(tone, slot, not heard.has(tone, slot))
    }

    for _ in 0..jams {
      line = u64(1) << rng.below(book.tones())
      heard.jam(if rng.chance(0.5) { Jamming { tones: line } } else { Jamming { slots: line } })
    }

    heard
  })
}

fn measure(tones: ToneCount, distance: Distance, commands: Size) {
  start = Clock.monotonic()
  book = Codebook.new(tones, distance, commands)
  Console.print("\n{tones} tones, {commands} commands: built in {Clock.monotonic() - start}")

  jammed = timing.inputs(frames(book, distance - 1, 0))
  hissing = timing.inputs(frames(book, distance / 2, 2))
  garbled = timing.inputs(frames(book, 0, tones * tones))
  report = timing.run(timing.Options { time_per_case: 200ms }, (edit bench) => {
    bench.time("jammed", jammed, heard => book.decode(heard))
    bench.time("hissing", hissing, heard => book.decode(heard))
    bench.time("garbled", garbled, heard => book.decode(heard))
  })

  Console.print(report.text())
}

fn main() {
  measure(4, 3, 12)
  measure(8, 7, 56)
  measure(8, 6, 336)
  measure(16, 15, 240)
  measure(17, 15, 4080)
  measure(8, 3, 20_160)
  measure(64, 63, 4032)
}
