# mains
Permutation codes for sending commands over a home's power wiring.

A charger drowns one tone all the time, and a dimmer drowns every tone for an instant. So each command is sent as an ordering of all the tones, one in each time slot, and any two orderings differ in at least `distance` slots. A whine or a click can hide only one of those differences, so **fewer jammed tones and slots than the distance are always survived,** when nothing else is wrong.

    sent        heard
    .....#..    .##..##.
    ......#.    ########    Each row is a tone, and each column is a slot.
    .......#    .##..###
    #.......    ###..##.    Three whines and four clicks, and it still
    .#......    ########    decodes at distance 8.
    ..#.....    .##..##.
    ...#....    ########
    ....#...    .##.###.

## Using it
In your project, run `stet add PATH/TO/THIS/FOLDER home/mains`.

```stet
import home/mains { Charger, Codebook, Dimmer, Noise, Wire }

fn main() {
  book = Codebook.new(tones: 8, distance: 7, commands: 56)
  var wire = Wire.new(Noise {
    chargers: [Charger { tone: 2 }, Charger { tone: 5 }],
    dimmers: [Dimmer { period: 4, delay: 1 }],
  })

  heard = wire.carry(book.encode(42))
  match book.decode(heard) {
    :exact(got) => Console.print("command {got.command}: {got.interference}")
    :nearest(got) => Console.print("perhaps command {got.command}: {got.interference}")
    :undecodable(jamming) => Console.print("undecodable: {jamming}")
  }
}
```

That prints `command 42: whine on tones 2, 5; clicks in slots 1, 5`. For a demo that draws its grids, run `stet build demo/main.stet -o tmp/demo && tmp/demo`.

| Call | What it does |
|-|-|
| `Codebook.new(tones, distance, commands)` | Builds a codebook of 2 to 64 tones. It fails with `:impossible` if there are too many commands for any such code, or `:not_found` if its search gives up, which `patience:` puts off. |
| `Codebook.strongest(tones, commands)` | Builds the one with the largest distance that `new` can reach. |
| `Codebook.of(tones, distance, table)` | Checks and uses your own codewords. |
| `book.codeword(command)`, `book.encode(command)` | Give the tone for each slot, or the same as a `Grid`. |
| `Grid.of_slots(words)` | Takes your detector's output: a u64 for each slot, with bit t set if tone t was heard. |
| `book.decode(grid)` | Leaves out the full rows and columns, and finds the codeword that differs from the rest of the grid in the fewest cells. |
| `Wire.new(noise, seed)`, `wire.carry(grid)` | Simulate chargers, dimmers, and tones that go missing or stray at random. |

`decode` says `:exact` if the grid is one codeword plus jamming. It says `:nearest` if tones are also missing or stray, and counts them. **Noise on an idle wire can give `:nearest` too,** so decide how many you'll accept before you act on it. A tie is `:undecodable`. Finding where a frame starts is your receiver's job. A command or a grid that doesn't fit the codebook is a caller's mistake, and panics.

Both ends need the same tones and distance. With `new`, you can add commands later and the earlier codewords stay the same. With `strongest`, more commands may mean another distance, and so different codewords.

## How many commands fit
| Tones | Distance n | n − 1 | n − 2 | n − 3 |
|-:|-:|-:|-:|-:|
| 4 | 4 | 12 | 24 | 24 |
| 8 | 8 | 56 | 336 | 336 |
| 12 | 12 | 21 | 1,320 | 1,320 |
| 16 | 16 | 240 | 240 | 243 |
| 17 | 17 | 272 | 4,080 | 4,080 |

The count is the largest possible at distance 2, 3 or n, at n − 1 if n is a power of a prime, and at n − 2 if n − 1 is. Elsewhere a search does what it can, and `Codebook.of` takes a better table if you have one.

## Speed
These are from bench/main.stet, on one core with AVX-512. Without AVX-512, the last column takes up to eight times as long.

| Tones | Commands | Building | Decoding, within the promise | Decoding pure noise |
|-:|-:|-:|-:|-:|
| 8 | 56 | 0.04 ms | 40 ns | 100 ns |
| 16 | 240 | 0.3 ms | 60 ns | 270 ns |
| 17 | 4,080 | 40 ms | 120 ns | 4 µs |
| 64 | 4,032 | 60 ms | 310 ns | 64 µs |

Building compares every pair, so 65,536 commands take about a minute.

## What's proved, and what's tested
Proved, for every codebook:
- Each codeword uses each tone exactly once, and any two differ in at least the promised number of slots. That's checked as each codeword is added, and the check is proved to be right and to be the only way in.
- A codebook that's built has the tones, distance and number of commands that you asked for.
- `encode` sets just the codeword's cells, and `Grid.jam` fills just the jammed rows and columns.
- After fewer jammed tones and slots than the distance, the codeword that was sent is the only one whose tones are all heard. That `decode` then picks it is only tested.

Only tested:
- `decode` agrees with a plain decoder, ties included, on every grid of three and four tones for several codebooks, and on random grids of up to 64 tones.
- Jamming below the distance is survived and described exactly, and heavier jamming never gives another command. That's tried for every jamming of five small codes, and at random for the rest. NOTES.md has the exception for two tones.
- A missing or stray tone uses up no more of the distance than a jammed line does.
- That building succeeds and always gives the same codewords, and the simulated wire.

Indexes and arithmetic that aren't proved safe are checked at run time.
