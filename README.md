# mains
Permutation codes for sending commands over a home's power wiring.

A charger drowns one tone all the time, and a dimmer drowns every tone for an instant. So each command is sent as an ordering of all the tones, one in each time slot, and any two orderings differ in at least `distance` slots. A whine or a click can hide only one of those differences, so **fewer jammed tones and slots than the distance are always survived,** when nothing else is wrong.

    sent        heard
    .....#..    .##..##.
    ......#.    ########    Each row is a tone, and each column is a slot.
    .......#    .##..###
    #.......    ###..##.    Three whines and four clicks, and it still
    .#......    ########    decodes at distance 8.
    ..#.....    .##..##.
    ...#....    ########
    ....#...    .##.###.

## Listening to a wire
In your project, run `stet add PATH/TO/THIS/FOLDER home/mains`. A switch sends a command's *message* whenever it likes, and a receiver finds it. Each slot is a u64, with bit t set if tone t is heard.

```stet
import home/mains { Charger, Codebook, Dimmer, Noise, Receiver, Wire }

fn main() {
  book = Codebook.new(tones: 8, distance: 7, commands: 56)
  var wire = Wire.new(Noise {
    chargers: [Charger { tone: 2 }, Charger { tone: 5 }],
    dimmers: [Dimmer { period: 4, delay: 1 }],
  })

  sent = List.filled(5, u64(0)) + book.message(42)
  var receiver = Receiver.new(book)
  for slot in wire.carry_slots(book.tones(), sent) {
    match receiver.hear(slot) {
      none => {}
      some(:delivered(got)) => Console.print("command {got.command} at slot {got.first_slot}")
      some(:garbled(lost)) => Console.print("garbled at slot {lost.first_slot}: {lost.jamming}")
    }
  }
}
```

That prints `command 42 at slot 5`. For a demo that draws its grids and then listens, run `stet build demo/main.stet -o tmp/demo && tmp/demo`.

| Call | What it does |
|-|-|
| `book.message(command)` | Gives the slots to send: a silent slot, the *marker* (every tone twice, rising), a silent slot and the codeword. Messages may follow each other at once, or after silence. |
| `Receiver.new(book)`, `receiver.hear(slot)` | Takes one slot at a time, numbered from 0, and reports the message that ends with it, if its marker is found. |
| `Receiver.ignoring(book, tones)` | Makes a receiver that judges by the other tones. See "Ignoring a bad tone". |
| `Wire.new(noise, seed)`, `wire.carry_slots(tones, slots)` | Simulate chargers, dimmers, and tones that go missing or stray at random (*hiss*). With the same seed, the slots come out the same however they're split into runs and frames. |

With n tones, a message's last n slots are its *frame*. It's `:delivered` if the frame decodes to a command, and both of these hold:
- Its jammed lines, missing tones and stray tones, together with any tones that you ignore, are fewer than the distance and fewer than n.
- **More than half of the command's clear tones are heard** in their own slots. A tone of its codeword is *clear* unless it's ignored, or reported as a whine, or its slot is reported as a click.

Otherwise it's `:garbled`, which shows an installer what's lost. NOTES.md has the rule for finding a marker.

`hear` and `carry_slots` fail with `:unknown_tone` if a slot has a tone of n or above. That changes nothing in a wire, but **after a refusal, a receiver starts afresh.** The refused slot gets no number, and the numbering goes on. There's no report, not even garbled, until 3n + 2 more slots have been accepted.

If messages are sent whole and don't overlap, and nothing is wrong on the tones that you don't ignore but whines that last throughout, clicks and refused slots, which you may skip or offer again, corrected:
- **However heavy that jamming is, every report is of a message that began at that slot, and never names another command,** even if the sender has added commands that you lack, at the same distance.
- A message that you hear from its start, for a command that you have, is delivered once if the ignored tones, the other whines and its clicks together are fewer than the distance and at most n − 2, unless a slot is refused partway through it.

### One slot for each tick
**A receiver needs exactly one slot for each tick.** It can't tell that a slot was dropped or heard twice, and the shifted frame may be delivered as another command, with no error. **For a bad or lost reading, pass a slot with every tone,** which counts as a click. Check the reading before you call `hear`, since a refusal loses the message that's under way.

These counts are from bench/slips.stet. It drops or repeats each slot of each message in turn, on a quiet wire, and counts the cases that give another command. `strongest` picks a distance of n for up to n commands, and each of those here suffers.

| Tones | Distance | Commands | Cases | Wrong if dropped | Wrong if heard twice |
|-:|-:|-:|-:|-:|-:|
| 4 | 4 | 4 | 56 | 16 | 24 |
| 4 | 3 | 12 | 168 | 12 | 24 |
| 8 | 8 | 8 | 208 | 80 | 96 |
| 8 | 7 | 56 | 1,456 | 0 | 0 |
| 8 | 6 | 336 | 8,736 | 3,360 | 3,360 |
| 12 | 12 | 12 | 456 | 192 | 216 |
| 12 | 11 | 21 | 798 | 0 | 0 |
| 12 | 10 | 1,320 | 50,160 | 19,800 | 21,120 |
| 16 | 16 | 16 | 800 | 352 | 384 |
| 16 | 15 | 240 | 12,000 | 0 | 0 |
| 17 | 17 | 17 | 901 | 425 | 459 |
| 17 | 16 | 272 | 14,416 | 6,800 | 7,072 |
| 17 | 15 | 4,080 | 216,240 | 0 | 0 |

### Ignoring a bad tone
Ignore a tone if a charger whines on it for only part of each mains cycle, or if the wiring swallows it. Neither counts as a whine, so each wrong cell counts as damage, and many messages are garbled or never found. Senders need no change.

```stet
import home/mains { Codebook, Receiver }

fn main() {
  book = Codebook.new(tones: 8, distance: 7, commands: 56)

  // The wiring swallows tones 2 and 5.
  heard = book.message(42).map(slot => slot & ~0b0010_0100)
  var receiver = Receiver.ignoring(book, [2, 5])
  for slot in heard {
    if receiver.hear(slot) is some(report) { Console.print("{report}") }
  }
}
```

That prints `command 42 at slot 0 (no jamming)`.
- **What's heard on an ignored tone never changes any report.** It's never reported as a whine, or counted as missing or stray, and a slot that has all of the other tones counts as having every tone.
- **Each ignored tone uses up one of the distance,** as a whine does, though no report shows it. So leave a good tone alone, and there's no need to ignore a steady whine. If you ignore as many tones as the distance, nothing is ever delivered.
- The list is fixed for that receiver, and its order and repeats don't matter. `ignoring` fails with `:no_such_tone` if it has a tone that isn't from 0 to n − 1, or with `:too_few_left` if it leaves fewer than two.

### The price and the limits
- **A message takes 3n + 2 slots,** where a frame takes n. With 8 tones that's 26 in place of 8. A click in any of them counts against the promise of delivery.
- **Jamming can hide every marker,** and then nothing is reported, not even as garbled. A click in every second slot does that, and so do whines on all tones but one.
- **Hiss can still fake a message,** mostly by making a real one seem to start at another slot, usually one early or late, where it may read as another command. That's likelier with few tones, or when jamming or ignoring leaves few of them usable. If a false command would be costly, look at the delivery's `interference` before you act. But a fake may show none, above all if you ignore many tones.
- **A sender that stops partway should stay silent for the rest of that message's slots.** If it starts again at once, the new marker lands in the old frame, which may be delivered as another command. A message that got most of its codeword out may still be delivered, so sending it again can deliver it twice.
- **Unsteady chargers can still fake a command on an idle wire, above all with few tones,** and may do it in every mains cycle. With 4 tones, two of them and a dimmer can, and with 8, three can. Ignore their tones.
- **Other tones or another distance won't keep two systems apart.** A neighbor's messages with 7 tones can work a receiver with 8, and codebooks with the same tones can share codewords.
- Neither promise covers messages that overlap or are cut short, or a whine that starts or stops while you listen, unless you ignore its tone. Two messages that overlap can give a third command, and such a whine can give a false one just before a real message.

These counts are from bench/hiss.stet, for 100,000 messages under two chargers and a click in every fourth slot. Hiss is each cell's chance of going missing or stray. A fake is a delivery with the wrong slot or command. A receiver that ignores the chargers' tones gets the same counts.

| Tones | Distance | Hiss | Delivered | Fakes | Fakes on a wire that's idle for as long |
|-:|-:|-:|-:|-:|-:|
| 8 | 8 | 0.01 | 99,808 | 62 | 0 |
| 8 | 8 | 0.05 | 86,712 | 1,054 | 0 |
| 8 | 7 | 0.01 | 99,251 | 14 | 0 |
| 8 | 7 | 0.05 | 71,094 | 143 | 0 |
| 16 | 15 | 0.01 | 99,996 | 1 | 0 |
| 16 | 15 | 0.05 | 53,555 | 0 | 0 |

## Codebooks and single frames
If you know where a frame starts, you can send just the codeword.

```stet
import home/mains { Charger, Codebook, Dimmer, Noise, Wire }

fn main() {
  book = Codebook.new(tones: 8, distance: 7, commands: 56)
  var wire = Wire.new(Noise {
    chargers: [Charger { tone: 2 }, Charger { tone: 5 }],
    dimmers: [Dimmer { period: 4, delay: 1 }],
  })

  heard = wire.carry(book.encode(42))
  match book.decode(heard) {
    :exact(got) => Console.print("command {got.command}: {got.interference}")
    :nearest(got) => Console.print("perhaps command {got.command}: {got.interference}")
    :undecodable(jamming) => Console.print("undecodable: {jamming}")
  }
}
```

That prints `command 42: whine on tones 2, 5; clicks in slots 1, 5`.

| Call | What it does |
|-|-|
| `Codebook.new(tones, distance, commands)` | Builds a codebook of 2 to 64 tones. It fails with `:impossible` if a simple count rules out that many commands, or `:not_found` if its search gives up. `patience:` puts that off, though there may be no such code to find. |
| `Codebook.strongest(tones, commands)` | Builds the one with the largest distance that `new` can reach. |
| `Codebook.of(tones, distance, table)` | Checks and uses your own codewords. |
| `book.codeword(command)`, `book.encode(command)` | Give the tone for each slot, or the same as a `Grid`. |
| `Grid.of_slots(words)` | Takes your detector's output: a u64 for each slot, with bit t set if tone t was heard. |
| `book.decode(grid)` | Leaves out the full rows and columns, and finds the codeword that differs from the rest of the grid in the fewest cells. |
| `wire.carry(grid)` | Carries one frame over the simulated wire. |

`decode` says `:exact` if the grid is one codeword plus jamming. It says `:nearest` if tones are also missing or stray, and counts them. **Noise on an idle wire can give `:nearest` too,** so decide how many you'll accept before you act on it. **An idle wire can even give `:exact`,** if as many lines are jammed as there are tones, because they can cover a whole codeword. The report then shows at least `tones - 1` jammed lines, so check `jamming.count()` if a false command would be costly. A tie is `:undecodable`. `decode` has to be given the right slots, since a frame that's read a slot late may match another command exactly. A command or a grid that doesn't fit the codebook is a caller's mistake, and panics.

Both ends need the same tones and distance. With `new`, you can add commands later and the earlier codewords stay the same. But if a codebook doesn't have a new command yet, `decode` may report it as the `:nearest` of its own. With `strongest`, more commands may mean another distance, and so different codewords, which an older receiver may deliver as the wrong commands.

## How many commands fit
| Tones | Distance n | n − 1 | n − 2 | n − 3 |
|-:|-:|-:|-:|-:|
| 4 | 4 | 12 | 24 | 24 |
| 8 | 8 | 56 | 336 | 336 |
| 12 | 12 | 21 | 1,320 | 1,320 |
| 16 | 16 | 240 | 240 | 243 |
| 17 | 17 | 272 | 4,080 | 4,080 |

The count is the largest possible at distance 2, 3 or n, at n − 1 if n is a power of a prime, and at n − 2 if n − 1 is. Elsewhere a search does what it can, and `Codebook.of` takes a better table if you have one.

## Speed
These are from bench/main.stet, on one core with AVX-512. Without AVX-512, the last column takes up to eight times as long.

| Tones | Commands | Building | Decoding, within the promise | Decoding pure noise |
|-:|-:|-:|-:|-:|
| 8 | 56 | 0.04 ms | 40 ns | 100 ns |
| 16 | 240 | 0.2 ms | 60 ns | 270 ns |
| 17 | 4,080 | 13 ms | 120 ns | 4 µs |
| 64 | 4,032 | 30 ms | 310 ns | 64 µs |

Where no marker is found, a receiver takes about 20 ns for a slot with 8 tones, and 95 ns with 64, whatever the number of commands (bench/listening.stet). Where one is found, it also decodes a frame. It keeps its codebook and the last 3n + 2 slots.

Building compares every pair, and the search may try thousands of shuffles for each codeword that it adds. So `strongest` takes from a few seconds to about a minute for 65,536 commands, depending on the tones. Nothing stops a request for millions, which can take hours.

## What's proved, and what's tested
A codeword's *faults* are the cells, outside the jammed rows and columns, where the grid differs from it. The one with the fewest *fits best*.

`decode` is proved to return, and never to panic. For the other functions, what's proved is about the calls that return.

Proved of the decoder, for every codebook and every grid with the same number of tones:
- `decode` names a command exactly when that one fits better than all the others, so **a tie is undecodable.**
- **Fewer jammed tones and slots than the distance are survived,** when nothing else is wrong: `decode` says `:exact`, with the command that was sent.
- **Jamming alone never gives another command,** however heavy it is. The answer is the one that was sent, or `:undecodable`.
- If nothing is sent, jamming alone gives `:exact` only with as many jammed lines as tones, and then at least `tones - 1` of them are reported.
- The jamming that's reported is the grid's full rows and columns, apart from a line that the signal itself fills (see NOTES.md). The counts of missing and stray tones are exact, and `:exact` means that the grid is just the codeword plus that jamming.
- With three or more tones, fewer jammed lines than tones, and nothing else wrong, the jamming that's reported is exactly what was in the frame. Past that, different jamming can make the same grid.

Proved of listening, for every codebook and any ignored tones:
- **Both promises under "Listening to a wire" hold,** for any number of messages, and wherever the receiver starts. With refusals, they're proved for each stretch from one to the next, and whole runs are tested. The proof assumes that the sender has your tones, your distance and your codeword for each of your commands. That `Codebook.new` gives both ends the same codewords is only tested.
- The promise of delivery also holds whatever was heard before the message. The other promise doesn't: if whines start along with a message, a false command may be delivered just before it.
- **What's heard on an ignored tone never changes any report.** Slots that differ only there get the same answer, and leave the receiver the same.
- `Receiver.ignoring` accepts exactly the lists described above, and ignores just their tones. If it refuses a list, the fault that it names is real.
- `hear` gives a report exactly when NOTES.md says that the marker is found, and it's delivered or garbled as described above, with the right first slot and interference. That's so under any noise, so **no command is delivered unless more than half of its clear tones were heard.**
- `hear` refuses just the slots with a tone of n or above, and gives those no number. **No report is of slots from both sides of a refusal,** under any noise.
- A receiver keeps at most 3n + 2 slots. It decodes nothing unless a marker is found.

Proved of building and sending:
- Each codeword uses each tone exactly once, and any two differ in at least the promised number of slots. That's checked as each codeword is added, and the check is proved to be right and to be the only way in.
- `Codebook.of` accepts a table exactly when it isn't empty and keeps those two rules. The codebook has the tones and distance that you gave, and your codewords in your order. If it refuses a table, the fault that it names is real.
- If `Codebook.new` succeeds, the codebook has the tones, distance and number of commands that you asked for. `strongest` gives what `new` does at the largest distance, from 2 to the number of tones, where `new` succeeds. That assumes that `new` neither panics nor runs forever.
- `encode` sets just the codeword's cells, and `Grid.jam` fills just the jammed rows and columns. `Grid.of_slots` accepts exactly the words that fit a frame, and keeps them.
- `message` has just the marker's tones and the codeword's, in the slots given above.
- In frames and in runs, a wire fills the lines that its chargers and dimmers drown, and without hiss it changes nothing else. It refuses just the runs with a tone of n or above, and then changes nothing.

To check what those say, read proved_frames.stet, proved_listening.stet, fit.stet and the claims in mains.stet, receiver.stet, marker.stet, grid.stet and wire.stet. The files in proofs/ are the reasons, and can be skipped.

Only tested:
- **Both ends get the same codewords.** pinned.tests has checksums, for every number of tones and every distance, of the first codewords and of samples from all through the family that they come from. It also has 17 whole codebooks, built until the search gives up. slow/families.stet, which the gate doesn't run, builds and checks the whole of each family that comes from a finite field.
- Adding commands leaves the earlier codewords alone.
- That `new` succeeds and how many commands fit, which error it gives, and how long it takes.
- A missing or stray tone uses up no more of the distance than a jammed line does. Every case is tried on six codes of up to five tones, and random ones at all sizes.
- Under whines and clicks, a message that's cut short and followed by silence gives no other command.
- Which of a wire's tones go missing or stray and how often, and that it's the same however the slots are split.
- A receiver's time for a slot, which test/long_listening.sh holds to a loose limit over 50 million slots. Its memory was measured by hand.
- Which slot an `:unknown_tone` names, that `:no_such_tone` names the first, and the wording of each description.
- `decode` answers the usual frames by a shortcut, without scoring every codeword. If it didn't, it would only be slower.

The tests also compare `decode` and `hear` with plain versions that share nothing with the proofs.

Checked at run time, with a panic:
- A command or a grid fits the codebook.
- The slots that a receiver has accepted make a frame.
- A classical family's words keep the distance.
- Indexes and arithmetic outside `decode` that aren't proved safe.
