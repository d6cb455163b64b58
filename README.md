# mains
This Stet package sends commands, such as "porch light on", over a home's power wiring, and finds them again in the noise. It has a simulated wire to try that on.

A sender has n *tones*, from 2 to 64, and plays one at a time. Time is cut into equal *slots*. Each command has a *codeword*, which plays every tone exactly once, and the n slots that hold it are a *frame*. A *codebook* has a codeword for each command, and any two of them differ in at least a chosen number of slots, which is its *distance*.

A frame can be drawn as a *grid*, with a row for each tone and a column for each slot. A drowned tone reads as heard. So a charger's *whine*, which drowns one tone all the time, fills a row, and a dimmer's *click*, which drowns every tone for an instant, fills a column. Such full rows and columns are the *jammed lines*. Each hides at most one cell of a codeword, so **a frame survives fewer jammed lines than the distance,** if nothing else is wrong.

    sent        heard
    .....#..    .##..##.
    ......#.    ########    Each row is a tone, and each column is a slot.
    .......#    .##..###
    #.......    ###..##.    Three whines and four clicks, and it still
    .#......    ########    decodes at distance 8.
    ..#.....    .##..##.
    ...#....    ########
    ....#...    .##.###.

Outside the jammed lines, a tone is *missing* if it was sent and not heard, and *stray* if it was heard and not sent. When that happens at random, it's called *hiss*.

## Send a message and listen for it
In your project, run `stet add PATH/TO/THIS/FOLDER home/mains`. This program sends command 42 past two chargers and a dimmer, and prints `command 42 at slot 5`.

```stet
import home/mains { Charger, Codebook, Dimmer, Noise, Receiver, Wire }

fn main() {
  book = Codebook.new(tones: 8, distance: 7, commands: 56)
  var wire = Wire.new(Noise {
    chargers: [Charger { tone: 2 }, Charger { tone: 5 }],
    dimmers: [Dimmer { period: 4, delay: 1 }],
  })

  sent = List.filled(5, u64(0)) + book.message(42)
  var receiver = Receiver.new(book)
  for slot in wire.carry_slots(book.tones(), sent) {
    match receiver.hear(slot) {
      none => {}
      some(:delivered(got)) => Console.print("command {got.command} at slot {got.first_slot}")
      some(:garbled(lost)) => Console.print("garbled at slot {lost.first_slot}: {lost.jamming}")
    }
  }
}
```

Both ends build a codebook with the same tones and distance. A slot is a u64, with bit t set if tone t is heard.

- `book.message(command)` gives the 3n + 2 slots to send. They are a silent slot, a *marker* that shows where the message starts, a silent slot and the frame. The marker is every tone twice, rising. Messages may follow each other at once, or after silence.
- `wire.carry_slots(tones, slots)` simulates the wiring. `Wire.new(noise, seed)` takes its chargers, dimmers and chances of hiss. With the same seed, the slots come out the same however you split them up.
- `receiver.hear(slot)` takes one slot at a time, and numbers them from 0. If a message ends with this slot and its marker is found, it returns a report. NOTES.md has the rule for finding a marker.

For a demo that draws its grids and then listens, run `stet build demo/main.stet -o tmp/demo && tmp/demo`. Read [Limits](#limits) before you connect anything where a false command would be costly.

### What a receiver reports
A message is `:delivered`, with its command and the `interference` in its frame, if all of these hold:
- That command *fits best*, which means that the frame has fewer missing and stray tones for it than for any other.
- The frame's jammed lines, missing tones and stray tones, together with any tones that you ignore, are fewer than the distance and fewer than n.
- More than half of that command's *clear* tones are heard in their own slots. A tone is clear unless it's ignored, or reported as a whine, or its slot is reported as a click.

Otherwise it's `:garbled`, which names no command, but shows an installer the jamming.

`hear` and `carry_slots` refuse a slot that has a tone of n or above, and fail with `:unknown_tone`. That changes nothing in a wire. A receiver gives that slot no number and goes on with its numbering, but it reports nothing until it has accepted 3n + 2 more slots.

### The two promises
Suppose that messages are sent whole and don't overlap. Suppose too that nothing is wrong on the tones that you don't ignore but whines that last throughout, clicks and refused slots, which you may skip or offer again, corrected.
1. **Jamming never misleads.** However heavy it is, every report is of a message that began at that slot, and never names another command. That's so even if the sender has added commands that you lack, at the same distance.
2. **Light jamming loses nothing.** A message for a command that you have is delivered once, if you hear it from its start and no slot is refused partway through it. For this, the ignored tones, the other whines and its clicks together have to be fewer than the distance, and at most n − 2.

### Ignoring a bad tone
Ignore a tone if the wiring swallows it, or if a charger whines on it for only part of each mains cycle. To ignore tones 2 and 5, make the receiver with `Receiver.ignoring(book, [2, 5])`. Senders need no change.

The receiver judges by the other tones alone, so **what's heard on an ignored tone never changes any report.** That tone is never reported as a whine, or counted as missing or stray, and a slot that has all of the other tones counts as having every tone.

The list is fixed when the receiver is made, and its order and repeats don't matter. `ignoring` fails with `:no_such_tone` for the first tone that isn't from 0 to n − 1, or else with `:too_few_left` if the list leaves fewer than two.

## Choosing a codebook
- `Codebook.new(tones, distance, commands)` builds a codebook. You can add commands later, and the earlier codewords stay the same. It fails with `:impossible` if a simple count rules out that many commands, or with `:not_found` if its search gives up.
- `Codebook.strongest(tones, commands)` builds the one with the largest distance that `new` can reach.
- `Codebook.of(tones, distance, table)` checks and uses your own codewords.

A larger distance survives more noise, but leaves room for fewer commands. This table shows how many fit with n tones.

| Tones | Distance n | n − 1 | n − 2 | n − 3 |
|-:|-:|-:|-:|-:|
| 4 | 4 | 12 | 24 | 24 |
| 8 | 8 | 56 | 336 | 336 |
| 12 | 12 | 21 | 1,320 | 1,320 |
| 16 | 16 | 240 | 240 | 243 |
| 17 | 17 | 272 | 4,080 | 4,080 |

The count is the largest possible at distance 2, 3 or n, at n − 1 if n is a power of a prime, and at n − 2 if n − 1 is.

## Single frames
If you know where a frame starts, you can send just the codeword, as demo/main.stet does. `book.encode(command)` gives it as a `Grid`, and `book.codeword(command)` as a tone for each slot. `wire.carry(grid)` simulates sending it, and `Grid.of_slots(slots)` makes a grid from your detector's output.

`book.decode(grid)` leaves out the jammed lines, and finds the command that fits best. It says `:exact` if no tone is missing or stray, and otherwise it says `:nearest` and counts them. A tie is `:undecodable`.

## Limits
### A receiver can deliver a command that nobody sent
Neither promise covers these cases.
- **A receiver needs exactly one slot for each tick of the sender's clock.** It can't tell that a slot was dropped or heard twice, and the shifted frame may be delivered as another command. For a bad or lost reading, pass a slot with every tone, which counts as a click. Check the reading before you call `hear`, since a refusal loses the message that's under way. The first table below shows which codebooks suffer.
- **Hiss can fake a message,** mostly by making a real one seem to start a slot early or late, where it may read as another command. That's likelier with few tones, or when jamming or ignoring leaves few of them. The second table below counts these fakes. You can look at a delivery's `interference` before you act, but a fake may show none.
- **Ignoring many tones gives more fakes, and they can look clean.** With 8 tones at distance 7 and hiss of 0.01, ignoring six tones gave 96 fakes in 100,000 messages, where ignoring none gave none (bench/hiss.stet).
- **A whine that starts or stops can give a false command just before a real one,** even if the real message's own jamming is light. Ignore its tone.
- **Unsteady chargers can fake a command on an idle wire,** and may do it in every mains cycle. That's likelier with few tones. With 4 tones, two of them and a dimmer can, and with 8, three can. Ignore their tones too.
- **Two messages that overlap can give a third command.** With 8 tones at distance 8, that happens in 8 of the 1,664 ways to overlap them.
- **A message that's cut short can give another command** if its sender starts again at once, since the new marker lands in the old frame. So a sender that stops partway should stay silent for the rest of that message's slots. If most of the codeword got out, it may still be delivered, so sending it again can deliver it twice.
- **Adding commands with `strongest` can change the distance,** and with it the codewords. If a sender with 8 tones goes from 56 commands to 57, an older receiver delivers 15 of them as others. Use `new` if you may add commands.
- **Other tones or another distance won't keep two systems apart.** A neighbor's messages with 7 tones can work a receiver with 8, and codebooks with the same tones can share codewords.

These counts are from bench/slips.stet. It drops or repeats each slot of each message in turn, on a quiet wire, and counts the cases that give another command. `strongest` picks a distance of n for up to n commands, and each of those here suffers.

| Tones | Distance | Commands | Cases | Wrong if dropped | Wrong if heard twice |
|-:|-:|-:|-:|-:|-:|
| 4 | 4 | 4 | 56 | 16 | 24 |
| 4 | 3 | 12 | 168 | 12 | 24 |
| 8 | 8 | 8 | 208 | 80 | 96 |
| 8 | 7 | 56 | 1,456 | 0 | 0 |
| 8 | 6 | 336 | 8,736 | 3,360 | 3,360 |
| 12 | 12 | 12 | 456 | 192 | 216 |
| 12 | 11 | 21 | 798 | 0 | 0 |
| 12 | 10 | 1,320 | 50,160 | 19,800 | 21,120 |
| 16 | 16 | 16 | 800 | 352 | 384 |
| 16 | 15 | 240 | 12,000 | 0 | 0 |
| 17 | 17 | 17 | 901 | 425 | 459 |
| 17 | 16 | 272 | 14,416 | 6,800 | 7,072 |
| 17 | 15 | 4,080 | 216,240 | 0 | 0 |

These counts are from bench/hiss.stet, for 100,000 messages under two chargers and a click in every fourth slot. Hiss is each cell's chance of going missing or stray, and a fake is a delivery with the wrong slot or command. A receiver that ignores the chargers' tones gets the same counts.

| Tones | Distance | Hiss | Delivered | Fakes | Fakes on a wire that's idle for as long |
|-:|-:|-:|-:|-:|-:|
| 8 | 8 | 0.01 | 99,808 | 62 | 0 |
| 8 | 8 | 0.05 | 86,712 | 1,054 | 0 |
| 8 | 7 | 0.01 | 99,251 | 14 | 0 |
| 8 | 7 | 0.05 | 71,094 | 143 | 0 |
| 16 | 15 | 0.01 | 99,996 | 1 | 0 |
| 16 | 15 | 0.05 | 53,555 | 0 | 0 |

### A message can be lost
- **A message is over three times as long as its frame.** With 8 tones it takes 26 slots in place of 8, and a click in any of them counts against the second promise.
- **Jamming can hide every marker,** and then nothing is reported, not even as garbled. A click in every second slot does that, and so do whines on all tones but one.
- **A swallowed tone or an unsteady whine garbles or hides many messages,** unless you ignore that tone. It isn't a jammed line, so each wrong cell counts against the distance.
- **Each ignored tone uses up one of the distance,** as a whine does, though no report shows it. So leave a good tone alone, and there's no need to ignore a steady whine. If you ignore as many tones as the distance, nothing is ever delivered.

### `decode` believes the frame that it's given
- **Noise on an idle wire can give `:nearest`,** and so can a command that the sender has added and you lack. Decide how many missing and stray tones you'll accept before you act on it.
- **An idle wire can even give `:exact`,** if as many lines are jammed as there are tones, because they can cover a whole codeword. At least n − 1 jammed lines are then reported, so check `jamming.count()`.
- **A frame that's read a slot late may match another command exactly.**

### Building and calling
- **The search may miss a codebook that exists,** at the distances where the count isn't known to be the largest possible. `new` takes `patience:` to search longer, though there may be nothing to find, and `Codebook.of` takes a better table if you have one.
- **Large codebooks are slow to build,** because every pair is compared, and the search may try thousands of shuffles for each codeword. `strongest` takes from a few seconds to about a minute for 65,536 commands, depending on the tones. Nothing stops a request for millions, which can take hours.
- **A command or a grid that doesn't fit the codebook panics,** since that's a caller's mistake.

## Speed
These times are from bench/main.stet, on one core with AVX-512. Without AVX-512, the last column takes up to eight times as long.

| Tones | Commands | Building | Decoding, within the promise | Decoding pure noise |
|-:|-:|-:|-:|-:|
| 8 | 56 | 0.04 ms | 40 ns | 100 ns |
| 16 | 240 | 0.2 ms | 60 ns | 270 ns |
| 17 | 4,080 | 13 ms | 120 ns | 4 µs |
| 64 | 4,032 | 30 ms | 310 ns | 64 µs |

Where no marker is found, a receiver takes about 20 ns for a slot with 8 tones, and 95 ns with 64, whatever the number of commands (bench/listening.stet). Where one is found, it also decodes a frame.

## What's proved, and what's only tested
The proofs cover every codebook and every input. `decode` is proved to return, and never to panic, for a grid with the codebook's tones. For the other functions, what's proved is about the calls that return.

These are proved of listening, with any tones ignored:
- **Both promises hold,** wherever the receiver starts, and from each refusal to the next. The second, but not the first, holds whatever was heard before the message. The proofs assume that the sender has your tones, your distance and your codeword for each of your commands.
- Under any noise, `hear` gives a report exactly when NOTES.md says that the marker is found, and delivers or garbles it as described above, with the right first slot and interference. It refuses just the slots with a tone of n or above, and gives those no number. No report is of slots from both sides of a refusal, and what's heard on an ignored tone changes none.
- `Receiver.ignoring` accepts exactly the lists described above, and ignores just their tones.
- A receiver keeps at most 3n + 2 slots, and decodes nothing unless a marker is found.

These are proved of single frames:
- `decode` names a command exactly when that one fits better than all the others, so **a tie is undecodable.**
- If nothing is wrong but jamming, **fewer jammed lines than the distance give `:exact` with the command that was sent,** and more never give another command. If nothing is sent, jamming gives `:exact` only as "Limits" describes.
- The counts of missing and stray tones are exact. The jamming that's reported is the grid's full rows and columns, apart from a line that the signal itself fills (see NOTES.md). With three or more tones, fewer than n jammed lines and nothing else wrong, that's exactly what was in the frame. Past that, different jamming can make the same grid.

These are proved of building and sending:
- **Each codeword uses each tone exactly once, and any two keep the distance.** That's checked as each one is added, and the check is proved to be right and to be the only way in.
- `Codebook.of` accepts a table exactly when it isn't empty and keeps those two rules, and uses it as it's given. When it or `ignoring` names a fault, that fault is real.
- If `Codebook.new` succeeds, you get the tones, distance and number of commands that you asked for. `strongest` gives what `new` does at the largest distance, from 2 to n, where `new` succeeds, assuming that `new` neither panics nor runs forever.
- `message` and `encode` have just the tones described above, and `Grid.jam` fills just the jammed lines. `Grid.of_slots` accepts exactly the slots that fit a frame, and keeps them.
- A wire fills the lines that its chargers and dimmers drown, and without hiss it changes nothing else. It refuses just the runs of slots with a tone of n or above, and then changes nothing.

These are only tested:
- **Both ends get the same codewords,** and adding commands leaves the earlier ones alone. pinned.tests has checksums of samples for every number of tones and every distance, and of 17 whole codebooks. slow/families.stet checks more, and is run by hand.
- `new` succeeds and fails as described, fits as many commands as the table says, and takes about as long as "Limits" says.
- Both promises hold over whole runs with several refusals.
- Under whines and clicks, a message that's cut short and followed by silence gives no other command.
- A missing or stray tone uses up no more of the distance than a jammed line does.
- A wire's hiss comes at the rates that you ask for, and is the same however the slots are split.
- `:unknown_tone` names the right slot, `:no_such_tone` names the first, and each description has the right words.
- `decode` answers the usual frames by a shortcut, and a receiver's time for a slot stays under a loose limit for 50 million slots. Its memory was measured by hand.

The tests also compare `decode` and `hear` with plain versions that share nothing with the proofs. A few things are checked at run time, with a panic: that a receiver's accepted slots make a frame, that the codewords which come from a formula keep the distance, and any index or arithmetic outside `decode` that isn't proved safe.

For the exact claims, read proved_frames.stet, proved_listening.stet, fit.stet and the claims in mains.stet, receiver.stet, marker.stet, grid.stet and wire.stet. You can skip the lemmas in bits.stet and proofs/.
