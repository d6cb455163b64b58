# Reviews

## 2027-01-08, at 1702070: no bug found
Tried from a separate project that imports the package:
- `hear` and `decode` against a model written from NOTES.md, with 2 to 64 tones, built and random codebooks, ignored tones, hiss, jamming and refused slots. They agreed on 1.5 million slots and 43,700 frames, half of them ties.
- Known commands under the most jamming and ignored tones that are promised, with up to 65,536 commands. All were delivered.
- Building at every number of tones and every distance up to it, with up to 3,000 commands. `strongest` took 1 to 25 s for 65,536 commands, at five sizes.
- Bad tables and lists, extreme dimmers, chances and seeds, and a wire's slots split at random, at every size.
- README.md's three examples, and its tables of commands and fakes, which all came out the same. Its times held to within a factor of two.

### Gaps for the owner to decide
Each follows the rules as written, but has a receiver **deliver a command that nobody sent.** Unless a case says otherwise, the codebook has 8 tones, distance 7 and 56 commands, and there's no hiss.

1. **Whines that start or stop.** Send 8 silent slots and command 2, with whines on tones 1 and 4 in slots 0 to 14, and a click in every third slot from 0. Command 6 is delivered at slot 4, and then command 2 at slot 8. Ignoring tones 1 and 4 cures that. It can also happen to a message whose own jamming is within the promise: send 8 silent slots and command 50, with whines on tones 0, 1, 4 and 5 from slot 8, and a click in slot 23. Command 53 is delivered at slot 7, with no missing or stray tones, and then 50. One or two such whines never did it without clicks. Is it enough that an installer can ignore those tones?
2. **Adding a command with `strongest`.** The receiver has `strongest(8, 56)`, and the sender goes to `strongest(8, 57)`. On a quiet wire, 15 of the 57 commands are delivered as others, such as 2 as 43, with 3 missing and 3 stray tones. Is a warning in README.md enough?
3. **Ignoring many tones gives fakes that look clean.** Ignore tones 0 to 5, and send command 0 with tone 7 stray in slot 18 and missing in slot 25. Command 23 is delivered with no interference at all, where a receiver that ignores nothing delivers 0. With those tones ignored and hiss of 0.01, 95 of 100,000 messages became another command in that way, so looking at `interference` catches none. Ignoring five tones gave 37 fakes, and ignoring tones 2 and 5 gave none. The count that you accepted for this codebook and hiss is 15. Do you accept these too?
4. **Two switches pressed together.** With 8 tones at distance 8, start command 0 at slot 0 and command 2 at slot 2. Commands 0, 1 and 2 are all delivered, and 1 shows no interference. Of that codebook's 1,664 ways to overlap two messages, 8 give a third command. Is that rare enough?
5. **A message cut short and sent again.** With 8 tones, distance 6 and 336 commands, send the first 20 slots of command 11's message, and then all of it. Command 268 is delivered at slot 0, with 3 missing and 2 stray tones, and then 11. It never happened at distance 7 or 8, or when silence followed. Should senders be told to wait before they try again?
