# Reviews

## 2027-01-08, at 1702070: no bug found
Tried from a separate project that imports the package:
- `hear` and `decode` against a model written from NOTES.md, with 2 to 64 tones, built and random codebooks, ignored tones, hiss, jamming and refused slots. They agreed on 1.5 million slots and 43,700 frames, half of them ties.
- Known commands under the most jamming and ignored tones that are promised, with up to 65,536 commands. All were delivered.
- Building at every number of tones and every distance up to it, with up to 3,000 commands. `strongest` took 1 to 25 s for 65,536 commands, at five sizes.
- Bad tables and lists, extreme dimmers, chances and seeds, and a wire's slots split at random, at every size.
- README.md's three examples, and its tables of commands and fakes, which all came out the same. Its times held to within a factor of two.

### Gaps for the owner to decide
Each follows the rules as written, but has a receiver **deliver a command that nobody sent.** Unless a case says otherwise, the codebook has 8 tones, distance 7 and 56 commands, and there's no hiss.

1. **Whines that start or stop.** Send 8 silent slots and command 2, with whines on tones 1 and 4 in slots 0 to 14, and a click in every third slot from 0. Command 6 is delivered at slot 4, and then command 2 at slot 8. Ignoring tones 1 and 4 cures that. It can also happen to a message whose own jamming is within the promise: send 8 silent slots and command 50, with whines on tones 0, 1, 4 and 5 from slot 8, and a click in slot 23. Command 53 is delivered at slot 7, with no missing or stray tones, and then 50. One or two such whines never did it without clicks. Is it enough that an installer can ignore those tones?
2. **Adding a command with `strongest`.** The receiver has `strongest(8, 56)`, and the sender goes to `strongest(8, 57)`. On a quiet wire, 15 of the 57 commands are delivered as others, such as 2 as 43, with 3 missing and 3 stray tones. Is a warning in README.md enough?
3. **Ignoring many tones gives fakes that look clean.** Ignore tones 0 to 5, and send command 0 with tone 7 stray in slot 18 and missing in slot 25. Command 23 is delivered with no interference at all, where a receiver that ignores nothing delivers 0. With those tones ignored and hiss of 0.01, 95 of 100,000 messages became another command in that way, so looking at `interference` catches none. Ignoring five tones gave 37 fakes, and ignoring tones 2 and 5 gave none. The count that you accepted for this codebook and hiss is 15. Do you accept these too?
4. **Two switches pressed together.** With 8 tones at distance 8, start command 0 at slot 0 and command 2 at slot 2. Commands 0, 1 and 2 are all delivered, and 1 shows no interference. Of that codebook's 1,664 ways to overlap two messages, 8 give a third command. Is that rare enough?
5. **A message cut short and sent again.** With 8 tones, distance 6 and 336 commands, send the first 20 slots of command 11's message, and then all of it. Command 268 is delivered at slot 0, with 3 missing and 2 stray tones, and then 11. It never happened at distance 7 or 8, or when silence followed. Should senders be told to wait before they try again?

## 2027-01-09, at 1348845: no bug found
This looked where the review above didn't, from a separate project and a clone:
- The same inputs in the optimized and development builds, without AVX-512, as JavaScript and as Wasm. All gave the same 114,606 codewords, of 2 to 64 tones, and the same hiss and reports over 380,000 slots. Valgrind found nothing in those slots, and `stet release` passed.
- `Receiver.new` and an empty list, against the receiver from before tones could be ignored (0ca5564). They gave the same 41,446 reports over 3.7 million noisy slots.
- The ticket's six cases, and its trouble: one or two tones swallowed, or whining for part of each cycle, under a slow dimmer. Ignoring them delivered all 40,000 messages. Not ignoring swallowed tones never gave a wrong command in 800,000.
- slow/build_times.sh, which builds 65,536 commands at every size from 9 tones. The slowest took 47 s. A receiver with that many commands and 64 tones took 36 µs for a message.
- Asking for less distance never fitted fewer commands, at any size, counting up to 1,500. Hiss came at the rates asked for on each of 64 tones.

### More gaps for the owner to decide
Like the five above, each follows the rules as written, needs no hiss, and has a receiver **deliver a command that nobody sent.**

6. **One slot is refused, lost or heard twice.** With 8 tones, distance 8 and 8 commands, send command 0 and then silence, and have the detector give 256 for slot 18. `hear` refuses it, as it should. If the caller carries on, the rest of the frame is a slot early, and command 1 is delivered with just 1 missing tone. Passing 0 in its place gives command 0. A slot that's lost to clock drift does the same with no error, and hearing slot 17 twice gives command 7. Of that codebook's 208 ways to lose one slot of a message, 88 give a wrong command, and so do 3,360 of 8,736 at distance 6. None did with 8 tones at distance 7, or 16 at distance 15. But `strongest` picks distance 8 for up to 8 commands, as in the demo. README.md warns of a shifted frame only for `decode`. Should it tell callers to pass one slot for each tick, even after a refusal, and which codebooks suffer?
7. **An idle wire gives a command in every mains cycle.** With 8 tones, distance 7 and 56 commands, send nothing. In each cycle of 12 slots, have tone 1 whine in slots 3 to 7, tone 7 in slots 2 to 6, and clicks in slots 0, 3, 6 and 9. Command 33 is delivered at slots 1, 13, 25 and so on, 998 times in 12,000 slots, each with 4 missing tones. This is gap 1's noise, but it needs no sender and never stops. Ignoring tones 1 and 7 cures it. Of 60,000 random houses with two such chargers and a click every 3 to 8 slots, 4 did it with that codebook, 74 at distance 8, and none with 16 tones at distance 15. One such charger never did. README.md says only that such chargers lose messages, and that the promises don't cover them. Should it say that they can also switch things on?
8. **A second system on the same wiring.** The receiver has 8 tones, distance 7 and 56 commands, and a neighbor's sender has 6 tones, distance 4 and 120 commands. On a quiet wire, each of the 120 messages, followed by silence, is delivered as a command. Command 0 comes as command 4 with 6 missing tones, from a frame in which only two tones were heard. README.md says that both ends need the same tones, but not that other tones won't keep two systems apart. Is a warning enough?

## The owner's answers to gaps 1 to 8
- Gaps 1 to 4 are accepted as limits.
- Gap 5, and gap 6's slot that's lost or heard twice, keep their answers. README.md says what senders and callers should do.
- Gap 6's refused slot is mended by rule 16 of NOTES.md.
- The inputs of gaps 7 and 8 are now garbled, by rule 15. Other inputs of both kinds still give a command, and README.md gives those as limits.
