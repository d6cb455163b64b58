# Notes

## Open questions
- **Are the fakes that hiss makes rare enough?** The rule for a marker lets a few stray tones move a real message by a slot, when jamming leaves few tones usable, and the frame may then be delivered as another command. With 8 tones at distance 8, two chargers, a click in every fourth slot and a chance of 0.01 for each cell, there are about 6 fakes in 10,000 messages. README.md has more counts. The receiver follows the rule as it was given. Asking more of a marker when it has stray tones would make fakes rarer, and lose more real messages under hiss.

## Rules that always hold
1. Every codeword uses each tone exactly once.
2. Any two codewords differ in at least the promised number of slots.
3. If the jammed tones and slots together are fewer than that distance, and nothing else is wrong, decoding the frame gives the command that was sent.
4. If two commands fit what was heard equally well, and none fits better, I'm told that it's undecodable, and get neither.
5. Jamming alone, however heavy, never turns my command into another one.
6. The interference that I'm told about is what was on the wire, as far as the grid can show it.
7. A sender and a receiver that ask for the same codebook get the same codewords.
8. If nothing is sent, fewer jammed lines than there are tones never give an exact match.
9. If whole messages are sent without overlapping, and nothing is wrong but whines that last throughout and clicks in any slots, however many, every report is of a message that began at that slot, and never names another command. That's so even if the sender has added commands that I lack.
10. On such a wire, a message that I hear from its start, for a command that I have, is delivered once if the whines and its clicks together are fewer than the distance and at most the number of tones less 2.
11. A receiver's memory, and its time for a slot, don't grow as it listens. Where no marker is found, that time doesn't depend on the number of commands.
12. With the same seed, a wire gives the same slots however they're split into runs and frames.
13. The receiver and the wire refuse a slot with a tone that they don't have, and the refused call changes nothing.

## Other rules
- A drowned tone reads as heard, as it does on a threshold detector, so a jammed tone is a full row and a jammed slot is a full column. A row that's only partly lit counts as stray tones, and a tone that fades out counts as missing.
- Jammed tones and jammed slots count together against the distance.
- If all slots but one are jammed, the one tone heard in the clear slot isn't reported as a whine, though its row is full. The same goes for a click when all tones but one are jammed.
- With two tones, one whine and one click make the same grid. It's reported as a click, and the command is right either way.
- A codebook has at least one command. With just one there can be no tie, so every grid gives that command, and its distance may be more than its tones.
- On a simulated wire, tones go missing or stray before the jamming is added, so a jammed line is always full. A charger above the tones of the frame or run has no effect.
- With n tones, a message has 3n + 2 slots: a silent slot, the marker, a silent slot, and the codeword. The marker is every tone twice, rising.
- After each slot, a receiver judges the latest 3n + 2 as a possible message, whatever it reported before. A tone is usable unless it's heard in all of them, or either of its marker slots has every tone. There's a report only if at least two of the usable tones, and more than half of them, are heard in both of their marker slots.
- That report is delivered if the last n slots decode to a command, and their jammed lines, missing tones and stray tones together are fewer than the distance and fewer than n. Otherwise it's garbled, and names no command.
- A receiver numbers the slots that it accepts from 0. A report's clicks are numbered from the start of its frame, and jamming elsewhere in the message isn't reported.
- The error for a bad slot has its position in the wire's run, or the number that the receiver would have given it.
