# Notes

## Open questions
None.

## Rules that always hold
1. Every codeword uses each tone exactly once.
2. Any two codewords differ in at least the promised number of slots.
3. If the jammed tones and slots together are fewer than that distance, and nothing else is wrong, decoding the frame gives the command that was sent.
4. If two commands fit what was heard equally well, and none fits better, I'm told that it's undecodable, and get neither.
5. Jamming alone, however heavy, never turns my command into another one.
6. The interference that I'm told about is what was on the wire, as far as the grid can show it.
7. A sender and a receiver that ask for the same codebook get the same codewords.
8. If nothing is sent, fewer jammed lines than there are tones never give an exact match.
9. If whole messages are sent without overlapping, and nothing is wrong but whines that last throughout, clicks in any slots, however many, and refused slots, every report is of a message that began at that slot, and never names another command. That's so even if the sender has added commands that I lack, whatever happens on the tones that I ignore, and whether I skip a refused slot or offer it again, corrected.
10. Whatever happens on the ignored tones, if nothing else is wrong but whines that last throughout and clicks, a message that I hear whole and alone, for a command that I have, is delivered once if the ignored tones, the other whines and its clicks together are fewer than the distance and at most the number of tones less 2, unless a slot is refused partway through it.
11. A receiver's memory, and its time for a slot, don't grow as it listens. Where no marker is found, that time doesn't depend on the number of commands.
12. With the same seed, a wire gives the same slots however they're split into runs and frames.
13. The receiver and the wire refuse a slot with a tone that they don't have. The refused call changes nothing in a wire.
14. What's heard on an ignored tone never changes any report.
15. No command is delivered unless more than half of its clear tones were heard in their own slots of the frame. A tone of its codeword is *clear* unless it's ignored, or reported as a whine, or its slot is reported as a click.
16. No report is of slots from both sides of a refusal. With n tones, there's none, not even garbled, until 3n + 2 more slots have been accepted.

## Other rules
- **Finding a marker.** After each slot, a receiver with n tones judges the latest 3n + 2 as a possible message, whatever it reported before, subject to rule 16. A tone is *usable* unless it's ignored, or it's heard in all of those slots, or either of its marker slots has every tone. The marker is found if at least two of the usable tones, and more than half of them, are heard in both of their marker slots.
- **A line that the signal itself fills isn't jamming.** This goes by the tones that aren't ignored. If all of a frame's slots but one are jammed, and just one tone is heard in the clear slot, it isn't reported as a whine, though its row is full. If all tones but one are jammed, and just one slot has the last, it isn't reported as a click. In a codebook of two tones, one whine and one click make the same grid, which is reported as a click, and the command is right either way.
- A report's clicks are numbered from the start of its frame, and jamming elsewhere in the message isn't reported.
- The error for a bad slot has its position in the wire's run, or the number that the receiver would have given it.
- A codebook has at least one command. With just one there can be no tie, so every grid decodes to that command, and its distance may be more than its tones.
- On a simulated wire, tones go missing or stray before the jamming is added, so a jammed line is always full. A charger above the tones of the frame or run has no effect.
