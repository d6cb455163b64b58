# Notes

## Open questions
- **Should heavy jamming be allowed to make up a command?** SPEC.md doesn't cover a wire on which nothing is sent. If as many lines are jammed as there are tones, they can cover a whole codeword, and `decode` says `:exact`, since sending that command gives the same grid. The alternative is `:undecodable` whenever the jamming that shows reaches the number of tones. That loses the real commands that now get through such jamming, and can't stop every case: with all slots but one jammed, a whine looks just like a command that SPEC.md says is survived at the largest distance.
- **What does a drowned tone look like?** SPEC.md doesn't say. Here it reads as heard, as it does on a threshold detector, so a jammed tone is a full row and a jammed slot is a full column. A row that's only partly lit counts as stray tones, and a tone that fades out counts as missing.
- **How many tones?** SPEC.md gives no number. Here it's 2 to 64, so that a slot is one machine word.

## Rules that always hold
1. Every codeword uses each tone exactly once.
2. Any two codewords differ in at least the promised number of slots.
3. If the jammed tones and slots together are fewer than that distance, and nothing else is wrong, I get the command that was sent.
4. If two commands fit what was heard equally well, and none fits better, I'm told that it's undecodable, and get neither.
5. Jamming alone, however heavy, never turns my command into another one.
6. The interference that I'm told about is what was on the wire, as far as the grid can show it.
7. A sender and a receiver that ask for the same codebook get the same codewords.
8. If nothing is sent, fewer jammed lines than there are tones never give an exact match.

## Other rules
- Jammed tones and jammed slots count together against the distance.
- If all slots but one are jammed, the one tone heard in the clear slot isn't reported as a whine, though its row is full. The same goes for a click when all tones but one are jammed.
- With two tones, one whine and one click make the same grid. It's reported as a click, and the command is right either way.
- A codebook has at least one command. With just one there can be no tie, so every grid gives that command, and its distance may be more than its tones.
- On a simulated wire, tones go missing or stray before the jamming is added, so a jammed line is always full. A charger above the frame's tones has no effect.
