# Notes
## Rules that must always hold
1. A word that hasn't been reported since I wrote it, and has one flip or none, check bits included, reads back as I wrote it, whatever happens to other words. I'm told whether it had a flip.
2. I'm never given a number for a lost setting. A word with two flipped bits always reads as unrecoverable. Once a read, a tick or a copy has reported a word, it stays unrecoverable until it's written, whatever flips follow. A copy of a lost setting reports the word where it should have gone. Neither the scrubber nor a read touches an unrecoverable word's bits, and writing any setting makes it good again.
3. A call leaves alone what it isn't about. Nothing that I do to one word changes another, and scrubbing never changes a setting. A copy changes no setting outside its destination, and doesn't move the scrubber. Asking about waiting words never changes a word, a report, the statistics or the scrubber's place.
4. The scrubber reaches every word in turn, and repairs every single flip that it passes in a word that hasn't been reported.
5. A tick's work is bounded by the number of words that I chose, however large the memory is and however many words are lost. Reads, writes, ticks, copies and my questions about waiting words allocate nothing, even when a copy's ranges overlap.
6. The same seed gives me the same flips.
7. The waiting words are exactly those that have been reported and not written since. Their counts and a walk through them miss none, add none and give none twice. Each loss is counted once, by the read, the tick or the copy that first reports it, so losses minus restorations is always the number waiting.

## Other rules
- An empty memory finishes a pass on every tick.
- A bit that flips twice is back as it was, and counts as no flip, unless its word has been reported.
- "Allocate nothing" means the heap, and not the pages that the system supplies as a new memory is first used.
- A thousand writes or reads in a row must check and build in seconds, even if that costs the control benchmark up to a tenth of its speed. A tick's speed comes before its build time.
- Apart from losses and restorations, `stats` counts sightings and not words: an unrecoverable word counts again at each read and each pass until it's written. A flip that's overwritten before anything sees it isn't counted.
- An empty range that lies past the memory's end, such as 17 to 17 in 16 words, is outside the memory, and panics.
- Where a copy's ranges overlap, a source word with two unseen flips that gets a good setting is both a loss and a restoration.
- A destination that begins to wait for a lost source isn't an unrecoverable read. One that was waiting already goes on waiting, and adds no loss.
