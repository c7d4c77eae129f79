# Notes
## Rules that must always hold
1. A word that hasn't been reported since I wrote it, and has one flip or none, check bits included, reads back as I wrote it, whatever happens to other words. I'm told whether it had a flip.
2. A setting with two flipped bits is always reported as unrecoverable, and I'm never given a number for it.
3. Once a read or a tick has told me that a word is unrecoverable, I'm never given a number for it until I write it, whatever flips follow. Neither the scrubber nor a read touches such a word, or one with two flips. Writing any setting makes it good again.
4. Nothing that I do to one word changes another, and scrubbing never changes a setting. A copy changes no setting outside its destination, and doesn't move the scrubber.
5. The scrubber reaches every word in turn, and repairs every single flip that it passes in a word that hasn't been reported.
6. However many words are lost, a tick's work is bounded by the number of words that I chose, and reads, writes, ticks and my questions about waiting words allocate nothing. The limit on a tick doesn't grow with the memory's size. A copy allocates nothing either, even when its ranges overlap.
7. The same seed gives me the same flips.
8. The counts of waiting words, and a walk through them, give exactly the words that have been reported and not written since, with none missed, none extra and none twice.
9. Each loss is counted once, by the read, the tick or the copy that first reports it. Losses minus restorations is always the number waiting.
10. Asking about waiting words never changes a word, a report, the statistics or the scrubber's place.
11. A copy never gives me a number for a lost setting. It reports the word where that setting should have gone, which is then unrecoverable until it's written, as in rule 3.

## Other rules
- A tick never wraps around, so the last one of a pass may be short. A pass takes `size / words_per_tick` ticks, rounded up. An empty memory finishes a pass on every tick.
- A bit that flips twice is back as it was, and counts as no flip, unless its word has been reported.
- "Allocate nothing" means the heap, and not the pages that the system supplies as a new memory is first used.
- The alarm in README.md's example tells of every loss once, by the next tick, whether a read, a tick or a copy found it. It's checked again after the last read, which no tick follows.
- An exposure's mean has no upper limit. A strike takes about 20 ns, so a mean such as 1e18 in effect hangs.
- A thousand writes or reads in a row must check and build in seconds, even if that costs the control benchmark up to a tenth of its speed. Ticks stay inlined, since their speed is worth the slow builds that README.md describes.
- Apart from losses and restorations, `stats` counts sightings and not words: an unrecoverable word counts again at each read and each pass until it's written. A flip that's overwritten before anything sees it isn't counted.
- An empty range that lies past the memory's end, such as 17 to 17 in 16 words, is outside the memory, and panics.
- A copy counts as if it read its whole source before it wrote anything. So where the ranges overlap, a word with two unseen flips that gets a good setting is both a loss and a restoration.
- Losses count words. A destination that begins to wait for a lost source is a loss of its own, but not an unrecoverable read. One that was waiting already goes on waiting, and adds nothing.
