# Notes
## Open questions
- **Should a word stay unrecoverable when a third flip joins two that were already reported?** SPEC.md says both that the scrubber leaves such a word "until the caller writes a fresh setting", and that three flips "may be misread". We follow the second: nothing is remembered outside a word's 72 bits, so after a third flip it may be "repaired" to a wrong setting. Rewrite a word as soon as it's reported.
- **May a read repair a word?** SPEC.md only says that the scrubber does. Here a read that corrects a flip also stores the repair, since leaving it would invite a second.

## Rules that must always hold
1. A setting with no flipped bit, or one, check bits included, reads back as I last wrote it, and I'm told which it was.
2. A setting with two flipped bits is always reported as unrecoverable, and I'm never given a number for it.
3. Neither the scrubber nor a read touches a word with two flips. Writing a fresh setting makes it good again.
4. Nothing that I do to one word changes another, and scrubbing never changes a setting.
5. The scrubber reaches every word in turn, and repairs every single flip that it passes.
6. A tick's work is bounded by the number of words that I chose, and reads, writes and ticks allocate nothing.
7. The same seed gives me the same flips.

## Other rules
- A tick never wraps around, so the last one of a pass may be short. A pass takes `size / words_per_tick` ticks, rounded up. An empty memory finishes a pass on every tick.
- A bit that flips twice is back as it was, and counts as no flip.
- `stats` counts sightings and not words: an unrecoverable word counts again at each read and each pass until it's written. A flip that's overwritten before anything sees it isn't counted.
