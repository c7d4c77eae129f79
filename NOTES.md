# Notes
## Open questions
- **Should a word stay unrecoverable when a third flip joins two that were already reported?** SPEC.md says both that the scrubber leaves such a word "until the caller writes a fresh setting", and that three flips "may be misread". We follow the second: nothing is remembered outside a word's 72 bits, so after a third flip it may be "repaired" to a wrong setting, which then reads as clean. That happens for 39,524 of the 59,640 ways to flip three bits, so rewrite a word as soon as it's reported. The alternative is to mark each reported word until it's written, which takes a bit a word that radiation can't reach.
- **May a read repair a word?** SPEC.md only says that the scrubber does. Here a read that corrects a flip also stores the repair, since leaving it would invite a second.
- **Does "allocate nothing" cover the system's pages?** We take it to mean the heap. The system may supply a new memory's pages only as they're first used, which is about 700 page faults for a million words. The alternative is for `Memory.new` to touch every page.
- **Is the speed of inlined calls worth some slow builds?** We keep the speed, and README.md says which callers build slowly and what they can do. Without inlining they build at once, but bench/control.stet takes about 1.75 times as long at 8 words a tick.
- **Should an exposure's mean have a limit?** It has none, and a strike takes about 20 ns, so a mistaken mean such as 1e18 in effect hangs. A limit would refuse that, but SPEC.md gives no number for one.

## Rules that must always hold
1. A setting with no flipped bit, or one, check bits included, reads back as I last wrote it, and I'm told which it was.
2. A setting with two flipped bits is always reported as unrecoverable, and I'm never given a number for it.
3. Neither the scrubber nor a read touches a word with two flips. Writing a fresh setting makes it good again.
4. Nothing that I do to one word changes another, and scrubbing never changes a setting.
5. The scrubber reaches every word in turn, and repairs every single flip that it passes.
6. A tick's work is bounded by the number of words that I chose, and reads, writes and ticks allocate nothing.
7. The same seed gives me the same flips.

## Other rules
- A tick never wraps around, so the last one of a pass may be short. A pass takes `size / words_per_tick` ticks, rounded up. An empty memory finishes a pass on every tick.
- A bit that flips twice is back as it was, and counts as no flip.
- `stats` counts sightings and not words: an unrecoverable word counts again at each read and each pass until it's written. A flip that's overwritten before anything sees it isn't counted.
