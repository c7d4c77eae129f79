# Reviews

## 2027-01-07, after `copy_range` was added (4c26da2)
**No bug found.**

### What I tried
Everything was called from a separate program that added the package with `stet add`.
- README.md's example builds, runs and releases as it's written.
- I compared 4.6 million random steps with a model of my own, which only remembers each word's setting and flips. The steps were writes, reads, peeks, flips, ticks, copies, counts and walks, and the statistics were compared after each. Memories had 0 to 139 words, sizes around 2,048 and 65,536, and a million, at 1 to 2^56 words a tick. Ranges often ended at a group's edge, and copies often overlapped. Nothing differed.
- Shorter runs agreed too: as a release, as a development build, with only AVX2, with no AVX, under valgrind, and as JavaScript and WebAssembly. An arm64 build compiles, but I couldn't run it.
- A lost word at the end of 300 million words is copied, counted and found correctly.
- Exposures with means from 0 to 800 have the right mean and variance, and the first strikes of 936,000 consecutive seeds fall evenly.
- A copy of 100 words takes 0.3 to 0.4 microseconds in a memory of a thousand words or ten million. 50 passes over a million words take 0.03 s, or 0.17 s with every word lost.

### For the owner to decide
These are known limits and not bugs, but each could hurt a user. The cases start from 16 words, with 20 in word 1 (live) and 1500 in word 9 (a bank).
1. **Copying a lost setting destroys a good one.** Flip bits 0 and 1 of word 1, and copy 0..4 to 8. It returns 3, and words 1 and 9 are both unrecoverable, so the bank's 1500 is gone just when it's needed. Loading does the same: flip those bits of word 9 instead, and copy 8..12 to 0, and the live 20 is gone. Asking `waiting_in(8, 12)` first doesn't help, since it says 0 until something reports the word. Only a peek or a read of each source word would warn. This is the open question in NOTES.md. Should such a copy go ahead?
2. **A copy spreads a misread setting.** Flip bits 0, 1 and 2 of word 1, and copy 0..4 to 8. It returns 4, and words 1 and 9 both read as clean 27, though word 9 was never hit. This happens even if a peek called word 1 unrecoverable after the second flip, since a peek reports nothing. Of the 59,640 ways to flip three bits, 39,524 read as a wrong, corrected setting. SPEC.md allows that for the word itself. Is it acceptable for its copies?
3. **The alarm in README.md's example misses a loss that a read or a copy finds first.** After the load in 1, two words are waiting, and both ticks of the next pass have `new` at 0, which is what the alarm tests. README.md's table says to watch `stats.losses`, but callers copy the example. Should it do so?
4. **An exposure with a huge mean in effect hangs,** as NOTES.md says. A mean of 1e8 finished, and I stopped 1e18 after 20 s. Should a mean that large be refused?
5. **`words_per_tick: Int.max_value()` panics** with "not a valid Size", though a caller might write it to mean the whole memory. Anything up to 2^56 works. The signature says so, but README.md's list of mistakes doesn't.
