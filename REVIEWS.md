# Reviews

## 2027-01-07, a second look at the same code (d99ebf5)
**One bug, in the time that a caller takes to build.** I found no wrong answer.

### Bug: a function with a few hundred `write` calls takes minutes to check or build
The input is a program that loads its magnets' settings with one line each, as a file generated from a spreadsheet would. From the project's top:

```sh
mkdir -p tmp
{
  echo 'import magnets { Memory }'
  echo 'fn main() {'
  echo '  var memory = Memory.new(1024)'
  for a in $(seq 0 499); do echo "  memory.write($a, $((2000 + a)))"; done
  echo '  Console.print("{memory.read(7)}")'
  echo '}'
} > tmp/settings.stet
time stet build tmp/settings.stet -o tmp/settings
```

**It should build in seconds.** 500 calls of `flip` take 3 s, and so do 500 writes through a one-line function of the caller's own. NOTES.md accepts only "the slow builds that README.md describes". Those are loops whose counter is used in a shift, and this program has no loop and no shift.

**It took 158 s,** and then printed the right answer. In a separate program that adds the package, the times were:

| Calls in one function | `stet build` |
|-|-|
| 100 reads | 21 s |
| 100 writes | 16 s |
| 250 writes | 47 s |
| 500 writes | 220 s |
| 1,024 writes, one for each word of README.md's example | stopped after 580 s |

With 500 writes, `stet check` took about three minutes too, and 172 s again after I changed one setting. A repeat with nothing changed is quick, and so is `stet build --dev`. Such a program built in 2 s just before 46122f1, and in 77 s at 6472955.

### What I tried
The review below compared random steps with a model, so I looked at how callers hold and use the memory.
- **Holding it.** A memory gave the right answers as a constant made at build time, in a Map, in a `Frozen`, returned from an isolated task, and on several cores. A snapshot of it and its radiation replayed 5,000 steps exactly. Ten tasks that wrote, flipped, ticked and copied through one locked port lost no setting, and counted each repair once. The results were the same as a development build, with only AVX2, and with no AVX.
- **Mistakes.** I made 4,938 calls with arguments from -2^63 to 2^63 - 1 and odd means, mostly throwing the result away, in an optimized build and a development one. Just those that README.md calls mistakes, or that don't fit a `Size`, panicked. A memory too large for the machine stops with "out of memory".
- **Other callers' builds.** Nine kinds of nested loop, most with shifts in their addresses or settings, each built in 2 to 6 s. A caller under `must only panic explicitly` is proved, and so is the added package, by `stet prove deps`.
- **Speed.** bench/main.stet and bench/control.stet are as fast as before the copy was added (20175c7), within this machine's drift. Waiting words slow scattered reads by up to about 30%. 50 passes over a million words at 8 a tick take 0.1 s with no AVX, and 1.4 s under `stet run`.

### For the owner to decide
The five points in the review below still stand. These two are also within SPEC.md, which allows three or more flips to be misread.
1. **The demo's slowest scrubber ends with wrong settings that its table doesn't show.** At 1 word a tick it prints 4,375 repaired and 231 rewritten, and nothing is left waiting. But when I repeated that run and peeked at every word, four read as clean and wrong. Magnet 413 was set to 1303.25 A and reads as 523.63 A. The faster scrubbers had none. Someone who picks `words_per_tick` from that table would think that a slow scrubber only costs rewrites. Should it count wrong settings too?
2. **Four neighboring flips often read as clean,** and not even as corrected. Write 1500 and flip bits 0 to 3, and it reads as clean 1491, so no count hints at it. That's so for 31 of the 61 runs of four bits in a setting, and 29 of the 57 runs of eight. `Radiation` strikes one bit at a time, but a caller may use `flip` to model a particle that upsets several cells. Should README.md warn of that?

## 2027-01-07, after `copy_range` was added (4c26da2)
**No bug found.**

### What I tried
Everything was called from a separate program that added the package with `stet add`.
- README.md's example builds, runs and releases as it's written.
- I compared 4.6 million random steps with a model of my own, which only remembers each word's setting and flips. The steps were writes, reads, peeks, flips, ticks, copies, counts and walks, and the statistics were compared after each. Memories had 0 to 139 words, sizes around 2,048 and 65,536, and a million, at 1 to 2^56 words a tick. Ranges often ended at a group's edge, and copies often overlapped. Nothing differed.
- Shorter runs agreed too: as a release, as a development build, with only AVX2, with no AVX, under valgrind, and as JavaScript and WebAssembly. An arm64 build compiles, but I couldn't run it.
- A lost word at the end of 300 million words is copied, counted and found correctly.
- Exposures with means from 0 to 800 have the right mean and variance, and the first strikes of 936,000 consecutive seeds fall evenly.
- A copy of 100 words takes 0.3 to 0.4 microseconds in a memory of a thousand words or ten million. 50 passes over a million words take 0.03 s, or 0.17 s with every word lost.

### For the owner to decide
These are known limits and not bugs, but each could hurt a user. The cases start from 16 words, with 20 in word 1 (live) and 1500 in word 9 (a bank).
1. **Copying a lost setting destroys a good one.** Flip bits 0 and 1 of word 1, and copy 0..4 to 8. It returns 3, and words 1 and 9 are both unrecoverable, so the bank's 1500 is gone just when it's needed. Loading does the same: flip those bits of word 9 instead, and copy 8..12 to 0, and the live 20 is gone. Asking `waiting_in(8, 12)` first doesn't help, since it says 0 until something reports the word. Only a peek or a read of each source word would warn. This is the open question in NOTES.md. Should such a copy go ahead?
2. **A copy spreads a misread setting.** Flip bits 0, 1 and 2 of word 1, and copy 0..4 to 8. It returns 4, and words 1 and 9 both read as clean 27, though word 9 was never hit. This happens even if a peek called word 1 unrecoverable after the second flip, since a peek reports nothing. Of the 59,640 ways to flip three bits, 39,524 read as a wrong, corrected setting. SPEC.md allows that for the word itself. Is it acceptable for its copies?
3. **The alarm in README.md's example misses a loss that a read or a copy finds first.** After the load in 1, two words are waiting, and both ticks of the next pass have `new` at 0, which is what the alarm tests. README.md's table says to watch `stats.losses`, but callers copy the example. Should it do so?
4. **An exposure with a huge mean in effect hangs,** as NOTES.md says. A mean of 1e8 finished, and I stopped 1e18 after 20 s. Should a mean that large be refused?
5. **`words_per_tick: Int.max_value()` panics** with "not a valid Size", though a caller might write it to mean the whole memory. Anything up to 2^56 works. The signature says so, but README.md's list of mistakes doesn't.
