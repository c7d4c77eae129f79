# magnets

This package keeps a simulated accelerator's magnet settings safe from radiation that flips their bits. It stores each 64-bit setting as a word with the 8 check bits of an extended Hamming code, so it corrects one flipped bit and detects two. On each tick of your control program, a scrubber repairs the next few words before a second flip can join the first.

## Using it
Add the package to your program with `stet add PATH/TO/THIS/FOLDER lab/magnets`. Then put this in src/main.stet, and run it with `stet run`. It scrubs a memory under radiation, and rewrites each setting that's lost.

```stet
import lab/magnets { Memory }
import lab/magnets/radiation { Radiation }

// Tells of each loss once, whether a read, a tick or a copy found it.
fn check_alarm(memory: Memory, edit losses_told: Int) {
  more = memory.stats.losses - losses_told
  if more > 0 { Console.print("alarm: {more} more lost, {memory.waiting()} waiting") }
  losses_told = memory.stats.losses
}

fn main() {
  var memory = Memory.new(1024, words_per_tick: 8), losses_told = 0
  memory.write(7, 1500)

  // Save the first sector's settings to a spare bank.
  if memory.copy_range(0, 128, to: 896) < 128 { Console.print("the bank lacks a lost setting") }

  var radiation = Radiation.new(42)
  for _ in 0..1000 {
    _ = radiation.expose(edit memory, 0.1)  // On average, one strike in ten ticks.
    _ = memory.tick()
    check_alarm(memory, edit losses_told)
    if memory.waiting_in(0, 128) > 0 { Console.print("hold the beam out of the first sector") }

    var start = 0
    while memory.lowest_waiting_in(start, memory.size()) is some(address) {
      memory.write(address, 1500)  // A real program would fetch this magnet's setting.
      start = address + 1
    }
  }

  match memory.read(7) {
    :clean(setting) | :corrected(setting) => Console.print("magnet 7 is set to {setting}")
    :unrecoverable => Console.print("magnet 7 needs a fresh setting")
  }

  check_alarm(memory, edit losses_told)  // That read may have found a loss too.
  Console.print("the scrubber repaired {memory.stats.scrub_repairs} flips")
  Console.print("{memory.stats.losses} settings were lost, and {memory.stats.restorations} restored")
}
```

It prints:

```text
alarm: 1 more lost, 1 waiting
magnet 7 is set to 1500
the scrubber repaired 113 flips
1 settings were lost, and 1 restored
```

A read, a tick or a copy that finds a word unrecoverable *reports* it, which counts as a *loss*. The word is then *waiting*: it stays unrecoverable until you write it, even if its bits flip back.

| Call | What it does |
|-|-|
| `Memory.new(size, words_per_tick)` | Makes `size` words that hold 0, at just over 9 bytes each. `words_per_tick` is 8 if it's left out. |
| `write(address, setting)` | Stores a u64, and ends any wait of that word. For an F64, store `x.bits()`. |
| `read(address)` | Returns `:clean(setting)`, `:corrected(setting)` or `:unrecoverable`, and repairs a word that it corrected. |
| `peek(address)` | Returns the same, but repairs, reports and counts nothing. |
| `tick()` | Scrubs the next `words_per_tick` words, or those that are left of this pass through the memory. Returns their range, how many were `repaired`, how many are `unrecoverable`, and how many of those are `new`, meaning that they weren't waiting before. |
| `copy_range(start, end, to)` | Copies a range's settings to the words from `to` on, as if it read them all and then wrote each, so the ranges may overlap. Returns how many it copied. |
| `waiting()`, `waiting_in(start, end)` | Count the waiting words in the memory, or in a range. |
| `lowest_waiting_in(start, end)` | Returns the lowest waiting address in a range, or none. Ask again from just past each answer to walk through them all. |
| `stats` | Counts corrected and unrecoverable reads, the scrubber's repairs, its visits to unrecoverable words and its passes. It also counts `losses`, and `restorations`, the writes that ended a wait. |
| `flip(address, bit)` | Flips one bit. Bits 0 to 63 are the setting's, and 64 to 71 are the check bits. |
| `Radiation.new(seed)` | Makes a repeatable source of flips. |
| `strike(edit memory)` | Flips one stored bit, each as likely as any other, and says which. |
| `expose(edit memory, mean_strikes)` | Makes a Poisson-distributed number of strikes, and says how many. |

A range includes `start` and leaves out `end`. It may be empty, even at the memory's end.

## Limits and warnings
- **Three or more flips in a word that hasn't been reported may be misread.** A read, a tick or a copy may then store a wrong setting that reads as clean, and a copy passes it on to its destination.
- **Misreading is common when the flips lie side by side,** as when one particle upsets several cells. Among a setting's 64 bits, all 62 runs of three give a wrong setting, as corrected. Of the 61 runs of four, 31 give a wrong setting, as clean, and 30 are unrecoverable. The statistics may show nothing: write 1500 and flip bits 0 to 3, and it reads as clean 1491, with every count at 0.
- **The package's radiation strikes one bit at a time,** so it doesn't model such a particle. It reaches only each word's 72 bits, and not the record of what was reported.
- **A damaged word isn't waiting until something reports it,** even if a peek calls it unrecoverable. So a range in which nothing waits may still hold a lost setting.
- **A tick's `new` leaves out a loss that a read or a copy found first.** To hear of every loss, watch `stats.losses`, as the example does.
- **Copying a lost setting loses the one at its destination too,** which would otherwise pass for the new one. The copy reports both words, so one lost setting can make two losses. The other words are still copied. If the result is less than the range's length, write the destination's waiting words, or write the source's and copy again if the ranges are apart.
- **An exposure's mean has no upper limit.** A strike takes about 20 ns, so a mean such as 1e18 in effect hangs.

### Mistakes that panic
The package checks for these at run time, and each has a test.
- An address is outside the memory, or a bit is outside 0 to 71.
- A range runs backwards or goes outside the memory, or a copy's destination goes outside it.
- A memory's size is negative or over 2^56.
- `words_per_tick` is less than 1 or over 2^56, as `Int.max_value()` is. To scrub the whole memory in each tick, pass its size, or any larger number up to 2^56, as an empty memory needs.
- Radiation is used on an empty memory, or its mean is negative or not finite.

### Slow builds
A function with 1,024 calls in a row builds in a few seconds, except in these two cases.
- **Ticks in a row are slow,** since each is inlined. 100 take 5 s, and 1,024 take about 85 s. Put them in a loop, as in `for _ in 0..1024 { _ = memory.tick() }`.
- **A thousand lines that each have an `if`, or pass the memory to a function of yours,** take 15 to 60 s. Loop over a list instead.

A function that reads, writes, peeks or ticks becomes vector code, where the compiler may unroll a loop of a fixed length whose counter is used in a shift. Two such loops over `0..64`, one inside the other, still build in seconds.

## Choosing a scrubbing rate
A pass takes `size / words_per_tick` ticks, rounded up. The shorter it is, the fewer settings are lost or go wrong. This demo compares several rates under the same radiation, and counts the wrong settings, which `stats` can't show:

    stet build demo/main.stet -o tmp/demo && tmp/demo

These are average times in a memory of a million words, from the best of seven runs on one x86-64 core with AVX-512. With only AVX2, expect up to twice as much. The programs in bench/ measure them, and are built as the demo is.

| Job | Time |
|-|-|
| Scrub 8 or more words a tick, with few flips | 0.5 ns a word |
| Scrub 1 word a tick | 4 ns |
| Scrub words that are all damaged | 7 ns a word |
| Read or write, in order | 1 to 1.5 ns |
| Copy | 2.3 ns a word, or up to 7 ns if all are damaged |
| Ask about the waiting words in a range | 110 ns, or 410 ns for the worst range from a cold cache |

- The scrubber checks eight words at once, so it's fastest when `words_per_tick` is a multiple of 8.
- While any word is waiting, reads and writes take up to 40% longer, and ticks up to 20%.
- A question about a range takes a step for each 65,536 words, so across 500 million it takes up to 8 microseconds.
- The compiler inlines about twenty reads, writes and peeks in a loop. Any more take two or three times as long.
- The system may not supply a new memory's pages until they're used. If the first ticks have to be as quick as later ones, write every word beforehand.

## What's proved
`stet prove` checks these. The proofs are about the source, and trust the compiler and Stet's `random`. None promises the right setting for a word with three or more unreported flips, or for its copies, until they're written afresh.

- **Reads.** Through any history of writes, reads, ticks, copies and flips, an unreported word with no flip reads as clean, and with one as corrected. Either way, you get the setting that was last written or copied to it. With two flips it reads as unrecoverable. Peeks say the same.
- **Lost words.** A reported word is unrecoverable to every read, peek and tick until a setting is written or copied to it. Reads and ticks never change an unrecoverable word's bits.
- **Waiting words.** The three questions answer for exactly the words that have been reported and not written since, and change nothing. A walk ends, and meets each of its range's waiting words once and no other, even if you write them as you go.
- **Other words.** A write, a read or a flip changes no other word or its report. Only a tick moves the scrubber.
- **A copy** leaves each destination word clean, with the setting that a read of its source would have given before the call, or waiting if that source was unrecoverable. Its result is exact. Outside its destination, it only repairs or reports source words, as reads would.
- **A tick** starts where the last one ended. In its range, it repairs each unreported word that has one flip and reports each that's unrecoverable. It changes no other word, and its counts are exact.
- **A pass's worth of ticks,** from any place, visits each word exactly once, whatever comes between them. An unreported word with one flip is clean again by then, unless it's written, copied to or flipped meanwhile.
- **Work is bounded,** in steps and not in time. A tick checks at most one more block of eight than it takes to cover `words_per_tick`, and decodes at most `words_per_tick` words one by one. A copy makes one read for each source word, and one write for each setting. Writes, reads, peeks, flips, ticks, copies, questions, strikes and exposures never allocate.
- **The statistics** start at 0 and are exact, and losses minus restorations is always the number waiting.
- **Radiation** flips just the bits that its strikes name, and changes nothing else in the memory. It uses no clock, and none of the system's random numbers.
- **No call panics,** except for the mistakes above, for want of memory, or if a count passes 2^63 - 1.
- **No call hangs,** among those that make a memory, write, read, peek, flip, tick, copy, ask about waiting words or strike. That an exposure ends isn't proved.

## What's only tested
`stet test --scripts` checks these.
- Three or more flips read as they do in a plain version of the memory, and give the figures above for neighboring flips.
- Radiation is repeatable whatever the memory holds, is even and Poisson-distributed, and makes the same strikes as a plain version.
- The example prints what's shown, and its alarm tells of every loss once, by the next tick.
- The machine code gives the right answers with AVX-512, with only AVX2, and with neither. That test needs objdump and x86-64 Linux, and is skipped on a machine that can't run all three. Nothing tests a build for arm64.
- Ticks, copies, questions, reads, writes and peeks stay within limits on their instructions. A tick's and a copy's limits are the same for a small memory and a large one. That test is skipped without valgrind and AVX2.
- A million words are scrubbed 50 times over in seconds, and the built program's answers are right at that size.
- Callers build quickly with 1,024 calls in a row, apart from ticks, and with calls in nested loops.

## Where things are
| Place | What it holds |
|-|-|
| magnets.stet, radiation.stet | The calls, and the claims about each. |
| steps.stet | The inner steps of the memory's calls. |
| definitions.stet, former_names.stet | The terms that the memory's claims use, and older ones that callers' claims may still name. |
| hamming.stet, words.stet, reports.stet, scan.stet | The check bits, the stored words, the record of reports and the scrubber's search. |
| proved.stet, proofs/ | The claims about several calls, and the lemmas. |
| *.tests | The tests of the module with the same name. |
| tests/ | More Stet tests, by subject, with the slow models and the programs that the scripts build. |
| test/ | The scripts, which check built programs and build times. They need Python. |
| demo/, bench/ | The demo and the benchmarks. |
