# magnets

Self-correcting memory for a simulated accelerator's magnet settings. Each word is a 64-bit setting, stored with the 8 check bits of an extended Hamming (72, 64) code. One flipped bit is corrected and two are detected. On each tick, a scrubber repairs the next few words before a second flip can join the first.

A word is *reported* when a read returns `:unrecoverable` for it, a tick counts it as unrecoverable, or a copy finds it unrecoverable or has only a lost setting to put in it. It then stays unrecoverable until you write it, whatever flips follow, even ones that put its bits back. For that time it's *waiting*. There are four limits:
- **A damaged word that nothing has reported isn't waiting,** even if a peek calls it unrecoverable. So a range in which nothing waits may still hold a lost setting, until a read or the scrubber comes to it.
- **Three or more flips that gather in a word before it's reported may be misread,** and a read or the scrubber may then store a wrong setting that reads as clean. A copy may do the same, and pass that wrong setting on to its destination.
- **Such misreading is common when the flips lie side by side,** as when one particle upsets several cells. Among a setting's 64 bits, all 62 runs of three give a wrong setting, as corrected. Of the 61 runs of four, 31 give a wrong setting, as clean, and 30 are unrecoverable. The statistics may show nothing: write 1500 and flip bits 0 to 3, and it reads as clean 1491, with every count at 0. The package's own radiation strikes one bit at a time, so it doesn't model such a particle.
- **Radiation reaches only each word's 72 bits,** and not the record of what was reported.

## Using it
Add the package to your program with `stet add PATH/TO/THIS/FOLDER lab/magnets`.

```stet
import lab/magnets { Memory }
import lab/magnets/radiation { Radiation }

// Tells of each loss once, whether a read, a tick or a copy found it.
fn check_alarm(memory: Memory, edit losses_told: Int) {
  more = memory.stats.losses - losses_told
  if more > 0 { Console.print("alarm: {more} more lost, {memory.waiting()} waiting") }
  losses_told = memory.stats.losses
}

fn main() {
  var memory = Memory.new(1024, words_per_tick: 8), losses_told = 0
  memory.write(7, 1500)

  // Save the first sector's settings to a spare bank.
  if memory.copy_range(0, 128, to: 896) < 128 { Console.print("the bank lacks a lost setting") }

  var radiation = Radiation.new(42)
  for _ in 0..1000 {
    _ = radiation.expose(edit memory, 0.1)  // On average, one strike in ten ticks.
    _ = memory.tick()
    check_alarm(memory, edit losses_told)
    if memory.waiting_in(0, 128) > 0 { Console.print("hold the beam out of the first sector") }

    var start = 0
    while memory.lowest_waiting_in(start, memory.size()) is some(address) {
      memory.write(address, 1500)  // A real program would fetch this magnet's setting.
      start = address + 1
    }
  }

  match memory.read(7) {
    :clean(setting) | :corrected(setting) => Console.print("magnet 7 is set to {setting}")
    :unrecoverable => Console.print("magnet 7 needs a fresh setting")
  }

  check_alarm(memory, edit losses_told)  // That read may have found a loss too.
  Console.print("the scrubber repaired {memory.stats.scrub_repairs} flips")
  Console.print("{memory.stats.losses} settings were lost, and {memory.stats.restorations} restored")
}
```

| Call | What it does |
|-|-|
| `Memory.new(size, words_per_tick)` | Makes `size` words that hold 0, at 9 bytes and just over 1.5 bits each. `words_per_tick` is from 1 to 2^56, and 8 if it's left out. Pass `size` to scrub the whole memory in each tick. |
| `write(address, setting)` | Stores a u64, and ends that word's wait, if it has one. For an F64, store `x.bits()`. |
| `read(address)` | Returns `:clean(setting)`, `:corrected(setting)` or `:unrecoverable`, and repairs a word that it corrected. |
| `peek(address)` | Returns the same, but repairs, reports and counts nothing. |
| `tick()` | Scrubs the next words. Returns their range, how many were `repaired`, how many are `unrecoverable`, and how many of those are `new`, meaning that they weren't waiting before. One that a read or a copy reported first isn't new, so watch `stats.losses` to hear of every loss, as the example does. |
| `copy_range(start, end, to)` | Copies the settings from `start` up to but not including `end`, in order, to the words from `to` on. Returns how many it copied, which leaves out any that were lost. See below. |
| `waiting()` | Returns how many words are waiting in the whole memory. |
| `waiting_in(start, end)` | Returns how many are waiting in a range, which includes `start`, leaves out `end`, and may be empty. |
| `lowest_waiting_in(start, end)` | Returns the lowest waiting address in such a range, or none. Asking again from just past each answer walks through them all in rising order, even if you write each as you go. |
| `stats` | Counts corrected and unrecoverable reads, the scrubber's repairs, its visits to unrecoverable words, and its passes. It also counts `losses`, the times that a word began to wait, and `restorations`, the writes that ended a wait. |
| `flip(address, bit)` | Flips one bit. 0 to 63 are the setting's, and 64 to 71 are the check bits. Three or more side by side are often misread, as above. |
| `Radiation.new(seed)` | Makes a repeatable source of flips. |
| `strike(edit memory)` | Flips one stored bit, each as likely as any other, and says which. |
| `expose(edit memory, mean_strikes)` | Makes a Poisson-distributed number of strikes, and says how many. |

demo/main.stet is a control program that rewrites lost settings, and compares scrubbers of several speeds under the same radiation. Its last column counts the magnets that end with a wrong setting, which the memory's own statistics can't show. To run it:

    stet build demo/main.stet -o tmp/demo && tmp/demo

## Copying a bank
`copy_range` acts as if it read each source word once, and then wrote each setting to its destination. So it repairs single flips in the source, leaves clean words in the destination, ends their waits, and counts all of that in `stats` as reads and writes do. The ranges may overlap or be the same, and the destination gets what the source held before the call. An empty range is fine, even at the memory's end.

**An unrecoverable source word has no setting to copy.** It's reported, as by any read, and so is its destination, whose old setting would otherwise pass for the new one. The other words are still copied. So if the result is less than the range's length, the words that are waiting in the destination are just those that got no setting. Write them, or write the source's lost settings and copy again if the ranges are apart. Each word that begins to wait counts as a loss, so one lost setting can make two.

## Speed
The benchmarks are built in the same way. These times are for one x86-64 core with AVX-512, on a shared machine whose speed drifts. Each is the best of seven runs.

bench/control.stet is a control program that scrubs a million words 300 times over under radiation, with three reads and a write at scattered addresses before each tick. It takes 0.9 s at 8 words a tick and 0.3 s at 64, mostly waiting for memory. It uses 9 MB, nearly all of which is the words themselves.

bench/main.stet makes 50 passes over a million words:

| Job | A word | 50 passes |
|-|-|-|
| Read, in order | 1.4 ns | 0.07 s |
| Write, in order | 1.1 ns | 0.05 s |
| Scrub 8 or more words a tick, with 1 in 1,000 flipped | 0.5 ns | 0.03 s |
| Scrub 1 word a tick | 4 ns | 0.2 s |
| Scrub with a flip in every word | 7 ns | 0.3 s |

The read loop takes from 1.1 to 1.4 ns, depending on where its instructions fall in the program.

While any word is waiting, reads, writes and ticks also have to check the record of reports. Reads and writes then take up to about 40% longer, and ticks up to about 20%. A tick takes about 6 ns for each word that begins to wait, and a write that ends a wait takes about 4 ns, in order.

With only AVX2, expect up to about twice those times. The scrubber checks eight words at once, so it's fastest when `words_per_tick` is a multiple of 8.

bench/copy.stet copies up to a million words at once. A copy takes about 2.3 ns a word, whichever way the ranges overlap, 5 ns if every source word has a flip, and 7 ns if every one is lost.

bench/waiting.stet asks about ranges of a million words. `waiting()` only returns a stored number, so it takes the same time at any size.

| Case | `waiting_in` | `lowest_waiting_in` |
|-|-|-|
| Random ranges, none waiting | 2 ns | 2 ns |
| Random ranges, 10 or 250 waiting | 110 ns | 80 ns |
| Random ranges, 20,000 waiting | 110 ns | 40 ns |
| Random ranges, all waiting | 110 ns | 3 ns |
| The range that takes the most steps, asked over and over | 30 ns | 230 ns |
| **The worst case:** that range, after 32 MB of other work has gone through the caches | 330 ns | 410 ns |

These are averages over many calls. In the slowest of the seven runs, the worst cases took 460 ns and 650 ns. A repeated count is quicker than a random one because the processor learns its branches. Both questions take a step for each 65,536 words that they cross, so across 500 million words they took 4 and 8 microseconds.

The system may not supply a new memory's pages until they're first used. If the first ticks and writes have to be as quick as later ones, write every word beforehand.

These times rely on the compiler inlining reads, writes and peeks, as it does in a loop with up to about twenty of them. Any that it doesn't inline take two or three times as long.

## Build times
A function with 1,024 writes, reads or peeks in a row checks and builds in 1 to 2 s, and again after an edit. The other calls are about as quick, apart from ticks. These take longer:
- **Ticks in a row.** Each is always inlined, for its speed, so 100 take 5 s and 1,024 take about 85 s. Put them in a loop, as in `for _ in 0..1024 { _ = memory.tick() }`.
- **A thousand lines that each have an `if`, or pass the memory to a function of yours,** take 15 to 60 s, even if their only other calls are flips. Loop over a list instead.

Reads, writes, peeks and ticks make the function that calls them vector code, where the compiler may unroll a loop of a fixed length whose counter is used in a shift. Two nested loops over `0..64` that write `(1 << a) | (1 << b)` still build in 1 to 2 s.

## What's proved
A word with three or more flips before it's reported can pass for one with a single flip, or none. Reads, ticks and copies then treat it as that, so they may "repair" it to a wrong setting, count the repair, and copy the wrong setting to a word that was never hit. Nothing below promises the right setting for such a word, or for its copies, until they're written afresh.

- **Reads.** A word that hasn't been reported reads as clean if it has no flip, and as corrected if it has one. Either way, you get the setting that was last written or copied to it. With two flips it reads as unrecoverable. Peeks say the same. This holds through any history of writes, reads, ticks, copies and flips.
- **Reports.** Through any such history, a reported word reads and peeks as unrecoverable until a setting is written or copied to it. Every tick that visits it counts it as unrecoverable, and never as repaired.
- **Waiting words.** `waiting` and `waiting_in` count exactly the words that have been reported and not written since. `lowest_waiting_in` gives the lowest of them, and none only if there are none. A walk through a range ends, and meets each of its waiting words once and no other word, even if you write some as you find them. Asking changes nothing.
- **Lost words.** Reads and ticks leave every bit of an unrecoverable word as it is, whether it has two flips or was reported earlier.
- **Other words.** A write, a read or a flip changes no other word or its report, and doesn't move the scrubber.
- **A copy** gives each destination word the setting that a read of its source would have given before the call, however the ranges overlap. That word is then clean, or waiting if its source was unrecoverable. The copy returns exactly how many words got a setting. Outside its destination, it only repairs or reports source words, as reads would. It doesn't move the scrubber.
- **A tick** starts where the last one ended, and covers `words_per_tick` words or what's left of the pass. Among those, it repairs each unreported word that has one flip, and reports each that's unrecoverable. No other word in the memory changes. Its counts of repaired, unrecoverable and new words are exact.
- **A pass.** From any place, `size / words_per_tick` ticks, rounded up, visit each word exactly once, whatever writes, reads, copies and flips come between them. An unreported word with one flip is clean again by then, with its setting, unless it's written, copied to or flipped again meanwhile.
- **Bounded work.** These limits count steps, and not instructions or time.
  - A tick checks words in blocks of eight. However many are lost, it checks at most one more block than it takes to cover `words_per_tick`, and looks at most seven words past that many.
  - It decodes at most `words_per_tick` words one by one, and no more than it repairs or finds unrecoverable, apart from the memory's last seven.
  - A copy makes one read for each source word, and one write for each setting.
- **The counts** in `stats` start at 0, and are exact. Losses minus restorations is always the number waiting.
  - A read counts what it returned, and a tick counts what it found and any pass that it finished. Each also counts a loss for every word that it leaves newly waiting.
  - A write counts a restoration if it ends a wait.
  - A copy counts as its reads and then its writes would, and adds a loss for each destination that begins to wait for a lost source.
  - Flips and radiation count nothing.
- **Radiation.** A strike flips just the bit that it names. An exposure flips just the bits that its strikes name, and returns how many strikes it made. Neither makes or ends a report, moves the scrubber, or uses a clock or the system's random numbers. How many strikes come, and where they fall, is only tested.
- **No allocation.** Writes, reads, peeks, flips, ticks, copies, strikes, exposures and the three questions about waiting words never allocate.
- **No refusals.** No call panics, except for the mistakes under "What's checked at run time", for want of memory, or if a count passes 2^63 - 1.
- **No hangs.** Making a memory ends, and so does every write, read, peek, flip, tick, copy, question and strike.

The claims about single calls are in magnets.stet and radiation.stet, and those about several are in proved.stet. The proofs are about the source, and trust the compiler and Stet's `random`. That an exposure ends isn't proved. Its mean has no upper limit, and a strike takes about 20 ns, so a mean such as 1e18 in effect hangs.

## What's only tested
- What three or more flips in an unreported word read as, against a plain memory (tests/plain_memory.tests), and the figures for neighboring flips (tests/misreading.tests).
- That the example's alarm tells of every loss once, by the next tick. test/example.py runs it with words lost at random points.
- That radiation is repeatable whatever the memory holds, is even and Poisson-distributed, and makes the same strikes as a plain version.
- That the machine code gives the right answers with AVX-512, with only AVX2, and with neither. test/processors.py runs each version on every single and double flip, on reported words whose bits flip back, and on the control benchmark. It needs Python, objdump and x86-64 Linux, and is reported as skipped on a machine that can't run all three. Nothing tests a build for arm64.
- That a tick does no other work to speak of. test/work.sh limits the instructions in a tick of the AVX2 version, equally for 6,400 words and 256,000. It's skipped without valgrind.
- That a copy's time goes by its length, and not the memory's size. test/work.sh limits its instructions, equally for 6,400 words and a million.
- That reads, writes and peeks are inlined in a caller's loops. test/work.sh limits their instructions too.
- That the questions are quick. test/work.sh also limits their instructions on the longest ranges of a million words.
- That a million words are scrubbed 50 times over in seconds, and that no reported word comes back in 300 passes of the built program. test/full_size.sh also checks the built questions' answers, with up to a million words waiting, and copies of up to 999,999 words.
- That passing loop counters to a call doesn't make the compiler copy out the caller's loops (test/build_nested_loops.py).
- That 1,024 calls in a row check and build in seconds, for every call but a tick, and that a loop of ticks does (test/build_calls_in_a_row.py).

## What's checked at run time
These are the caller's mistakes, and panic. Each has a test.
- An address outside the memory, or a bit outside 0 to 71.
- A range that runs backwards or goes outside the memory, or a copy's destination that goes outside it.
- A memory's size that's negative or over 2^56.
- Fewer than 1 word a tick, or more than 2^56, such as `Int.max_value()`. To scrub the whole memory in each tick, pass its size, as in `Memory.new(1024, words_per_tick: 1024)`. Any larger number up to 2^56 does the same, and suits an empty memory too.
- Radiation on an empty memory, or a mean that's negative or not finite.
