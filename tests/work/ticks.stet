// Fills a memory, flips some bits in every word, and then makes some ticks.
import magnets { Memory }
import ./arguments { four_numbers }

fn main() {
  (size, words_per_tick, flips, ticks) = four_numbers("ticks SIZE WORDS_PER_TICK FLIPS TICKS")

  var memory = Memory.new(size, words_per_tick)
  for address in 0..size {
    memory.write(address, u64(address) *% 0x9e37_79b9_7f4a_7c15)
    for flip in 0..flips { memory.flip(address, (address + flip) % 72) }
  }

  for _ in 0..ticks { _ = memory.tick() }

  // This uses the ticks' results, so that the compiler can't leave them out.
  found = memory.stats.scrub_repairs + memory.stats.unrecoverable_visits
  if found != min(flips, 1) * ticks * words_per_tick { panic("the ticks missed some damage") }
}
