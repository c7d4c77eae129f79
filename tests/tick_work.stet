// Fills a memory, flips some bits in every word, and then makes some ticks. test/work.sh counts the
// instructions that it runs with and without the ticks.
import magnets { Memory }

fn main() {
  numbers = Env.args().map(arg => arg.to_int() else panic("an argument isn't a number"))
  [size, words_per_tick, flips, ticks] = numbers else {
    panic("usage: tick_work SIZE WORDS_PER_TICK FLIPS TICKS")
  }

  var memory = Memory.new(size, words_per_tick)
  for address in 0..size {
    memory.write(address, u64(address) *% 0x9e37_79b9_7f4a_7c15)
    for flip in 0..flips { memory.flip(address, (address + flip) % 72) }
  }

  for _ in 0..ticks { _ = memory.tick() }

  // This uses the ticks' results, so that the compiler can't leave them out.
  found = memory.stats.scrub_repairs + memory.stats.unrecoverable_visits
  if found != min(flips, 1) * ticks * words_per_tick { panic("the ticks missed some damage") }
}
