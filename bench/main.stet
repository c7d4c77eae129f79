// Times a memory of a million words, and checks its answers at that size.
import magnets { Memory }

const size = 1_000_000
const passes = 50

fn setting_for(address: Size) -> u64 { u64(address) *% 0x9e37_79b9_7f4a_7c15 }

fn fill(edit memory: Memory) {
  for address in 0..size { memory.write(address, setting_for(address)) }
}

fn print_time(job: Str, words: Int, took: Duration) {
  nanoseconds = took.float_seconds() * 1e9 / F64(words)
  Console.print(
    "{job.pad_end(56)}{"{took.ms()}".pad_start(5)} ms  {nanoseconds.to_fixed(2)} ns a word"
  )
}

fn time_writes_and_reads() {
  var memory = Memory.new(size), start = Clock.monotonic()
  for _ in 0..passes { fill(edit memory) }
  print_time("write", size * passes, Clock.monotonic() - start)

  start = Clock.monotonic()
  for _ in 0..passes {
    for address in 0..size {
      if memory.read(address) != :clean(setting_for(address)) { panic("a word was misread") }
    }
  }

  print_time("read", size * passes, Clock.monotonic() - start)
}

// Before each pass, one bit flips in every `spacing` words. Only the ticks are timed.
fn time_scrubbing(words_per_tick: Size, spacing: Size) {
  var memory = Memory.new(size, words_per_tick), took = 0s
  fill(edit memory)
  for pass in 0..passes {
    for address in 0..size by spacing { memory.flip(address, (address + pass) % 72) }
    start = Clock.monotonic()
    while memory.stats.passes == pass { _ = memory.tick() }
    took += Clock.monotonic() - start
  }

  if memory.stats.scrub_repairs != passes * size.ceil_div(spacing) { panic("a flip was missed") }
  for address in 0..size {
    if memory.peek(address) != :clean(setting_for(address)) { panic("a setting was changed") }
  }

  print_time("scrub {words_per_tick} a tick, with 1 in {spacing} flipped", size * passes, took)
}

fn main() {
  Console.print("{passes} passes over {size.with_commas()} words")
  time_writes_and_reads()
  for words_per_tick in [1, 3, 8, 64, 4096] { time_scrubbing(words_per_tick, 1000) }
  time_scrubbing(8, 1)
}
