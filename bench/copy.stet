// Times copies in a memory of a million words, and checks their answers at that size.
import magnets { Memory, Reading }

const size = 1_000_000
const rounds = 20

fn setting_for(address: Size) -> u64 { u64(address) *% 0x9e37_79b9_7f4a_7c15 }

// Before each copy, every source word gets this many flips. Only the copies are timed.
fn time_copies(job: Str, start: Size, end: Size, to: Size, flips: Size = 0) {
  var memory = Memory.new(size), took = 0s
  length = end - start
  for _ in 0..rounds {
    for address in 0..size { memory.write(address, setting_for(address)) }
    for address in start..end {
      for flip in 0..flips { memory.flip(address, (address + flip) % 72) }
    }

    began = Clock.monotonic()
    copied = memory.copy_range(start, end, to)
    took += Clock.monotonic() - began

    if copied != (if flips < 2 { length } else { 0 }) { panic("a copy miscounted") }
    for offset in 0..length {
      expected: Reading = if flips < 2 {
        :clean(setting_for(start + offset))
      } else {
        :unrecoverable
      }

      if memory.peek(to + offset) != expected { panic("a word was miscopied") }
    }
  }

  nanoseconds = took.float_seconds() * 1e9 / F64(rounds * length)
  Console.print("{job.pad_end(48)}{nanoseconds.to_fixed(2)} ns a word")
}

fn main() {
  time_copies("a thousand words", 0, 1000, to: size / 2)
  time_copies("one half to the other", 0, size / 2, to: size / 2)
  time_copies("every word up by one", 0, size - 1, to: 1)
  time_copies("every word down by one", 1, size, to: 0)
  time_copies("one half to the other, with a flip in each", 0, size / 2, to: size / 2, flips: 1)
  time_copies("one half to the other, with each lost", 0, size / 2, to: size / 2, flips: 2)
}
