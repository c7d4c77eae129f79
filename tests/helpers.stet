// What the tests, the scripts' programs and the benchmarks share.
import magnets { Memory }

// Flips two bits of a word, which makes a clean one unrecoverable but doesn't report it.
pub fn spoil(edit memory: Memory, address: Size) {
  for bit in [0, 1] { memory.flip(address, bit) }
}

// Spoils a clean word and reads it, so that it's waiting.
pub fn lose(edit memory: Memory, address: Size) {
  spoil(edit memory, address)
  if memory.read(address) != :unrecoverable { panic("a spoiled word still had a setting") }
}

// The waiting addresses, in the order that `lowest_waiting_in` gives them.
pub fn walk(memory: Memory) -> List<Int> {
  var found = List<Int>(), start = 0
  while memory.lowest_waiting_in(start, memory.size()) is some(address) {
    found.push(address)
    start = address + 1
  }

  found
}
