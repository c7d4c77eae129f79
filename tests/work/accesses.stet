// Makes rounds of a read, a write and a peek. They're shared between two loops, since the compiler
// would inline any function that had only one caller.
import magnets { Memory }
import ./arguments { four_numbers }

fn raise(edit memory: Memory, address: Size, rounds: Int) {
  for _ in 0..rounds {
    :clean(setting) = memory.read(address) else panic("a word was misread")
    memory.write(address, setting + 1)
    if memory.peek(address) != :clean(setting + 1) { panic("a write was lost") }
  }
}

fn lower(edit memory: Memory, address: Size, rounds: Int) {
  for _ in 0..rounds {
    :clean(setting) = memory.read(address) else panic("a word was misread")
    memory.write(address, setting - 1)
    if memory.peek(address) != :clean(setting - 1) { panic("a write was lost") }
  }
}

fn main() {
  (size, raised, lowered, rounds) = four_numbers("accesses SIZE RAISED LOWERED ROUNDS")

  var memory = Memory.new(size)
  memory.write(lowered, 1_000_000)
  raise(edit memory, raised, rounds / 2)
  lower(edit memory, lowered, rounds / 2)
}
