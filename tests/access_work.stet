// Reads, peeks and writes in two loops, since the compiler would inline any function that had only
// one caller. test/work.sh counts the instructions that it runs with and without the rounds.
import magnets { Memory }

fn raise(edit memory: Memory, address: Size, rounds: Int) {
  for _ in 0..rounds {
    :clean(setting) = memory.read(address) else panic("a word was misread")
    memory.write(address, setting + 1)
    if memory.peek(address) != :clean(setting + 1) { panic("a write was lost") }
  }
}

fn lower(edit memory: Memory, address: Size, rounds: Int) {
  for _ in 0..rounds {
    :clean(setting) = memory.read(address) else panic("a word was misread")
    memory.write(address, setting - 1)
    if memory.peek(address) != :clean(setting - 1) { panic("a write was lost") }
  }
}

fn main() {
  numbers = Env.args().map(arg => arg.to_int() else panic("an argument isn't a number"))
  [size, raised, lowered, rounds] = numbers else {
    panic("usage: access_work SIZE RAISED LOWERED ROUNDS")
  }

  var memory = Memory.new(size)
  memory.write(lowered, 1_000_000)
  raise(edit memory, raised, rounds)
  lower(edit memory, lowered, rounds)
}
