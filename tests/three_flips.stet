// Tries every three flips of one word, as a user who wanted to know the risk would.
import magnets { Memory }

fn main() {
  var memory = Memory.new(1), unrecoverable = 0, misread = 0
  for first in 0..72 {
    for second in 0..first {
      for third in 0..second {
        memory.write(0, 1500)
        memory.flip(0, first)
        memory.flip(0, second)
        memory.flip(0, third)
        if memory.peek(0) is :unrecoverable { unrecoverable += 1 } else { misread += 1 }
      }
    }
  }

  Console.print("{unrecoverable} unrecoverable, {misread} misread")
}
