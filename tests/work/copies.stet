// Copies the first words of a memory, some number of times.
import magnets { Memory }
import ../helpers { lose }
import ./arguments { four_numbers }

fn main() {
  (size, length, to, times) = four_numbers("copies SIZE LENGTH TO TIMES")

  // While a word is waiting, a copy has to check the record of reports too.
  var memory = Memory.new(size)
  lose(edit memory, size - 1)

  for _ in 0..times {
    if memory.copy_range(0, length, to) != length { panic("a copy missed a word") }
  }
}
