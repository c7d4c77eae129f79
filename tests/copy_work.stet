// Copies the first words of a memory, some number of times. test/work.sh counts the instructions
// that it runs with and without the copies.
import magnets { Memory }
import ./helpers { lose }

fn main() {
  numbers = Env.args().map(arg => arg.to_int() else panic("an argument isn't a number"))
  [size, length, to, times] = numbers else panic("usage: copy_work SIZE LENGTH TO TIMES")

  // While a word is waiting, a copy has to check the record of reports too.
  var memory = Memory.new(size)
  lose(edit memory, size - 1)

  for _ in 0..times {
    if memory.copy_range(0, length, to) != length { panic("a copy missed a word") }
  }
}
