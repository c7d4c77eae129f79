// Asks both questions about a range of a million words, some number of times. test/work.sh counts
// the instructions that it runs with and without the questions.
import magnets { Memory }
import ./helpers { lose }

fn main() {
  numbers = Env.args().map(arg => arg.to_int() else panic("an argument isn't a number"))
  [last_waiting, start, end, times] = numbers else {
    panic("usage: question_work LAST_WAITING START END TIMES")
  }

  var memory = Memory.new(1_000_000)
  for address in [0, last_waiting] { lose(edit memory, address) }

  // The ranges are in a list, so that the compiler can't ask just once.
  for (from, to) in List.filled(times, (start, end)) {
    is_found = memory.lowest_waiting_in(from, to) is not none
    if is_found != (memory.waiting_in(from, to) > 0) { panic("the answers disagree") }
  }
}
