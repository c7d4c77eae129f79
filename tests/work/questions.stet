// Asks both questions about a range of a million words, some number of times.
import magnets { Memory }
import ../helpers { lose }
import ./arguments { four_numbers }

fn main() {
  (last_waiting, start, end, times) = four_numbers("questions LAST_WAITING START END TIMES")

  var memory = Memory.new(1_000_000)
  for address in [0, last_waiting] { lose(edit memory, address) }

  // The ranges are in a list, so that the compiler can't ask just once.
  for (from, to) in List.filled(times, (start, end)) {
    is_found = memory.lowest_waiting_in(from, to) is not none
    if is_found != (memory.waiting_in(from, to) > 0) { panic("the answers disagree") }
  }
}
