// Keeps a million settings under radiation for 300 passes, and rewrites none that's lost. Each tick
// has to count every word that was ever reported, and none of those may have a setting again.
import magnets { Memory }
import ../radiation { Radiation }

const size = 1_000_000

fn check_walk(memory: Memory, is_reported: [Bool]) {
  var is_found = List.filled(size, false), start = 0
  while memory.lowest_waiting_in(start, size) is some(address) {
    is_found[address] = true
    start = address + 1
  }

  if is_found != is_reported { panic("a walk didn't give just the reported words") }
}

fn main() {
  var memory = Memory.new(size, words_per_tick: 8), radiation = Radiation.new(2027)
  for address in 0..size { memory.write(address, 1500) }

  var is_reported = List.filled(size, false)
  while memory.stats.passes < 300 {
    _ = radiation.expose(edit memory, 0.1)
    scrub = memory.tick()
    var lost = 0, new = 0
    for address in scrub.start..scrub.end {
      if memory.peek(address) is :unrecoverable {
        new += Int(not is_reported[address])
        is_reported[address] = true
        lost += 1
      } else if is_reported[address] {
        panic("word {address} was reported, and has a setting again")
      }
    }

    if scrub.unrecoverable != lost { panic("a tick gave {scrub} for {lost} lost words") }
    if scrub.new != new { panic("a tick gave {scrub} for {new} new losses") }
  }

  // These are the words in which three flips gathered between two visits.
  var wrong = 0
  for address in 0..size {
    match memory.peek(address) {
      :clean(setting) | :corrected(setting) => wrong += Int(setting != 1500)
      :unrecoverable => {}
    }
  }

  reported = is_reported.count(was_reported => was_reported)
  if reported == 0 { panic("no word was lost, so nothing was tested") }
  if memory.waiting() != reported or memory.stats.losses != reported {
    panic("{memory.waiting()} of {reported} are waiting, with {memory.stats}")
  }

  check_walk(memory, is_reported)
  Console.print("{reported} reported, {wrong} wrong")
}
