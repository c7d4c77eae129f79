// A caller whose claims use the definitions in former_names.stet. `stet prove` checks it.
import magnets { Memory, Scrub }

fn scrub(edit memory: Memory) -> Scrub {
  claim result.unrecoverable == (old memory).lost_in(result.start, result.end)
  claim result.new == (old memory).unreported_lost_in(result.start, result.end)

  memory.tick()
}

fn save(edit memory: Memory, start: Size, end: Size, to: Size) -> Size {
  require start <= end <= memory.size(), to + (end - start) <= memory.size()

  claim result == end - start - (old memory).lost_in(start, end)
  claim memory.stats.adds_part_of_copy(old memory, start, end, to, first: start, last: end)

  memory.copy_range(start, end, to)
}

fn main() {
  var memory = Memory.new(16)
  _ = scrub(edit memory)
  _ = save(edit memory, 0, 4, to: 8)
}
