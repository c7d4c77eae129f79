// A caller whose own claims name the definitions in former_names.stet, and the two functions where
// a count may overflow. `stet prove` checks that such a caller needs no change.
import magnets { Memory, Scrub }
import ../radiation { Radiation }

fn scrub(edit memory: Memory) -> Scrub {
  claim result.unrecoverable == (old memory).lost_in(result.start, result.end)
  claim result.new == (old memory).unreported_lost_in(result.start, result.end)
  claim never panics except [magnets.add_to_count]

  memory.tick()
}

fn save(edit memory: Memory, start: Size, end: Size, to: Size) -> Size {
  require start <= end <= memory.size(), to + (end - start) <= memory.size()

  claim result == end - start - (old memory).lost_in(start, end)
  claim memory.stats.adds_part_of_copy(old memory, start, end, to, first: start, last: end)

  memory.copy_range(start, end, to)
}

fn irradiate(edit source: Radiation, edit memory: Memory) {
  require memory.size() > 0

  claim never panics except [radiation.one_more]

  _ = source.expose(edit memory, 1.0)
}

fn main() {
  var memory = Memory.new(16), source = Radiation.new(1)
  irradiate(edit source, edit memory)
  _ = scrub(edit memory)
  _ = save(edit memory, 0, 4, to: 8)
}
