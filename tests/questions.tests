// The questions about waiting words: how many there are in a range, and which is the lowest.
import magnets { Memory }
import random
import sim
import tasks
import ./helpers { lose, spoil, walk }
import ./lost_words { memory_with_three_waiting }

test "nothing waits in a memory of no words" {
  var memory = Memory.new(0)
  expect memory.waiting() == 0 and memory.waiting_in(0, 0) == 0
  expect memory.lowest_waiting_in(0, 0) is none
  expect memory.tick().new == 0
}

test "a range has its start and not its end, and may be empty" {
  memory = memory_with_three_waiting()
  expect memory.waiting_in(3, 12) == 2 and memory.lowest_waiting_in(3, 12) == 3
  expect memory.waiting_in(4, 13) == 2 and memory.lowest_waiting_in(4, 13) == 5
  for (start, end) in [(6, 12), (5, 5), (16, 16)] {
    expect memory.waiting_in(start, end) == 0 and memory.lowest_waiting_in(start, end) is none
  }
}

test "a range that runs backwards or goes outside the memory is refused" {
  sim.allow_panics(1)
  asks_for_count = each(false, true)
  is_any_waiting = each(false, true)
  (start, end) = each((6, 5), (0, 17), (17, 17), (-1, 4))
  expect tasks.isolated(() => {
    memory = if is_any_waiting { memory_with_three_waiting() } else { Memory.new(16) }
    if asks_for_count {
      _ = memory.waiting_in(start, end)
    } else {
      _ = memory.lowest_waiting_in(start, end)
    }
  }) fails tasks.StopReport { .. }
}

// Picks an address from 0 to `last`, often at or beside a multiple of a large power of two, where
// the package's groups of words meet.
fn near_an_edge(edit rng: random.Rng, last: Size) -> Size {
  step = 1 << rng.below(18)
  (rng.below(last + step) / step * step + rng.below(3) - 1).clamp(0, last)
}

test "ranges of a large memory agree with a plain set, as words are lost and written" {
  size = each(63, 64, 65, 2047, 2048, 2049, 65_535, 65_536, 65_537, 270_001)
  var memory = Memory.new(size), waiting = Set<Int>(), rng = random.new(u64(size))
  for _ in 0..200 {
    address = near_an_edge(edit rng, size - 1)
    lose(edit memory, address)
    waiting.add(address)
    if rng.below(3) == 0 and rng.choice(waiting.keys()) is some(written) {
      memory.write(written, 7)
      _ = waiting.swap_remove(written)
    }

    expect memory.waiting() == waiting.size
    for _ in 0..10 {
      (a, b) = (near_an_edge(edit rng, size), near_an_edge(edit rng, size))
      (start, end) = (min(a, b), max(a, b))
      inside = waiting.keys().filter(at => start <= at < end)
      expect memory.waiting_in(start, end) == inside.size
      expect memory.lowest_waiting_in(start, end) == inside.min()
    }
  }
}

test "a walk that writes each word as it's found meets them all, in rising order" {
  var memory = Memory.new(1_000_003)
  for address in [1_000_002, 262_144, 4096, 4095, 0] { lose(edit memory, address) }
  expect memory.waiting_in(1, 1_000_002) == 3

  var found = List<Int>(), start = 0
  while memory.lowest_waiting_in(start, memory.size()) is some(address) {
    found.push(address)
    memory.write(address, 7)
    start = address + 1
  }

  expect found == [0, 4095, 4096, 262_144, 1_000_002]
  expect memory.waiting() == 0 and memory.stats.losses == 5 and memory.stats.restorations == 5
}

test "every word of a large memory can wait at once" {
  var memory = Memory.new(70_000, words_per_tick: 70_000)
  for address in 0..70_000 { spoil(edit memory, address) }
  scrub = memory.tick()
  expect scrub.unrecoverable == 70_000 and scrub.new == 70_000
  expect memory.waiting_in(1, 69_999) == 69_998

  for address in 0..70_000 {
    if address != 65_536 { memory.write(address, 7) }
  }

  expect memory.waiting() == 1 and walk(memory) == [65_536]
}
