// A word is waiting from when a read or a tick reports it until it's next written.
import magnets { Memory, Scrub, Stats }

fn spoil(edit memory: Memory, address: Size) {
  for bit in [0, 1] { memory.flip(address, bit) }
}

// Nothing has seen the damage yet.
fn memory_with_three_spoiled() -> Memory {
  var memory = Memory.new(16, words_per_tick: 8)
  for address in [3, 5, 12] { spoil(edit memory, address) }
  memory
}

fn memory_with_three_waiting() -> Memory {
  var memory = memory_with_three_spoiled()
  _ = memory.read(12)
  for _ in 0..2 { _ = memory.tick() }
  memory
}

test "a read or a tick starts a wait, and a peek doesn't" {
  var memory = memory_with_three_spoiled()
  expect memory.peek(3) == :unrecoverable and memory.waiting() == 0
  expect memory.read(12) == :unrecoverable and memory.waiting() == 1
  expect memory.tick() == Scrub { start: 0, end: 8, repaired: 0, unrecoverable: 2, new: 2 }
  expect memory.tick() == Scrub { start: 8, end: 16, repaired: 0, unrecoverable: 1, new: 0 }
  expect memory.waiting() == 3
}

test "a loss is counted once, however often it's seen" {
  var memory = memory_with_three_waiting()
  expect memory.tick() == Scrub { start: 0, end: 8, repaired: 0, unrecoverable: 2, new: 0 }
  expect memory.tick() == Scrub { start: 8, end: 16, repaired: 0, unrecoverable: 1, new: 0 }
  expect memory.read(3) == :unrecoverable
  expect memory.stats
    == Stats { losses: 3, unrecoverable_reads: 2, unrecoverable_visits: 6, passes: 2 }
}

test "only a write ends a wait, and a word that's lost again counts again" {
  var memory = memory_with_three_waiting()
  for bit in [0, 1] { memory.flip(3, bit) }
  expect memory.waiting() == 3

  for address in [5, 5, 4] { memory.write(address, 7) }
  expect memory.stats.losses == 3 and memory.stats.restorations == 1

  spoil(edit memory, 5)
  expect memory.tick() == Scrub { start: 0, end: 8, repaired: 0, unrecoverable: 2, new: 1 }
  expect memory.waiting() == 3 and memory.stats.losses == 4 and memory.stats.restorations == 1
}

test "damage that's overwritten or repaired before it's reported is no loss" {
  var memory = memory_with_three_spoiled()
  memory.write(3, 7)
  memory.flip(4, 70)
  expect memory.tick() == Scrub { start: 0, end: 8, repaired: 1, unrecoverable: 1, new: 1 }
  expect memory.stats.losses == 1 and memory.stats.restorations == 0
}

test "nothing waits in a memory of no words" {
  var memory = Memory.new(0)
  expect memory.waiting() == 0
  expect memory.tick().new == 0
}
