// A word with two flips is unrecoverable. Once a read, a tick or a copy has reported it, it waits
// until it's written, and counts as one loss. What a copy reports is tested in copy.tests.
import magnets { Bit, Memory, Scrub, Stats, stored_bits }
import ../radiation { Radiation }
import ./helpers { spoil, walk }

test "a word with two flips is unrecoverable until it's written" {
  var memory = Memory.new(1)
  memory.write(0, 1500)
  memory.flip(0, 3)
  memory.flip(0, each(4, 63, 64, 71))
  damaged = stored_bits(memory, 0)
  expect memory.read(0) == :unrecoverable and memory.read(0) == :unrecoverable
  expect stored_bits(memory, 0) == damaged
  expect memory.stats == Stats { unrecoverable_reads: 2, losses: 1 }

  memory.write(0, 1600)
  expect memory.read(0) == :clean(1600)
}

test "the scrubber reports a word with two flips on each pass, and leaves it untouched" {
  var memory = Memory.new(3)
  memory.write(1, 1500)
  memory.flip(1, 0)
  memory.flip(1, each(1, 63, 64, 71))
  damaged = stored_bits(memory, 1)
  for new in [1, 0, 0] {
    expect memory.tick() == Scrub { start: 0, end: 3, repaired: 0, unrecoverable: 1, new }
    expect stored_bits(memory, 1) == damaged
  }

  memory.write(1, 1600)
  expect memory.tick().unrecoverable == 0
  expect memory.stats == Stats { unrecoverable_visits: 3, passes: 4, losses: 1, restorations: 1 }
}

// Word 3 has two flips, which nothing has seen yet.
fn memory_with_one_spoiled() -> Memory {
  var memory = Memory.new(16, words_per_tick: 8)
  memory.write(3, 1500)
  spoil(edit memory, 3)
  memory
}

test "a word that a read reported stays unrecoverable after a third flip, until it's written" {
  var memory = memory_with_one_spoiled()
  expect memory.read(3) == :unrecoverable
  memory.flip(3, 2)
  expect memory.tick() == Scrub { start: 0, end: 8, repaired: 0, unrecoverable: 1 }
  expect memory.read(3) == :unrecoverable
  expect memory.stats == Stats { unrecoverable_reads: 2, unrecoverable_visits: 1, losses: 1 }

  memory.write(3, 1500)
  expect memory.read(3) == :clean(1500)
  memory.flip(3, 70)
  expect memory.read(3) == :corrected(1500)
}

test "a word that a tick reported stays unrecoverable when four flips make it look clean" {
  var memory = memory_with_one_spoiled()
  expect memory.tick() == Scrub { start: 0, end: 8, repaired: 0, unrecoverable: 1, new: 1 }
  for bit in [2, 3] { memory.flip(3, bit) }
  expect memory.peek(3) == :unrecoverable
  expect memory.tick() == Scrub { start: 8, end: 16, repaired: 0, unrecoverable: 0 }
  expect memory.tick() == Scrub { start: 0, end: 8, repaired: 0, unrecoverable: 1 }
  expect memory.read(3) == :unrecoverable
}

test "a reported word stays unrecoverable when its bits flip back" {
  var memory = memory_with_one_spoiled()
  expect memory.read(3) == :unrecoverable
  for bit in [1, 0] {
    memory.flip(3, bit)
    expect memory.read(3) == :unrecoverable
  }

  expect memory.tick() == Scrub { start: 0, end: 8, repaired: 0, unrecoverable: 1 }
}

test "a reported word stays unrecoverable through a hundred strikes, until it's written" {
  var memory = Memory.new(1), radiation = Radiation.new(7)
  memory.write(0, 1500)
  spoil(edit memory, 0)
  expect memory.read(0) == :unrecoverable
  expect radiation.expose(edit memory, 100.0) == 102
  expect memory.peek(0) == :unrecoverable and memory.waiting() == 1
  expect memory.stats == Stats { unrecoverable_reads: 1, losses: 1 }

  memory.write(0, 1500)
  expect memory.read(0) == :clean(1500)
  expect memory.stats == Stats { unrecoverable_reads: 1, losses: 1, restorations: 1 }
}

test "a peek reports nothing" {
  var memory = memory_with_one_spoiled()
  expect memory.peek(3) == :unrecoverable
  memory.flip(3, 1)
  expect memory.read(3) == :corrected(1500)
}

test "a write ends the report of that word alone" {
  var memory = Memory.new(67, words_per_tick: 67)
  for address in [63, 64, 66] { spoil(edit memory, address) }
  expect memory.tick() == Scrub { start: 0, end: 67, repaired: 0, unrecoverable: 3, new: 3 }
  memory.write(64, 9)
  for address in 63..67 { memory.flip(address, 2) }
  expect memory.tick() == Scrub { start: 0, end: 67, repaired: 2, unrecoverable: 2 }
  expect memory.read(63) == :unrecoverable and memory.read(64) == :clean(9)
  expect memory.read(65) == :clean(0) and memory.read(66) == :unrecoverable
}

type Several = Int where 1 <= it <= 70

// Random flips seldom leave a word that looks clean, so this begins by putting the first two back.
test "no flips hide a reported word, wherever it is in a memory or a tick" (
  size: Several,
  words_per_tick: Several,
  pick: u8,
  setting: u64,
  later_flips: List<Bit>,
) {
  address = Int(pick) % size
  var memory = Memory.new(size, words_per_tick)
  memory.write(address, setting)
  first_flips: List<Bit> = [5, 70]
  for bit in first_flips { memory.flip(address, bit) }
  if each(false, true) {
    _ = memory.read(address)
  } else {
    expect_pass_finds_only(edit memory, address)
  }

  for bit in first_flips + later_flips {
    memory.flip(address, bit)
    expect memory.peek(address) == :unrecoverable
    expect_pass_finds_only(edit memory, address)
    expect memory.read(address) == :unrecoverable
  }

  memory.write(address, setting)
  expect memory.read(address) == :clean(setting)
}

fn expect_pass_finds_only(edit memory: Memory, lost: Int) {
  for _ in 0..memory.size().ceil_div(memory.words_per_tick) {
    scrub = memory.tick()
    expect scrub.repaired == 0 and scrub.unrecoverable == Int(scrub.start <= lost < scrub.end)
  }
}

// Nothing has seen the damage yet.
fn memory_with_three_spoiled() -> Memory {
  var memory = Memory.new(16, words_per_tick: 8)
  for address in [3, 5, 12] { spoil(edit memory, address) }
  memory
}

pub fn memory_with_three_waiting() -> Memory {
  var memory = memory_with_three_spoiled()
  _ = memory.read(12)
  for _ in 0..2 { _ = memory.tick() }
  memory
}

test "a read or a tick starts a wait, and a peek doesn't" {
  var memory = memory_with_three_spoiled()
  expect memory.peek(3) == :unrecoverable and memory.waiting() == 0 and walk(memory) == []
  expect memory.read(12) == :unrecoverable and memory.waiting() == 1
  expect memory.tick() == Scrub { start: 0, end: 8, repaired: 0, unrecoverable: 2, new: 2 }
  expect memory.tick() == Scrub { start: 8, end: 16, repaired: 0, unrecoverable: 1, new: 0 }
  expect memory.waiting() == 3 and walk(memory) == [3, 5, 12]
}

test "a loss is counted once, however often it's seen" {
  var memory = memory_with_three_waiting()
  expect memory.tick() == Scrub { start: 0, end: 8, repaired: 0, unrecoverable: 2, new: 0 }
  expect memory.tick() == Scrub { start: 8, end: 16, repaired: 0, unrecoverable: 1, new: 0 }
  expect memory.read(3) == :unrecoverable
  expect memory.stats
    == Stats { losses: 3, unrecoverable_reads: 2, unrecoverable_visits: 6, passes: 2 }
}

test "only a write ends a wait, and a word that's lost again counts again" {
  var memory = memory_with_three_waiting()
  spoil(edit memory, 3)  // This puts its bits back.
  expect memory.waiting() == 3

  for address in [5, 5, 4] { memory.write(address, 7) }
  expect walk(memory) == [3, 12] and memory.stats.losses == 3 and memory.stats.restorations == 1

  spoil(edit memory, 5)
  expect memory.tick() == Scrub { start: 0, end: 8, repaired: 0, unrecoverable: 2, new: 1 }
  expect memory.waiting() == 3 and memory.stats.losses == 4 and memory.stats.restorations == 1
}

test "damage that's overwritten or repaired before it's reported is no loss" {
  var memory = memory_with_three_spoiled()
  memory.write(3, 7)
  memory.flip(4, 70)
  expect memory.tick() == Scrub { start: 0, end: 8, repaired: 1, unrecoverable: 1, new: 1 }
  expect walk(memory) == [5] and memory.stats.losses == 1 and memory.stats.restorations == 0
}
