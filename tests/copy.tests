// A copy reads each word of its source, and writes each setting to its destination.
import magnets { Memory, Scrub, Stats }
import sim
import tasks
import ./helpers { spoil, walk }

fn memory_with_a_bank() -> Memory {
  var memory = Memory.new(16, words_per_tick: 8)
  for address in 0..4 { memory.write(address, u64(10 * (address + 1))) }
  memory
}

fn expect_clean(edit memory: Memory, start: Size, settings: [u64]) {
  for offset, setting in settings { expect memory.read(start + offset) == :clean(setting) }
}

test "a copy puts the settings in its destination, and nowhere else" {
  var memory = memory_with_a_bank()
  expect memory.copy_range(0, 4, to: 8) == 4
  expect_clean(edit memory, 0, [10, 20, 30, 40, 0, 0, 0, 0, 10, 20, 30, 40, 0, 0, 0, 0])
  expect memory.stats == Stats {}
}

test "the ranges may overlap either way, or be the same" {
  var memory = memory_with_a_bank()
  expect memory.copy_range(0, 4, to: 1) == 4
  expect_clean(edit memory, 0, [10, 10, 20, 30, 40])
  expect memory.copy_range(1, 5, to: 0) == 4
  expect_clean(edit memory, 0, [10, 20, 30, 40, 40])
  expect memory.copy_range(0, 4, to: 0) == 4
  expect_clean(edit memory, 0, [10, 20, 30, 40, 40])
}

test "a flip in the source is a corrected read, and one in the destination is overwritten" {
  var memory = memory_with_a_bank()
  memory.flip(1, 5)
  memory.flip(9, 70)
  expect memory.copy_range(0, 4, to: 8) == 4
  expect memory.read(1) == :clean(20) and memory.read(9) == :clean(20)
  expect memory.stats == Stats { corrected_reads: 1 }
}

test "copying a setting to a waiting word restores it" {
  var memory = memory_with_a_bank()
  for address in [9, 10, 12] { spoil(edit memory, address) }
  for address in [9, 12] { _ = memory.read(address) }
  expect memory.copy_range(0, 4, to: 8) == 4
  expect_clean(edit memory, 9, [20, 30])
  expect memory.waiting() == 1 and memory.lowest_waiting_in(0, 16) == 12
  expect memory.stats == Stats { unrecoverable_reads: 2, losses: 2, restorations: 1 }
}

test "a copy doesn't move the scrubber" {
  var memory = memory_with_a_bank()
  _ = memory.tick()
  expect memory.copy_range(0, 4, to: 12) == 4
  expect memory.tick() == Scrub { start: 8, end: 16, repaired: 0, unrecoverable: 0 }
  expect memory.read(15) == :clean(40)
}

test "an empty copy changes nothing, even at the memory's end" {
  var memory = memory_with_a_bank()
  (start, to) = each((5, 2), (16, 16))
  expect memory.copy_range(start, start, to) == 0
  expect_clean(edit memory, 0, [10, 20, 30, 40, 0, 0, 0, 0, 0, 0, 0, 0, 0, 0, 0, 0])
  expect memory.stats == Stats {} and memory.cursor == 0
}

test "a copy that runs backwards or goes outside the memory is refused" {
  sim.allow_panics(1)
  (start, end, to) =
    each((6, 5, 0), (13, 17, 0), (0, 4, 13), (0, 0, 17), (17, 17, 0), (-1, 4, 0), (0, 4, -1))
  expect tasks.isolated(() => {
    var memory = memory_with_a_bank()
    _ = memory.copy_range(start, end, to)
  }) fails tasks.StopReport { .. }
}

test "a million words move up by one" {
  var memory = Memory.new(1_000_000)
  for address in 0..1_000_000 { memory.write(address, u64(address)) }
  expect memory.copy_range(0, 999_999, to: 1) == 999_999
  expect_clean(edit memory, 0, [0, 0])
  expect memory.read(65_536) == :clean(65_535) and memory.read(999_999) == :clean(999_998)
}

test "a lost setting leaves its destination waiting, and the rest are copied" {
  var memory = memory_with_a_bank()
  memory.write(9, 1500)
  spoil(edit memory, 1)
  expect memory.copy_range(0, 4, to: 8) == 3
  expect memory.waiting() == 2
  expect memory.lowest_waiting_in(0, 4) == 1 and memory.lowest_waiting_in(8, 12) == 9
  expect memory.stats == Stats { unrecoverable_reads: 1, losses: 2 }
  expect_clean(edit memory, 8, [10])
  expect_clean(edit memory, 10, [30, 40])

  // Only a write of the destination itself ends its wait.
  memory.write(1, 20)
  for bit in [0, 1, 2] {
    expect memory.read(9) == :unrecoverable
    memory.flip(9, bit)
  }

  expect memory.copy_range(0, 4, to: 8) == 4
  expect memory.read(9) == :clean(20) and memory.waiting() == 0
}

test "a waiting source restores nothing, even if its bits have flipped back" {
  var memory = memory_with_a_bank()
  for address in [1, 9] {
    spoil(edit memory, address)
    _ = memory.read(address)
    spoil(edit memory, address)
  }

  expect memory.copy_range(0, 4, to: 8) == 3
  expect memory.peek(1) == :unrecoverable and memory.peek(9) == :unrecoverable
  expect memory.stats == Stats { unrecoverable_reads: 3, losses: 2 }
}

test "where the ranges overlap, the wait moves with the lost setting" {
  var memory = memory_with_a_bank()
  spoil(edit memory, 2)
  to = each(0, 2)
  expect memory.copy_range(1, 4, to) == 2
  expect memory.waiting() == 1 and memory.lowest_waiting_in(0, 16) == to + 1
  expect memory.read(to) == :clean(20) and memory.read(to + 2) == :clean(40)
  expect memory.stats == Stats { unrecoverable_reads: 1, losses: 2, restorations: 1 }
}

test "a lost setting that's copied onto itself is one loss" {
  var memory = memory_with_a_bank()
  spoil(edit memory, 2)
  expect memory.copy_range(0, 4, to: 0) == 3
  expect memory.waiting() == 1 and memory.peek(2) == :unrecoverable
  expect memory.stats == Stats { unrecoverable_reads: 1, losses: 1 }
}

test "a copy of a copy passes the wait on" {
  var memory = memory_with_a_bank()
  spoil(edit memory, 1)
  expect memory.copy_range(0, 4, to: 8) == 3 and memory.copy_range(8, 12, to: 12) == 3
  expect walk(memory) == [1, 9, 13] and memory.read(15) == :clean(40)
  expect memory.stats == Stats { unrecoverable_reads: 2, losses: 3 }
}

test "the scrubber neither repairs a word that a copy reported, nor counts it as new" {
  var memory = memory_with_a_bank()
  spoil(edit memory, 1)
  memory.flip(9, 5)
  expect memory.copy_range(0, 4, to: 8) == 3
  for (start, end) in [(0, 8), (8, 16)] {
    expect memory.tick() == Scrub { start, end, repaired: 0, unrecoverable: 1, new: 0 }
  }

  expect memory.stats
    == Stats { unrecoverable_reads: 1, unrecoverable_visits: 2, passes: 1, losses: 2 }
}

// Three flips are beyond the guarantee.
test "a copy passes on a setting that was misread" {
  var memory = memory_with_a_bank()
  for bit in 0..3 { memory.flip(1, bit) }
  expect memory.copy_range(0, 4, to: 8) == 4
  expect memory.read(1) == :clean(27) and memory.read(9) == :clean(27)
  expect memory.stats == Stats { corrected_reads: 1 }
}

// The package counts waiting words in groups, and the largest has 65,536.
test "a copy begins and ends waits on both sides of word 65,536" {
  var memory = Memory.new(70_000)
  for address in 0..3 { spoil(edit memory, address) }
  expect memory.copy_range(0, 4, to: 65_534) == 1 and memory.waiting() == 6
  expect memory.waiting_in(65_534, 65_536) == 2 and memory.waiting_in(65_536, 70_000) == 1
  expect memory.lowest_waiting_in(3, 70_000) == 65_534

  expect memory.copy_range(10, 14, to: 65_534) == 4 and memory.waiting() == 3
  expect memory.waiting_in(3, 70_000) == 0 and memory.lowest_waiting_in(3, 70_000) is none
  expect memory.stats == Stats { unrecoverable_reads: 3, losses: 6, restorations: 3 }
}

test "the largest setting is copied from the last word to the first, and repaired in both" {
  largest: u64 = 0xffff_ffff_ffff_ffff
  var memory = Memory.new(16, words_per_tick: 8)
  memory.write(15, largest)
  memory.flip(15, 71)
  expect memory.copy_range(15, 16, to: 0) == 1

  memory.flip(0, 63)
  expect memory.tick().repaired == 1
  expect memory.read(0) == :clean(largest) and memory.read(15) == :clean(largest)
  expect memory.stats == Stats { corrected_reads: 1, scrub_repairs: 1 }
}
