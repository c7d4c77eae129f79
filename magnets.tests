// Writes, reads, flips and ticks, and the mistakes that they refuse. tests/ has the other subjects.
import sim
import tasks

// This lets the tests in tests/ see a word's bits, which callers can't.
pub fn stored_bits(memory: Memory, address: Size) -> Word { memory.words.word(address) }

test "a new memory holds clean zeros" {
  var memory = Memory.new(3)
  expect memory.size() == 3
  for address in 0..3 { expect memory.read(address) == :clean(0) }
  expect memory.stats == Stats {}
}

test "a read corrects any one flip, and repairs it" (setting: u64, bit: Bit) {
  var memory = Memory.new(3)
  memory.write(1, setting)
  memory.flip(1, bit)
  expect memory.read(1) == :corrected(setting)
  expect memory.read(1) == :clean(setting)
  expect memory.read(0) == :clean(0) and memory.read(2) == :clean(0)
  expect memory.stats == Stats { corrected_reads: 1 }
}

test "a peek repairs nothing and counts nothing" {
  var memory = Memory.new(1)
  memory.write(0, 1500)
  memory.flip(0, 70)
  expect memory.peek(0) == :corrected(1500) and memory.peek(0) == :corrected(1500)
  expect memory.stats == Stats {}
}

test "a bit that flips twice is back as it was" (setting: u64, bit: Bit) {
  var memory = Memory.new(1)
  memory.write(0, setting)
  memory.flip(0, bit)
  memory.flip(0, bit)
  expect memory.read(0) == :clean(setting)
}

test "ticks take the words in turn, and the last of a pass takes what's left" {
  var memory = Memory.new(10, words_per_tick: 4)
  for (start, end) in [(0, 4), (4, 8), (8, 10), (0, 4)] {
    expect memory.tick() == Scrub { start, end, repaired: 0, unrecoverable: 0 }
  }

  expect memory.stats == Stats { passes: 1 }
}

test "a memory that's smaller than a tick is scrubbed once in each" {
  size = each(0, 1, 7)
  var memory = Memory.new(size, words_per_tick: each(7, 8, 1 << 56))
  for _ in 0..2 {
    expect memory.tick() == Scrub { start: 0, end: size, repaired: 0, unrecoverable: 0 }
  }

  expect memory.stats == Stats { passes: 2 }
}

test "a tick repairs a flip before a second joins it, but only in its own words" {
  var memory = Memory.new(4, words_per_tick: 2)
  for address in 0..4 {
    memory.write(address, 1500)
    memory.flip(address, 5)
  }

  expect memory.tick() == Scrub { start: 0, end: 2, repaired: 2, unrecoverable: 0 }
  for address in 0..4 { memory.flip(address, 66) }
  expect memory.read(0) == :corrected(1500) and memory.read(1) == :corrected(1500)
  expect memory.read(2) == :unrecoverable and memory.read(3) == :unrecoverable
}

fn memory_with_three_flips() -> Memory {
  var memory = Memory.new(1)
  memory.write(0, 1500)
  for bit in 0..3 { memory.flip(0, bit) }
  memory
}

// The proof about histories promises nothing after a third flip, even if one then flips back.
test "a word that goes from three flips back to two is unrecoverable" {
  var memory = memory_with_three_flips()
  memory.flip(0, each(0..3))
  expect memory.tick().unrecoverable == 1 and memory.read(0) == :unrecoverable
}

// SPEC.md allows this, since nothing saw the word while it had two.
test "the scrubber can turn three flips into a wrong setting that reads as clean" {
  var memory = memory_with_three_flips()
  expect memory.tick().repaired == 1 and memory.read(0) == :clean(1491)
}

fn memory_with_neighbors_flipped(first: Int, count: Int) -> Memory {
  var memory = Memory.new(1)
  memory.write(0, 1500)
  for bit in first..first + count { memory.flip(0, bit) }
  memory
}

// README.md's warning gives the figures in these three tests.
test "every run of three neighboring flips gives a wrong setting, as corrected" {
  memory = memory_with_neighbors_flipped(each(0..62), count: 3)
  expect memory.peek(0) is :corrected(setting) and setting != 1500
}

test "about half the runs of four give a wrong setting as clean, and the rest are unrecoverable" {
  readings = List.filled_by(61, first => memory_with_neighbors_flipped(first, count: 4).peek(0))
  expect readings.count(reading => reading is :clean(setting) and setting != 1500) == 31
  expect readings.count(reading => reading is :unrecoverable) == 30
}

test "four neighboring flips can leave no trace in the counts" {
  var memory = memory_with_neighbors_flipped(0, count: 4)
  expect memory.read(0) == :clean(1491) and memory.stats == Stats {}

  _ = memory.tick()
  expect memory.read(0) == :clean(1491) and memory.stats == Stats { passes: 1 }
}

type Call = read | peek | write | flip

test "an address outside the memory is refused" {
  sim.allow_panics(1)
  call = each(Call.all)
  address = each(4, -1)
  expect tasks.isolated(() => {
    var memory = Memory.new(4)
    match call {
      :read => _ = memory.read(address)
      :peek => _ = memory.peek(address)
      :write => memory.write(address, 1500)
      :flip => memory.flip(address, 0)
    }
  }) fails tasks.StopReport { .. }
}

test "a bit that isn't stored is refused" {
  sim.allow_panics(1)
  bit = each(72, -1)
  expect tasks.isolated(() => {
    var memory = Memory.new(4)
    memory.flip(0, bit)
  }) fails tasks.StopReport { .. }
}

test "a scrubber that would never move is refused" {
  sim.allow_panics(1)
  words_per_tick = each(0, -1)
  expect tasks.isolated(() => Memory.new(4, words_per_tick).size()) fails tasks.StopReport { .. }
}

test "the memory's size, or any more words a tick up to 2^56, scrubs it all in each tick" {
  var memory = Memory.new(16, words_per_tick: each(16, 17, 1 << 56))
  for _ in 0..3 {
    expect memory.tick() == Scrub { start: 0, end: 16, repaired: 0, unrecoverable: 0 }
  }
}

test "more than 2^56 words a tick is refused" {
  sim.allow_panics(1)
  words_per_tick = each((1 << 56) + 1, Int.max_value())
  expect tasks.isolated(() => Memory.new(16, words_per_tick).size()) fails tasks.StopReport { .. }
}

test "a size that's negative or over 2^56 is refused" {
  sim.allow_panics(1)
  size = each(-1, (1 << 56) + 1, Int.max_value())
  expect tasks.isolated(() => Memory.new(size).size()) fails tasks.StopReport { .. }
}
