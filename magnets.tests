// Writes, reads, flips and ticks, and the mistakes that they refuse. tests/ has the other subjects.
import sim
import tasks

// This lets the tests in tests/ see a word's bits, which callers can't.
pub fn stored_bits(memory: Memory, address: Size) -> Word { memory.words.word(address) }

test "a new memory holds clean zeros" {
  var memory = Memory.new(3)
  expect memory.size() == 3
  for address in 0..3 { expect memory.read(address) == :clean(0) }
  expect memory.stats == Stats {}
}

test "a read corrects any one flip, and repairs it" (setting: u64, bit: Bit) {
  var memory = Memory.new(3)
  memory.write(1, setting)
  memory.flip(1, bit)
  expect memory.read(1) == :corrected(setting)
  expect memory.read(1) == :clean(setting)
  expect memory.read(0) == :clean(0) and memory.read(2) == :clean(0)
  expect memory.stats == Stats { corrected_reads: 1 }
}

test "a peek repairs nothing and counts nothing" {
  var memory = Memory.new(1)
  memory.write(0, 1500)
  memory.flip(0, 70)
  expect memory.peek(0) == :corrected(1500) and memory.peek(0) == :corrected(1500)
  expect memory.stats == Stats {}
}

test "a bit that flips twice is back as it was" (setting: u64, bit: Bit) {
  var memory = Memory.new(1)
  memory.write(0, setting)
  memory.flip(0, bit)
  memory.flip(0, bit)
  expect memory.read(0) == :clean(setting)
}

test "ticks take the words in turn, and the last of a pass takes what's left" {
  var memory = Memory.new(10, words_per_tick: 4)
  for (start, end) in [(0, 4), (4, 8), (8, 10), (0, 4)] {
    expect memory.tick() == Scrub { start, end, repaired: 0, unrecoverable: 0 }
  }

  expect memory.stats == Stats { passes: 1 }
}

test "a memory that's no larger than a tick is scrubbed whole in each" {
  size = each(0, 1, 7, 16)
  var memory = Memory.new(size, words_per_tick: each(max(size, 7), max(size, 7) + 1, 1 << 56))
  for _ in 0..3 {
    expect memory.tick() == Scrub { start: 0, end: size, repaired: 0, unrecoverable: 0 }
  }

  expect memory.stats == Stats { passes: 3 }
}

test "a tick repairs a flip before a second joins it, but only in its own words" {
  var memory = Memory.new(4, words_per_tick: 2)
  for address in 0..4 {
    memory.write(address, 1500)
    memory.flip(address, 5)
  }

  expect memory.tick() == Scrub { start: 0, end: 2, repaired: 2, unrecoverable: 0 }
  for address in 0..4 { memory.flip(address, 66) }
  expect memory.read(0) == :corrected(1500) and memory.read(1) == :corrected(1500)
  expect memory.read(2) == :unrecoverable and memory.read(3) == :unrecoverable
}

type Call = read | peek | write | flip

test "an address outside the memory is refused" {
  sim.allow_panics(1)
  call = each(Call.all)
  address = each(4, -1)
  expect tasks.isolated(() => {
    var memory = Memory.new(4)
    match call {
      :read => _ = memory.read(address)
      :peek => _ = memory.peek(address)
      :write => memory.write(address, 1500)
      :flip => memory.flip(address, 0)
    }
  }) fails tasks.StopReport { .. }
}

test "a bit that isn't stored is refused" {
  sim.allow_panics(1)
  bit = each(72, -1)
  expect tasks.isolated(() => {
    var memory = Memory.new(4)
    memory.flip(0, bit)
  }) fails tasks.StopReport { .. }
}

test "a scrubber that would never move is refused" {
  sim.allow_panics(1)
  words_per_tick = each(0, -1)
  expect tasks.isolated(() => Memory.new(4, words_per_tick).size()) fails tasks.StopReport { .. }
}

test "more than 2^56 words a tick is refused" {
  sim.allow_panics(1)
  words_per_tick = each((1 << 56) + 1, Int.max_value())
  expect tasks.isolated(() => Memory.new(16, words_per_tick).size()) fails tasks.StopReport { .. }
}

test "a size that's negative or over 2^56 is refused" {
  sim.allow_panics(1)
  size = each(-1, (1 << 56) + 1, Int.max_value())
  expect tasks.isolated(() => Memory.new(size).size()) fails tasks.StopReport { .. }
}
