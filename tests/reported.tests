// A word that a read or a tick has reported as unrecoverable stays so until it's written.
import magnets { Bit, Memory, Scrub, Stats }
import ../radiation { Radiation }
import ./helpers { spoil }

// Word 3 has two flips, which nothing has seen yet.
fn memory_with_a_lost_word() -> Memory {
  var memory = Memory.new(16, words_per_tick: 8)
  memory.write(3, 1500)
  spoil(edit memory, 3)
  memory
}

test "a word that a read reported stays unrecoverable after a third flip, until it's written" {
  var memory = memory_with_a_lost_word()
  expect memory.read(3) == :unrecoverable
  memory.flip(3, 2)
  expect memory.tick() == Scrub { start: 0, end: 8, repaired: 0, unrecoverable: 1 }
  expect memory.read(3) == :unrecoverable
  expect memory.stats == Stats { unrecoverable_reads: 2, unrecoverable_visits: 1, losses: 1 }

  memory.write(3, 1500)
  expect memory.read(3) == :clean(1500)
  memory.flip(3, 70)
  expect memory.read(3) == :corrected(1500)
}

test "a word that a tick reported stays unrecoverable when four flips make it look clean" {
  var memory = memory_with_a_lost_word()
  expect memory.tick() == Scrub { start: 0, end: 8, repaired: 0, unrecoverable: 1, new: 1 }
  for bit in [2, 3] { memory.flip(3, bit) }
  expect memory.peek(3) == :unrecoverable
  expect memory.tick() == Scrub { start: 8, end: 16, repaired: 0, unrecoverable: 0 }
  expect memory.tick() == Scrub { start: 0, end: 8, repaired: 0, unrecoverable: 1 }
  expect memory.read(3) == :unrecoverable
}

test "a reported word stays unrecoverable when its bits flip back" {
  var memory = memory_with_a_lost_word()
  expect memory.read(3) == :unrecoverable
  for bit in [1, 0] {
    memory.flip(3, bit)
    expect memory.read(3) == :unrecoverable
  }

  expect memory.tick() == Scrub { start: 0, end: 8, repaired: 0, unrecoverable: 1 }
}

test "a reported word stays unrecoverable through a hundred strikes, until it's written" {
  var memory = Memory.new(1), radiation = Radiation.new(7)
  memory.write(0, 1500)
  spoil(edit memory, 0)
  expect memory.read(0) == :unrecoverable
  expect radiation.expose(edit memory, 100.0) == 102
  expect memory.peek(0) == :unrecoverable and memory.waiting() == 1
  expect memory.stats == Stats { unrecoverable_reads: 1, losses: 1 }

  memory.write(0, 1500)
  expect memory.read(0) == :clean(1500)
  expect memory.stats == Stats { unrecoverable_reads: 1, losses: 1, restorations: 1 }
}

test "a peek reports nothing" {
  var memory = memory_with_a_lost_word()
  expect memory.peek(3) == :unrecoverable
  memory.flip(3, 1)
  expect memory.read(3) == :corrected(1500)
}

test "a write ends the report of that word alone" {
  var memory = Memory.new(67, words_per_tick: 67)
  for address in [63, 64, 66] { spoil(edit memory, address) }
  expect memory.tick() == Scrub { start: 0, end: 67, repaired: 0, unrecoverable: 3, new: 3 }
  memory.write(64, 9)
  for address in 63..67 { memory.flip(address, 2) }
  expect memory.tick() == Scrub { start: 0, end: 67, repaired: 2, unrecoverable: 2 }
  expect memory.read(63) == :unrecoverable and memory.read(64) == :clean(9)
  expect memory.read(65) == :clean(0) and memory.read(66) == :unrecoverable
}

type Several = Int where 1 <= it <= 70

// Random flips seldom leave a word that looks clean, so this begins by putting the first two back.
test "no flips hide a reported word, wherever it is in a memory or a tick" (
  size: Several,
  words_per_tick: Several,
  pick: u8,
  setting: u64,
  later_flips: List<Bit>,
) {
  address = Int(pick) % size
  var memory = Memory.new(size, words_per_tick)
  memory.write(address, setting)
  first_flips: List<Bit> = [5, 70]
  for bit in first_flips { memory.flip(address, bit) }
  if each(false, true) {
    _ = memory.read(address)
  } else {
    expect_pass_finds_only(edit memory, address)
  }

  for bit in first_flips + later_flips {
    memory.flip(address, bit)
    expect memory.peek(address) == :unrecoverable
    expect_pass_finds_only(edit memory, address)
    expect memory.read(address) == :unrecoverable
  }

  memory.write(address, setting)
  expect memory.read(address) == :clean(setting)
}

fn expect_pass_finds_only(edit memory: Memory, lost: Int) {
  for _ in 0..memory.size().ceil_div(memory.words_per_tick) {
    scrub = memory.tick()
    expect scrub.repaired == 0 and scrub.unrecoverable == Int(scrub.start <= lost < scrub.end)
  }
}
