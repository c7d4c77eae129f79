test "a new memory holds clean zeros" {
  var memory = Memory.new(3)
  expect memory.size() == 3
  for address in 0..3 { expect memory.read(address) == :clean(0) }
  expect memory.stats == Stats {}
}

test "a read corrects any one flip, and repairs it" (setting: u64, bit: Bit) {
  var memory = Memory.new(3)
  memory.write(1, setting)
  memory.flip(1, bit)
  expect memory.read(1) == :corrected(setting)
  expect memory.read(1) == :clean(setting)
  expect memory.read(0) == :clean(0) and memory.read(2) == :clean(0)
  expect memory.stats == Stats { corrected_reads: 1 }
}

test "a peek repairs nothing and counts nothing" {
  var memory = Memory.new(1)
  memory.write(0, 1500)
  memory.flip(0, 70)
  expect memory.peek(0) == :corrected(1500) and memory.peek(0) == :corrected(1500)
  expect memory.stats == Stats {}
}

test "a word with two flips is unrecoverable until it's written" {
  var memory = Memory.new(1)
  memory.write(0, 1500)
  memory.flip(0, 3)
  memory.flip(0, each(4, 63, 64, 71))
  damaged = memory.word(0)
  expect memory.read(0) == :unrecoverable and memory.read(0) == :unrecoverable
  expect memory.word(0) == damaged
  expect memory.stats == Stats { unrecoverable_reads: 2 }

  memory.write(0, 1600)
  expect memory.read(0) == :clean(1600)
}

test "a bit that flips twice is back as it was" (setting: u64, bit: Bit) {
  var memory = Memory.new(1)
  memory.write(0, setting)
  memory.flip(0, bit)
  memory.flip(0, bit)
  expect memory.read(0) == :clean(setting)
}
