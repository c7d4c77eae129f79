// What becomes of three or more flips that gather in a word before anything reports it.
import magnets { Memory, Stats }

fn memory_with_neighbors_flipped(first: Int, count: Int) -> Memory {
  var memory = Memory.new(1)
  memory.write(0, 1500)
  for bit in first..first + count { memory.flip(0, bit) }
  memory
}

// The proof about histories promises nothing after a third flip, even if one then flips back.
test "a word that goes from three flips back to two is unrecoverable" {
  var memory = memory_with_neighbors_flipped(0, count: 3)
  memory.flip(0, each(0..3))
  expect memory.tick().unrecoverable == 1 and memory.read(0) == :unrecoverable
}

// SPEC.md allows this, since nothing saw the word while it had two.
test "the scrubber can turn three flips into a wrong setting that reads as clean" {
  var memory = memory_with_neighbors_flipped(0, count: 3)
  expect memory.tick().repaired == 1 and memory.read(0) == :clean(1491)
}

// README.md's warning gives the figures in these three tests.
test "every run of three neighboring flips gives a wrong setting, as corrected" {
  memory = memory_with_neighbors_flipped(each(0..62), count: 3)
  expect memory.peek(0) is :corrected(setting) and setting != 1500
}

test "about half the runs of four give a wrong setting as clean, and the rest are unrecoverable" {
  readings = List.filled_by(61, first => memory_with_neighbors_flipped(first, count: 4).peek(0))
  expect readings.count(reading => reading is :clean(setting) and setting != 1500) == 31
  expect readings.count(reading => reading is :unrecoverable) == 30
}

test "four neighboring flips can leave no trace in the counts" {
  var memory = memory_with_neighbors_flipped(0, count: 4)
  expect memory.read(0) == :clean(1491) and memory.stats == Stats {}

  _ = memory.tick()
  expect memory.read(0) == :clean(1491) and memory.stats == Stats { passes: 1 }
}
