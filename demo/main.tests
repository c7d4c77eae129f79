import system { FakeStdout }

test "the demo shows each reading, and that a faster scrubber loses fewer settings" {
  var stdout = FakeStdout.new()
  with Console = edit stdout { main() }
  expect stdout.out.utf8_lossy() == """
    Magnet 2 as written: 1200.5 A, clean
    After one flip: 1200.5 A, corrected
    After two more at once: unrecoverable
    After a fresh write: 1200.5 A, clean

    1,024 magnets in the beam for 50,000 ticks:
      words a tick       strikes      repaired     rewritten         wrong
                 1          4901          4375           231             4
                 4          4901          4781            51             0
                16          4901          4873            13             0
                64          4901          4892             4             0
    A magnet goes wrong when three or more flips gather between scrubs and pass for one or none.

    """
}

// The slow scrubbers are the ones that go wrong, and in different numbers.
test "at any slow rate, a row's last cell counts every magnet that would get a wrong current" {
  words_per_tick = each(1..=5)
  var stdout = FakeStdout.new()
  with Console = edit stdout { run_beam(words_per_tick) }

  // The same beam, after which the control room reads each magnet.
  var memory = Memory.new(magnet_count, words_per_tick), radiation = Radiation.new(2027)
  for magnet in 0..magnet_count { memory.write(magnet, planned_current(magnet).bits()) }
  for _ in 0..ticks {
    _ = radiation.expose(edit memory, strikes_per_tick)
    scrub = memory.tick()
    for magnet in scrub.start..scrub.end {
      if memory.peek(magnet) is :unrecoverable {
        memory.write(magnet, planned_current(magnet).bits())
      }
    }
  }

  var wrong = 0
  for magnet in 0..magnet_count {
    planned = planned_current(magnet).bits()
    reading = memory.read(magnet)
    wrong += Int(
      reading != :clean(planned) and reading != :corrected(planned) and reading != :unrecoverable
    )
  }

  expect stdout.out.utf8_lossy().words().last() == "{wrong}"
}

// Three of these flips read as corrected, and four as clean.
test "a magnet is wrong if it's misread in any way, and not if it's corrected or lost" {
  flips = each(0..=4)
  var memory = Memory.new(2)
  for magnet in 0..2 { memory.write(magnet, planned_current(magnet).bits()) }
  for bit in 0..flips { memory.flip(1, bit) }
  expect count_wrong(memory) == Int(flips >= 3)
}
