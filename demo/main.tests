import system { FakeStdout }

test "the demo shows each reading, and that a faster scrubber loses fewer settings" {
  var stdout = FakeStdout.new()
  with Console = edit stdout { main() }
  expect stdout.out.utf8_lossy() == """
    Magnet 2 as written: 1200.5 A, clean
    After one flip: 1200.5 A, corrected
    After two more at once: unrecoverable
    After a fresh write: 1200.5 A, clean

    1,024 magnets in the beam for 50,000 ticks:
      words a tick       strikes      repaired     rewritten         wrong
                 1          4901          4375           231             4
                 4          4901          4781            51             0
                16          4901          4873            13             0
                64          4901          4892             4             0
    A magnet ends up wrong when three or more flips gather between scrubs, and pass for one or none.

    """
}
