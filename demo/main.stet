// A control program that keeps its magnets' currents in the memory. It shows the three readings,
// and then runs the same radiation against scrubbers of several speeds.
import magnets { Memory }
import ../radiation { Radiation }

const magnet_count = 1024
const ticks = 50_000
const strikes_per_tick = 0.1

// What the control room wants of each magnet, in amps. A real program would look it up.
fn planned_current(magnet: Size) -> F64 { 1200.0 + F64(magnet) / 4.0 }

fn print_current(edit memory: Memory, magnet: Size, when: Str) {
  Console.print(match memory.read(magnet) {
    :clean(bits) => "{when}: {F64.from_bits(bits)} A, clean"
    :corrected(bits) => "{when}: {F64.from_bits(bits)} A, corrected"
    :unrecoverable => "{when}: unrecoverable"
  })
}

fn show_readings() {
  var memory = Memory.new(magnet_count)
  memory.write(2, planned_current(2).bits())
  print_current(edit memory, 2, "Magnet 2 as written")

  memory.flip(2, 62)
  print_current(edit memory, 2, "After one flip")

  memory.flip(2, 5)
  memory.flip(2, 70)
  print_current(edit memory, 2, "After two more at once")

  memory.write(2, planned_current(2).bits())
  print_current(edit memory, 2, "After a fresh write")
}

// Writes a fresh setting to each word that the scrubber reports as lost.
fn run_beam(words_per_tick: Size) {
  var memory = Memory.new(magnet_count, words_per_tick), radiation = Radiation.new(2027)
  for magnet in 0..magnet_count { memory.write(magnet, planned_current(magnet).bits()) }

  var strikes = 0
  for _ in 0..ticks {
    strikes += radiation.expose(edit memory, strikes_per_tick)
    _ = memory.tick()

    var start = 0
    while memory.lowest_waiting_in(start, magnet_count) is some(magnet) {
      memory.write(magnet, planned_current(magnet).bits())
      start = magnet + 1
    }
  }

  print_row([
    "{words_per_tick}",
    "{strikes}",
    "{memory.stats.scrub_repairs}",
    "{memory.stats.restorations}",
    "{count_wrong(memory)}",
  ])
}

// How many magnets would be given a number other than their setting. The memory can't tell, so this
// compares each with the plan.
fn count_wrong(memory: Memory) -> Int {
  var wrong = 0
  for magnet in 0..memory.size() {
    match memory.peek(magnet) {
      :clean(bits) | :corrected(bits) => wrong += Int(bits != planned_current(magnet).bits())
      :unrecoverable => {}
    }
  }

  wrong
}

fn print_row(cells: [Text]) {
  Console.print(cells.map(cell => cell.pad_start(14)).join(""))
}

fn main() {
  show_readings()
  Console.print(
    "\n{magnet_count.with_commas()} magnets in the beam for {ticks.with_commas()} ticks:"
  )
  print_row(["words a tick", "strikes", "repaired", "rewritten", "wrong"])
  for words_per_tick in [1, 4, 16, 64] { run_beam(words_per_tick) }
  Console.print(
    "A magnet goes wrong when three or more flips gather between scrubs and pass for one or none."
  )
}
