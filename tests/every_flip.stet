// Checks an optimized build's answers for every single and double flip, in every place of a block
// and among the memory's last words. `stet test` runs vector code a lane at a time, so
// test/processors.py runs this to try the real instructions.
import magnets { Bit, Memory, Reading, Scrub }
import random

type Damage = intact | one(Bit) | two(Bit, Bit)
data Cell { setting: u64, damage: Damage }

fn every_damage() -> List<Damage> {
  var all: List<Damage> = [:intact]
  for first in 0..72 {
    all.push(:one(first))
    for second in 0..first { all.push(:two(first, second)) }
  }

  all
}

fn Cell.put_in(self, edit memory: Memory, address: Size) {
  memory.write(address, @setting)
  match @damage {
    :intact => {}
    :one(bit) => memory.flip(address, bit)
    :two(first, second) => for bit in [first, second] { memory.flip(address, bit) }
  }
}

fn Cell.reading(self) -> Reading {
  match @damage {
    :intact => :clean(@setting)
    :one(_) => :corrected(@setting)
    :two(_, _) => :unrecoverable
  }
}

fn Cell.reading_after_a_visit(self) -> Reading {
  if @damage is :two(_, _) { :unrecoverable } else { :clean(@setting) }
}

fn check_reads(cells: [Cell]) {
  var memory = Memory.new(cells.size)
  for address, cell in cells {
    cell.put_in(edit memory, address)
    if memory.read(address) != cell.reading() { panic("{cell} was misread") }
    if memory.read(address) != cell.reading_after_a_visit() { panic("a read mishandled {cell}") }
  }

  check_reports_stand(edit memory, cells)
}

fn check_pass(cells: [Cell], words_per_tick: Size) {
  var memory = Memory.new(cells.size, words_per_tick), start = 0
  for address, cell in cells { cell.put_in(edit memory, address) }
  while start < cells.size {
    end = min(start + words_per_tick, cells.size)
    repaired = cells[start..end].count(cell => cell.damage is :one(_))
    unrecoverable = cells[start..end].count(cell => cell.damage is :two(_, _))
    scrub = memory.tick()
    if scrub != Scrub { start, end, repaired, unrecoverable, new: unrecoverable } {
      panic("a tick gave {scrub} for {cells[start..end]}")
    }

    start = end
  }

  for address, cell in cells {
    if memory.peek(address) != cell.reading_after_a_visit() { panic("a tick mishandled {cell}") }
  }

  check_reports_stand(edit memory, cells)
}

// Copies the words to a spare bank just above them.
fn check_copy(cells: [Cell]) {
  var memory = Memory.new(2 * cells.size)
  for address, cell in cells { cell.put_in(edit memory, address) }
  copied = memory.copy_range(0, cells.size, to: cells.size)
  if copied != cells.count(cell => cell.damage is not :two(_, _)) { panic("a copy miscounted") }
  for address in 0..memory.size() {
    cell = cells[address % cells.size]
    if memory.peek(address) != cell.reading_after_a_visit() { panic("a copy mishandled {cell}") }
  }
}

// Every word has had a visit. This puts back each lost word's flips, one at a time, so that it
// looks correctable and then clean.
fn check_reports_stand(edit memory: Memory, cells: [Cell]) {
  for is_first in [true, false] {
    for address, cell in cells {
      if cell.damage is :two(first, second) {
        memory.flip(address, if is_first { first } else { second })
      }
    }

    for _ in 0..cells.size.ceil_div(memory.words_per_tick) {
      scrub = memory.tick()
      lost = cells[scrub.start..scrub.end].count(cell => cell.damage is :two(_, _))
      if scrub.repaired != 0 or scrub.unrecoverable != lost or scrub.new != 0 {
        panic("a later tick gave {scrub}")
      }
    }

    for address, cell in cells {
      if memory.read(address) != cell.reading_after_a_visit() { panic("{cell} was later misread") }
    }
  }
}

fn check(cells: [Cell]) {
  check_reads(cells)
  check_copy(cells)
  for words_per_tick in [1, 3, 8, 12, 64] { check_pass(cells, words_per_tick) }
}

fn main() {
  var rng = random.new(2027)
  damages = every_damage()

  // One damaged word among clean ones. The memories have part of a block, two, and two and a bit.
  for size in [7, 16, 19] {
    for address in 0..size {
      for damage in damages {
        var cells = List.filled_by(size, _ => Cell { setting: rng.next(), damage: :intact })
        cells[address].damage = damage
        check(cells)
      }
    }
  }

  // Clean, correctable and lost words, crowded together.
  check(List.filled_by(100_003, _ => {
    first: Bit = rng.below(72)
    choices: [Damage; 3] = [:intact, :one(first), :two(first, (first + 1 + rng.below(71)) % 72)]
    Cell { setting: rng.next(), damage: choices[rng.below(3)] }
  }))
}
