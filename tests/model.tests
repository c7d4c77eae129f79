// Compares the package with a model that has no check bits. It just remembers what was written to
// each word, which bits have flipped since, and whether it has been reported.
import magnets { Bit, Memory, Reading, Scrub, Stats }

type Cell { setting: u64 = 0, flips: List<Bit> = [], is_reported: Bool = false }
type Model { cells: List<Cell>, words_per_tick: Int, next: Int = 0, stats: Stats = Stats {} }

fn Cell.reading(self) -> Reading {
  if @is_reported { return :unrecoverable }

  match @flips.size {
    0 => :clean(@setting)
    1 => :corrected(@setting)
    else => :unrecoverable
  }
}

fn Model.write(edit self, address: Int, setting: u64) {
  if @cells[address].is_reported { @stats.restorations += 1 }
  @cells[address] = Cell { setting }
}

fn Model.read(edit self, address: Int) -> Reading {
  edit cell = @cells[address]
  reading = cell.reading()
  if reading is :unrecoverable {
    if not cell.is_reported { @stats.losses += 1 }
    cell.is_reported = true
    @stats.unrecoverable_reads += 1
  } else if cell.flips.size == 1 {
    cell.flips.clear()
    @stats.corrected_reads += 1
  }

  reading
}

// Reads the whole source before it writes anything.
fn Model.copy_range(edit self, start: Int, end: Int, to: Int) -> Int {
  var readings = List<Reading>()
  for address in start..end { readings.push(@read(address)) }
  for offset, reading in readings {
    match reading {
      :clean(setting) | :corrected(setting) => @write(to + offset, setting)
      :unrecoverable => {
        if not @cells[to + offset].is_reported { @stats.losses += 1 }
        @cells[to + offset].is_reported = true
      }
    }
  }

  readings.count(reading => reading is not :unrecoverable)
}

fn Model.tick(edit self) -> Scrub {
  var scrub = Scrub { start: @next, end: @next, repaired: 0, unrecoverable: 0 }
  while scrub.end - scrub.start < @words_per_tick and scrub.end < @cells.size {
    edit cell = @cells[scrub.end]
    if cell.reading() is :unrecoverable {
      if not cell.is_reported { scrub.new += 1 }
      cell.is_reported = true
      scrub.unrecoverable += 1
    } else if cell.flips.size == 1 {
      cell.flips.clear()
      scrub.repaired += 1
    }

    scrub.end += 1
  }

  @next = scrub.end % @cells.size
  @stats.scrub_repairs += scrub.repaired
  @stats.unrecoverable_visits += scrub.unrecoverable
  @stats.losses += scrub.new
  if @next == 0 { @stats.passes += 1 }
  scrub
}

// Returns false, and does nothing, for an unreported word's third flip, which is beyond the
// guarantee.
fn Model.flip(edit self, address: Int, bit: Bit) -> Bool {
  is_reported = @cells[address].is_reported
  edit flips = @cells[address].flips
  if flips.find(bit) is some(at) {
    _ = flips.remove(at)
    return true
  }

  if flips.size == 2 and not is_reported { return false }
  flips.push(bit)
  true
}

// The memories are small, so that steps often meet at one word.
type Small = Int where 1 <= it <= 14

type Step =
  | write(u8, u64)
  | read(u8)
  | flip(u8, Bit)
  | flip_two(u8, Bit, Bit)
  | tick
  | copy_range(u8, u8, u8)

test "the memory agrees with the model" (size: Small, words_per_tick: Small, steps: List<Step>) {
  var memory = Memory.new(size, words_per_tick)
  var model = Model { cells: List.filled(size, Cell {}), words_per_tick }
  for step in steps {
    match step {
      :write(pick, setting) => {
        memory.write(Int(pick) % size, setting)
        model.write(Int(pick) % size, setting)
      }
      :read(pick) => expect memory.read(Int(pick) % size) == model.read(Int(pick) % size)
      :flip(pick, bit) => flip_both(edit memory, edit model, Int(pick) % size, bit)
      :flip_two(pick, first, second) => for bit in [first, second] {
        flip_both(edit memory, edit model, Int(pick) % size, bit)
      }
      :tick => expect memory.tick() == model.tick()
      :copy_range(pick_start, pick_length, pick_to) => {
        length = Int(pick_length) % (size + 1)
        start = Int(pick_start) % (size - length + 1)
        (end, to) = (start + length, Int(pick_to) % (size - length + 1))
        expect memory.copy_range(start, end, to) == model.copy_range(start, end, to)
      }
    }

    expect_same(memory, model)
  }

  for end in 0..=size {
    for start in 0..=end {
      cells = model.cells[start..end]
      expect memory.waiting_in(start, end) == cells.count(cell => cell.is_reported)
      lowest = cells.find_where(cell => cell.is_reported).map(offset => start + offset)
      expect memory.lowest_waiting_in(start, end) == lowest
    }
  }
}

type State = clean | one_flip | two_flips | waiting

test "every copy among four words agrees with the model, whatever state each is in" {
  var memory = Memory.new(4), model = Model { cells: List.filled(4, Cell {}), words_per_tick: 8 }
  for address in 0..4 {
    memory.write(address, u64(1500 + address))
    model.write(address, u64(1500 + address))
    state = each(State.all)
    if state is not :clean { flip_both(edit memory, edit model, address, 5) }
    if state is :two_flips | :waiting { flip_both(edit memory, edit model, address, 70) }
    if state is :waiting { expect memory.read(address) == model.read(address) }
  }

  for end in 0..=4 {
    for start in 0..=end {
      for to in 0..=4 - (end - start) {
        var actual = copy memory, expected = copy model
        expect actual.copy_range(start, end, to) == expected.copy_range(start, end, to)
        expect_same(actual, expected)
      }
    }
  }
}

fn expect_same(memory: Memory, model: Model) {
  for address, cell in model.cells { expect memory.peek(address) == cell.reading() }
  expect memory.stats == model.stats
  expect memory.waiting() == model.cells.count(cell => cell.is_reported)
}

fn flip_both(edit memory: Memory, edit model: Model, address: Int, bit: Bit) {
  if model.flip(address, bit) { memory.flip(address, bit) }
}
