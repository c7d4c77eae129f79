// Compares the package with a plain memory, which decodes one word at a time and one bit at a time.
// It has real check bits, so unlike the model it also says what three or more flips do.
import magnets { Bit, Memory, Reading, Scrub, Stats }
import random

// A stored word: the setting from its lowest bit, and then the check bits.
type Bits = [Bool; 72]

type Plain {
  words: List<Bits>,
  reported: Set<Int> = Set(),
  words_per_tick: Int,
  cursor: Int = 0,
  stats: Stats = Stats {},
}

// Check bits 0 to 6 stand at the powers of two, and check bit 7 at 0.
fn position_of(bit: Int) -> Int {
  if bit < 64 { return [24, 40, 48, 72, 80, 96, 120, 56][bit / 8] + bit % 8 }
  if bit < 71 { 1 << (bit - 64) } else { 0 }
}

// The xor of the set bits' positions, and whether there's an odd number of them.
fn summarize(bits: Bits) -> (Int, Bool) {
  var position = 0, is_odd = false
  for bit in 0..72 {
    if bits[bit] {
      (position, is_odd) = (position ^ position_of(bit), not is_odd)
    }
  }

  (position, is_odd)
}

fn plain_encode(setting: u64) -> Bits {
  var bits = [false; 72]
  for bit in 0..64 { bits[bit] = ((setting >> bit) & 1) == 1 }
  position = summarize(bits).0
  for check in 0..7 { bits[64 + check] = ((position >> check) & 1) == 1 }
  bits[71] = summarize(bits).1
  bits
}

fn setting_in(bits: Bits) -> u64 {
  var setting: u64 = 0
  for bit in 0..64 { setting |= u64(Int(bits[bit])) << bit }
  setting
}

// Decodes a word, and repairs it if it looks as if one bit has flipped.
fn visit(edit bits: Bits) -> Reading {
  (position, is_odd) = summarize(bits)
  if position == 0 and not is_odd { return :clean(setting_in(bits)) }
  for bit in 0..72 {
    if is_odd and position_of(bit) == position {
      bits[bit] = not bits[bit]
      return :corrected(setting_in(bits))
    }
  }

  :unrecoverable
}

fn Plain.write(edit self, address: Int, setting: u64) {
  @words[address] = plain_encode(setting)
  @stats.restorations += Int(@reported.has(address))
  _ = @reported.swap_remove(address)
}

// A word that has been reported isn't looked at again.
fn Plain.visit(edit self, address: Int) -> Reading {
  if @reported.has(address) { return :unrecoverable }

  reading = visit(edit @words[address])
  if reading is :unrecoverable {
    @reported.add(address)
    @stats.losses += 1
  }

  reading
}

fn Plain.read(edit self, address: Int) -> Reading {
  reading = @visit(address)
  @stats.corrected_reads += Int(reading is :corrected(_))
  @stats.unrecoverable_reads += Int(reading is :unrecoverable)
  reading
}

fn Plain.copy_range(edit self, start: Int, end: Int, to: Int) -> Int {
  var readings = List<Reading>()
  for address in start..end { readings.push(@read(address)) }
  for offset, reading in readings {
    match reading {
      :clean(setting) | :corrected(setting) => @write(to + offset, setting)
      :unrecoverable => {
        @stats.losses += Int(not @reported.has(to + offset))
        @reported.add(to + offset)
      }
    }
  }

  readings.count(reading => reading is not :unrecoverable)
}

fn Plain.tick(edit self) -> Scrub {
  end = min(@cursor + @words_per_tick, @words.size)
  var scrub = Scrub { start: @cursor, end, repaired: 0, unrecoverable: 0 }
  for address in @cursor..end {
    was_waiting = @reported.has(address)
    reading = @visit(address)
    scrub.repaired += Int(reading is :corrected(_))
    scrub.unrecoverable += Int(reading is :unrecoverable)
    scrub.new += Int(reading is :unrecoverable and not was_waiting)
  }

  @cursor = end % @words.size
  @stats.scrub_repairs += scrub.repaired
  @stats.unrecoverable_visits += scrub.unrecoverable
  @stats.passes += Int(@cursor == 0)
  scrub
}

// Runs a control program on both memories, with fewer than `flips_below` flips before each tick.
fn compare(size: Size, words_per_tick: Size, flips_below: Int, seed: u64, makes_copies: Bool) {
  var memory = Memory.new(size, words_per_tick), rng = random.new(seed)
  var plain = Plain { words: List.filled(size, plain_encode(0)), words_per_tick }
  for _ in 0..3 * size.ceil_div(words_per_tick) {
    (target, setting) = (rng.below(size), rng.next())
    memory.write(target, setting)
    plain.write(target, setting)

    for _ in 0..rng.below(flips_below) {
      address = rng.below(size)
      bit: Bit = rng.below(72)
      memory.flip(address, bit)
      plain.words[address][bit] = not plain.words[address][bit]
    }

    if makes_copies {
      length = rng.below(min(size, 12) + 1)
      (start, to) = (rng.below(size - length + 1), rng.below(size - length + 1))
      end = start + length
      expect memory.copy_range(start, end, to) == plain.copy_range(start, end, to)
    }

    source = rng.below(size)
    expect memory.read(source) == plain.read(source)
    expect memory.tick() == plain.tick()
    expect memory.waiting() == plain.reported.size
  }

  for address in 0..size { expect memory.read(address) == plain.read(address) }
  expect memory.stats == plain.stats
}

type Several = Int where 1 <= it <= 70

test "the memory agrees with the plain one, however many bits flip" (
  size: Several,
  words_per_tick: Several,
  flips_below: Several,
  seed: u64,
) {
  for makes_copies in [false, true] {
    compare(size, words_per_tick, flips_below, seed, makes_copies)
  }
}

test "a larger memory agrees with the plain one when few bits flip" {
  compare(each(1000, 1003), each(1, 3, 8, 12, 64, 5000), each(2, 6), 2027, each(false, true))
}
