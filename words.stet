// The stored words, and the record of which ones have been reported as unrecoverable.
//
// Later flips can make a lost word's bits look correctable, or even clean, so the record is kept
// apart from them, where no flip reaches it.

import ./hamming { Bit, Reading, Word, encode }
import ./reports { Reports }

// The settings and their check bits are in separate lists, so that a word takes 9 bytes, not 16.
pub type Words {
  pub readonly values: List<u64>,
  pub readonly checks: List<u8>,
  pub readonly reports: Reports,
} where values.size == checks.size, reports.size == values.size

// Makes `size` words that hold 0.
pub fn Words.new(size: Size) -> Words {
  claim result.size() == size
  claim every at in 0..size {
    result.stored(at) == encode(0) and not result.is_reported(at)
  }

  blank = encode(0)
  Words {
    values: List.filled(size, blank.value),
    checks: List.filled(size, blank.check),
    reports: Reports.new(size),
  }
}

pub fn Words.size(self) -> Size { @values.size }

pub inline fn Words.peek(self, address: Size) -> Reading {
  require address < @size()

  claim result == @reading(address)

  if @reports.count != 0 and @reports.has(address) {
    :unrecoverable
  } else {
    @word(address).decode()
  }
}

// Stores a setting with fresh check bits, and ends any report of the word. Returns whether there
// was one.
pub inline fn Words.write(edit self, address: Size, setting: u64) -> Bool {
  require address < @size()

  claim @stored(address) == encode(setting) and not @is_reported(address)
  claim @differs_only_at(old self, address)

  @store_setting(address, setting)
  @reports.remove(address)
}

// Stores a setting with fresh check bits, and leaves the reports alone.
pub inline fn Words.store_setting(edit self, address: Size, setting: u64) {
  require address < @size()

  @store(address, encode(setting))
}

// Returns what `peek` would, and reports the word if it's unrecoverable. This always fetches the
// word's bit, which is quicker than `peek` and then `report` for a word that's known to be damaged.
pub inline fn Words.inspect(edit self, address: Size) -> Reading {
  require address < @size()

  claim result == (old self).reading(address)
    and @is_reported(address) == (result is :unrecoverable)
  claim @stored(address) == (old self).stored(address) and @differs_only_at(old self, address)

  if @reports.has(address) { return :unrecoverable }

  reading = @word(address).decode()
  if reading is :unrecoverable { _ = @report(address) }
  reading
}

// Returns false if the word had been reported already.
pub inline fn Words.report(edit self, address: Size) -> Bool {
  require address < @size()

  claim @stored(address) == (old self).stored(address) and @is_reported(address)
  claim @differs_only_at(old self, address)

  @reports.add(address)
}

pub inline fn Words.flip(edit self, address: Size, bit: Bit) {
  require address < @size()

  @store(address, @word(address).flipped(bit))
}

pub inline fn Words.word(self, address: Size) -> Word {
  require address < @size()

  Word { value: @values[address], check: @checks[address] }
}

inline fn Words.store(edit self, address: Size, word: Word) {
  require address < @size()

  @values[address] = word.value
  @checks[address] = word.check
}

// The claims here and in scan.stet use these definitions. definitions.stet has like ones for a
// whole memory, under the same names. They're kept apart, so that one slip can't change both.

pub spec fn Words.stored(self, address: Int) -> Word {
  Word { value: @values.get(address) else 0, check: @checks.get(address) else 0 }
}

pub spec fn Words.is_reported(self, address: Int) -> Bool { @reports.holds(address) }

pub spec fn Words.reading(self, address: Int) -> Reading {
  if @is_reported(address) { :unrecoverable } else { @stored(address).decode() }
}

pub spec fn Words.is_same_at(self, before: Words, address: Int) -> Bool {
  @stored(address) == before.stored(address)
    and @is_reported(address) == before.is_reported(address)
}

pub spec fn Words.differs_only_at(self, before: Words, address: Int) -> Bool {
  @size() == before.size()
    and every other in 0..@size() { other == address or @is_same_at(before, other) }
}

pub spec fn Words.is_clean(self, address: Int) -> Bool { @reading(address) is :clean(_) }

pub spec fn Words.correctable_in(self, start: Int, end: Int) -> Int {
  range_list(start, end).count(at => @reading(at) is :corrected(_))
}

pub spec fn Words.unrecoverable_in(self, start: Int, end: Int) -> Int {
  range_list(start, end).count(at => @reading(at) is :unrecoverable)
}

pub spec fn Words.is_scrubbed_from(self, before: Words, start: Int, end: Int) -> Bool {
  @size() == before.size() and every at in 0..@size() {
    if start <= at < end {
      match before.reading(at) {
        :clean(_) => @is_same_at(before, at)
        :corrected(setting) => @stored(at) == encode(setting) and not @is_reported(at)
        :unrecoverable => @stored(at) == before.stored(at) and @is_reported(at)
      }
    } else {
      @is_same_at(before, at)
    }
  }
}
