// The stored words, and the record of which ones have been reported as unrecoverable.
//
// Later flips can make a lost word's bits look correctable, or even clean, so the record is kept
// apart from them, where no flip reaches it.

part proofs/words

import ./hamming { Bit, Reading, Word, encode }

// The settings and their check bits are in separate lists, so that a word takes 9 bytes, not 16.
pub type Words {
  pub readonly values: List<u64>,
  pub readonly checks: List<u8>,
  // A bit for each word, from each byte's lowest. The last byte may be spare, so that any eight
  // words' bits can be loaded as two bytes.
  reports: List<u8>,
  // How many are set. It's usually 0, and then the bits needn't be fetched from memory.
  report_count: Int = 0,
} where values.size == checks.size, reports.size == values.size / 8 + 1
  claim @report_count == bits_set(@reports, @values.size)

// Makes `size` words that hold 0.
pub fn Words.new(size: Size) -> Words {
  claim result.size() == size
  claim every at in 0..size {
    result.stored(at) == encode(0) and not result.is_reported(at)
  }

  blank = encode(0)
  Words {
    values: List.filled(size, blank.value),
    checks: List.filled(size, blank.check),
    reports: List.filled(size / 8 + 1, u8(0)),
  }
}

pub fn Words.size(self) -> Size { @values.size }

pub inline fn Words.peek(self, address: Size) -> Reading {
  require address < @size()

  claim result == @reading(address)

  if @report_count != 0 and @has_report(address) { :unrecoverable } else { @word(address).decode() }
}

// Stores a setting with fresh check bits, and ends any report of the word.
pub inline fn Words.write(edit self, address: Size, setting: u64) {
  require address < @size()

  claim @stored(address) == encode(setting) and not @is_reported(address)
  claim @differs_only_at(old self, address)

  @store(address, encode(setting))

  if @report_count != 0 and @has_report(address) {
    @reports[address / 8] &= ~bit_masks[address % 8]
    proof one_more_bit(@reports, old @reports, address, @values.size)
    @report_count -= 1
  }
}

// Returns what `peek` would, and reports the word if it's unrecoverable. This always fetches the
// word's bit, which is quicker than `peek` and then `report` for a word that's known to be damaged.
pub inline fn Words.inspect(edit self, address: Size) -> Reading {
  require address < @size()

  claim result == (old self).reading(address)
    and @is_reported(address) == (result is :unrecoverable)
  claim @stored(address) == (old self).stored(address) and @differs_only_at(old self, address)

  if @has_report(address) { return :unrecoverable }

  reading = @word(address).decode()
  if reading is :unrecoverable { @report(address) }
  reading
}

pub inline fn Words.report(edit self, address: Size) {
  require address < @size()

  claim @stored(address) == (old self).stored(address) and @is_reported(address)
  claim @differs_only_at(old self, address)

  if not @has_report(address) {
    @reports[address / 8] |= bit_masks[address % 8]
    proof one_more_bit(old @reports, @reports, address, @values.size)
    @report_count += 1
  }
}

pub inline fn Words.flip(edit self, address: Size, bit: Bit) {
  require address < @size()

  @store(address, @word(address).flipped(bit))
}

// Returns a bit for each of the eight words from `at` on, which is set if it has been reported.
pub inline fn Words.reports_in_block(self, at: Size) -> u8 {
  require at + 8 <= @size()

  claim every k in 0..8 { has_bit(result, k) == @is_reported(at + k) }

  proof each_bit_is_counted(@reports, @values.size)
  if @report_count == 0 { return 0 }

  eight_bits_from(@reports.load_le16(at / 8), at % 8)
}

inline fn eight_bits_from(bits: u16, first: Size) -> u8 {
  require first < 8

  claim result == u8.wrap(bits >> first) by bits

  u8.wrap((u32(bits) * bit_masks[7 - first]) >> 7)
}

inline fn Words.has_report(self, address: Size) -> Bool {
  require address < @size()

  claim result == @is_reported(address)

  (@reports[address / 8] & bit_masks[address % 8]) != 0
}

// These stand in for shifts by an address, which would make the compiler unroll a caller's loops.
const bit_masks: [u8; 8] = [1, 2, 4, 8, 16, 32, 64, 128]

pub inline fn Words.word(self, address: Size) -> Word {
  require address < @size()

  Word { value: @values[address], check: @checks[address] }
}

inline fn Words.store(edit self, address: Size, word: Word) {
  require address < @size()

  @values[address] = word.value
  @checks[address] = word.check
}

pub spec fn has_bit(mask: u8, k: Int) -> Bool { 0 <= k < 8 and ((mask >> k) & 1) == 1 }

pub spec fn Words.stored(self, address: Int) -> Word {
  Word { value: @values.get(address) else 0, check: @checks.get(address) else 0 }
}

pub spec fn Words.is_reported(self, address: Int) -> Bool { is_set(@reports, address) }

spec fn is_set(bytes: [u8], at: Int) -> Bool { has_bit(bytes.get(at / 8) else 0, at % 8) }

spec fn bits_set(bytes: [u8], end: Int) -> Int { range_list(0, end).count(at => is_set(bytes, at)) }
