// The set of addresses whose words have been reported as unrecoverable, and not written since.

part proofs/reports

pub type Reports {
  // The number of addresses, reported or not.
  pub readonly size: Size,
  // A bit for each address, from each byte's lowest. The last byte may be spare, so that any eight
  // addresses' bits can be loaded as two bytes.
  bits: List<u8>,
  // How many are set. It's usually 0, and then the bits needn't be fetched from memory.
  pub readonly count: Size = 0,
} where bits.size == size / 8 + 1
  claim @count == bits_set(@bits, @size)

pub fn Reports.new(size: Size) -> Reports {
  claim result.size == size and every at in 0..size { not result.holds(at) }

  Reports { size, bits: List.filled(size / 8 + 1, u8(0)) }
}

pub inline fn Reports.has(self, address: Size) -> Bool {
  require address < @size

  claim result == @holds(address)

  (@bits[address / 8] & bit_masks[address % 8]) != 0
}

// Returns false if the address was already there.
pub inline fn Reports.add(edit self, address: Size) -> Bool {
  require address < @size

  claim @holds(address) and @differs_only_at(old self, address)
  claim result == not (old self).holds(address) and @count == old @count + Int(result)

  if @has(address) { return false }

  @bits[address / 8] |= bit_masks[address % 8]
  proof one_more_bit(old @bits, @bits, address, @size)
  @count += 1
  true
}

// Returns false if the address wasn't there.
pub inline fn Reports.remove(edit self, address: Size) -> Bool {
  require address < @size

  claim not @holds(address) and @differs_only_at(old self, address)
  claim result == (old self).holds(address) and @count == old @count - Int(result)

  if @count == 0 or not @has(address) { return false }

  @bits[address / 8] &= ~bit_masks[address % 8]
  proof one_more_bit(@bits, old @bits, address, @size)
  @count -= 1
  true
}

// Returns a bit for each of the eight addresses from `at` on, which is set if it has been reported.
pub inline fn Reports.in_block(self, at: Size) -> u8 {
  require at + 8 <= @size

  claim every k in 0..8 { has_bit(result, k) == @holds(at + k) }

  proof each_bit_is_counted(@bits, @size)
  if @count == 0 { return 0 }

  eight_bits_from(@bits.load_le16(at / 8), at % 8)
}

inline fn eight_bits_from(bits: u16, first: Size) -> u8 {
  require first < 8

  claim result == u8.wrap(bits >> first) by bits

  u8.wrap((u32(bits) * bit_masks[7 - first]) >> 7)
}

// These stand in for shifts by an address, which would make the compiler unroll a caller's loops.
const bit_masks: [u8; 8] = [1, 2, 4, 8, 16, 32, 64, 128]

pub spec fn has_bit(mask: u8, k: Int) -> Bool { 0 <= k < 8 and ((mask >> k) & 1) == 1 }

pub spec fn Reports.holds(self, address: Int) -> Bool { is_set(@bits, address) }

pub spec fn Reports.differs_only_at(self, before: Reports, address: Int) -> Bool {
  @size == before.size
    and every other in 0..@size { other == address or @holds(other) == before.holds(other) }
}

spec fn is_set(bytes: [u8], at: Int) -> Bool { has_bit(bytes.get(at / 8) else 0, at % 8) }

spec fn bits_set(bytes: [u8], end: Int) -> Int { range_list(0, end).count(at => is_set(bytes, at)) }
