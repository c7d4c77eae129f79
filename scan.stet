// Finds the next word that the scrubber has to look at. Nearly every word is clean, so this is
// where its time goes, and it checks four words at once with vector instructions.
//
// A bit's position is its byte's position plus its own number in that byte. So the same two
// 16-entry tables summarize every byte, and a mask then puts in each byte's position.

part proofs/scan

import ./hamming { Word, byte_positions, encode }

const lanes = 4

// A byte's summary is the xor of those of its set bits. Bits 0 to 2 are the bit's number, bits 3
// to 6 are all set, and bit 7 is its last check bit if its byte's position has an even count of
// ones.
fn summary_of_bit(bit: u8) -> u8 {
  bit | if bit.count_ones() % 2 == 0 { 0xf8 } else { 0x78 }
}

fn summaries_of_four_bits(first_bit: u8) -> [u8; 16] {
  require first_bit <= 4

  var summaries = [u8(0); 16]
  for contents in 0..16 {
    for bit in 0..4 {
      if ((contents >> bit) & 1) == 1 { summaries[contents] ^= summary_of_bit(first_bit + u8(bit)) }
    }
  }

  summaries
}

const low_summaries = summaries_of_four_bits(0)
const high_summaries = summaries_of_four_bits(4)

// Of bits 3 to 6 of each summary, this keeps those that are set in its byte's position.
const position_mask: u64 = byte_positions.load_le64(0) | 0x8787_8787_8787_8787

// Only the last byte's position has an odd count of ones. Its bit 7 is put right by its bit 6,
// which is the byte's parity.
const odd_position_mask: u64 = 0x80 << 56

// Whether the four words from `at` on are all clean.
inline fn block_is_clean(values: [u64], checks: [u8], at: Size) -> Bool {
  require values.size == checks.size, at + lanes <= values.size

  claim result == every k in 0..lanes { is_clean(values, checks, at + k) }

  var block = [u64(0); lanes], sums = [u64(0); lanes]
  for k in 0..lanes { block[k] = values[at + k] }
  summaries = summarize(block)
  for k in 0..lanes {
    sums[k] = check_bits_from(summaries[k]) ^ u64(checks[at + k])
  }

  prove every k in 0..lanes { (sums[k] == 0) == is_clean(values, checks, at + k) } by {
    summaries_give_check_bits(values[at + k])
  }

  var syndromes: u64 = 0
  for k in 0..lanes { syndromes |= sums[k] }
  syndromes == 0
}

// Replaces each byte of each value with its summary.
inline fn summarize(block: [u64; lanes]) -> [u64; lanes] {
  claim every k in 0..lanes { result[k] == summaries_of(block[k]) } by bits

  var bytes = [u8(0); 8 * lanes], summaries = [u64(0); lanes]
  for k in 0..lanes { bytes.store_le64(8 * k, block[k]) }
  for k in 0..8 * lanes {
    bytes[k] = low_summaries[bytes[k] & 15] ^ high_summaries[bytes[k] >> 4]
  }

  for k in 0..lanes { summaries[k] = bytes.load_le64(8 * k) }
  summaries
}

// Combines the summaries of a value's eight bytes.
inline fn check_bits_from(summaries: u64) -> u64 {
  var sum = (summaries & position_mask) ^ ((summaries <<% 1) & odd_position_mask)
  sum ^= sum >> 32
  sum ^= sum >> 16
  (sum ^ (sum >> 8)) & 0xff
}

// Returns the first address in `start..end` whose word isn't clean, or else `end`.
pub simd fn next_damaged(values: [u64], checks: [u8], start: Size, end: Size) -> Size {
  require values.size == checks.size, start <= end <= values.size

  claim start <= result <= end
  claim every address in start..result { is_clean(values, checks, address) }
  claim result == end or not is_clean(values, checks, result)
  claim terminates

  var at = start
  while at + lanes <= end and block_is_clean(values, checks, at) { at += lanes }
  while at < end and Word { value: values[at], check: checks[at] }.syndrome() == 0 { at += 1 }
  at
}

pub spec fn is_clean(values: [u64], checks: [u8], address: Int) -> Bool {
  0 <= address < values.size
    and address < checks.size
    and Word { value: values[address], check: checks[address] }.syndrome() == 0
}
