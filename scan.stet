// Finds and repairs the damaged words in a range. Nearly every word is clean, so the scrubber's
// time goes in finding that out, and this checks a block of eight at once with vector instructions.
//
// A bit's position is its byte's position plus its own number in that byte. So the same two
// 16-entry tables summarize every byte, and a mask then puts in each byte's position.

part proofs/scan

import ./hamming { Word, byte_positions, encode }
import ./reports { has_bit }
import ./words { Words }

const lanes = 8

// A byte's summary is the xor of those of its set bits. Bits 0 to 2 are the bit's number, bits 3
// to 6 are all set, and bit 7 is its last check bit if its byte's position has an even count of
// ones.
fn summary_of_bit(bit: u8) -> u8 {
  bit | if bit.count_ones() % 2 == 0 { 0xf8 } else { 0x78 }
}

fn summaries_of_four_bits(first_bit: u8) -> [u8; 16] {
  require first_bit <= 4

  var summaries = [u8(0); 16]
  for contents in 0..16 {
    for bit in 0..4 {
      if ((contents >> bit) & 1) == 1 { summaries[contents] ^= summary_of_bit(first_bit + u8(bit)) }
    }
  }

  summaries
}

const low_summaries = summaries_of_four_bits(0)
const high_summaries = summaries_of_four_bits(4)

// Of bits 3 to 6 of each summary, this keeps those that are set in its byte's position.
const position_mask: u64 = byte_positions.load_le64(0) | 0x8787_8787_8787_8787

// Only the last byte's position has an odd count of ones. Its bit 7 is put right by its bit 6,
// which is the byte's parity.
const odd_position_mask: u64 = 0x80 << 56

// Returns a bit for each of the eight words from `at` on, which is set if the word isn't clean. One
// that has been reported never is.
inline fn damage_in_block(words: Words, at: Size) -> u8 {
  require at + lanes <= words.size()

  claim every k in 0..lanes { has_bit(result, k) != words.is_clean(at + k) }

  var block = [u64(0); lanes], syndromes = [u64(0); lanes]
  for k in 0..lanes { block[k] = words.values[at + k] }
  summaries = summarize(block)
  for k in 0..lanes {
    syndromes[k] = check_bits_from(summaries[k]) ^ u64(words.checks[at + k])
  }

  prove every k in 0..lanes {
    ((syndromes[k] & 0xff) == 0) == (words.stored(at + k).decode() is :clean(_))
  } by {
    summaries_give_syndrome(words.stored(at + k))
  }

  nonzero_low_bytes(syndromes) | words.reports.in_block(at)
}

// Returns a bit for each lane, which is set if the lane's lowest byte isn't zero.
inline fn nonzero_low_bytes(row: [u64; lanes]) -> u8 {
  claim every k in 0..lanes { has_bit(result, k) == ((row[k] & 0xff) != 0) } by bits

  var mask: u8 = 0
  for k in 0..lanes {
    mask |= if (row[k] & 0xff) != 0 { u8(1) << k } else { 0 }
  }

  mask
}

// Replaces each byte of each value with its summary.
inline fn summarize(block: [u64; lanes]) -> [u64; lanes] {
  claim every k in 0..lanes { result[k] == summaries_of(block[k]) } by bits

  var bytes = [u8(0); 8 * lanes], summaries = [u64(0); lanes]
  for k in 0..lanes { bytes.store_le64(8 * k, block[k]) }
  for k in 0..8 * lanes {
    bytes[k] = low_summaries[bytes[k] & 15] ^ high_summaries[bytes[k] >> 4]
  }

  for k in 0..lanes { summaries[k] = bytes.load_le64(8 * k) }
  summaries
}

// Combines the summaries of a value's eight bytes. Only the result's lowest byte means anything.
inline fn check_bits_from(summaries: u64) -> u64 {
  var sum = (summaries & position_mask) ^ ((summaries <<% 1) & odd_position_mask)
  sum ^= sum >> 32
  sum ^= sum >> 16
  sum ^ (sum >> 8)
}

// Passes over clean blocks from `start`, and returns where it stopped. If that's `end` or beyond,
// there's nothing to repair. The last block may reach past `end`, so that a range of any length is
// as quick as whole blocks are.
pub inline fn skip_clean_blocks(words: Words, start: Size, end: Size) -> Size {
  require start <= end <= words.size()

  claim start <= result <= min(end + lanes, words.size())
  claim every address in start..result { words.is_clean(address) }

  // It only stops short at a block that has a damaged word, or that the memory is too small to
  // fill. Stopping sooner would give the same answers, but slowly.
  claim if result < end and result + lanes <= words.size() {
    any address in result..result + lanes { not words.is_clean(address) }
  }

  // It stops at the start of a block, and doesn't go on past the one that holds the end.
  claim (result - start) % lanes == 0 and (result < end + lanes or start == end)

  // It checks each block that it passes once, and then at most the one that it stops at.
  claim lanes * damage_in_block.calls.size
    <= result - start + lanes * Int(result < end or start == end)
  claim terminates

  var at = start
  while at + lanes <= words.size() and damage_in_block(words, at) == 0 {
    invariant lanes * damage_in_block.calls.size == at - start

    at += lanes
    if at >= end { break }
  }

  at
}

// How many words had one flip, and how many are unrecoverable.
pub data Found { repaired: Size = 0, unrecoverable: Size = 0 }

// Repairs each word in `start..end` that has one flip, and reports each that's unrecoverable.
pub simd fn scrub(edit words: Words, start: Size, end: Size) -> Found {
  require start <= end <= words.size()

  claim words.is_scrubbed_from(old words, start, end)
  claim result.counts(old words, start, end)
  claim lanes * damage_in_block.calls.size < end - start + lanes
  claim max(Words.inspect.calls.size, Word.decode.calls.size)
    <= result.most_decoded(words.size(), start, end)
  claim terminates

  var found = Found {}
  for block in start..end by lanes {
    invariant words.is_scrubbed_from(old words, start, min(block, end))
    invariant found.counts(old words, start, min(block, end))
    invariant lanes * damage_in_block.calls.size <= block - start
    invariant max(Words.inspect.calls.size, Word.decode.calls.size)
      <= found.most_decoded(words.size(), start, min(block, end))

    // The memory's last few words don't fill a block, so each of them is a suspect.
    var suspects: u8 = 0xff
    if block + lanes <= words.size() { suspects = damage_in_block(words, block) }

    spec var next = block
    while suspects != 0 {
      invariant block <= next <= min(block + lanes, end)
      invariant words.is_scrubbed_from(old words, start, next)
      invariant found.counts(old words, start, next)
      invariant max(Words.inspect.calls.size, Word.decode.calls.size)
        <= found.most_decoded(words.size(), start, next)
      invariant every at in next..block + lanes {
        if has_bit(suspects, at - block) and block + lanes <= words.size() {
          not (old words).is_clean(at)
        }
      }

      invariant every at in block..next { not has_bit(suspects, at - block) }
      invariant every at in next..min(block + lanes, end) {
        has_bit(suspects, at - block) or (old words).is_clean(at)
      }

      decreases suspects

      proof lowest_bit_comes_first(suspects)
      address = block + suspects.trailing_zeros()
      if address >= end { break }
      proof clean_end_adds_nothing(old words, start, next, address)
      suspects &= suspects - 1
      spec next = address + 1
      match words.inspect(address) {
        :clean(_) => {}
        :corrected(setting) => {
          words.store_setting(address, setting)
          found.repaired += 1
        }
        :unrecoverable => found.unrecoverable += 1
      }
    }

    proof clean_end_adds_nothing(old words, start, next, min(block + lanes, end))
  }

  found
}

// The claims above use these definitions, and those in words.stet.

// A word is only decoded by itself if it's damaged, or too near the memory's end to start a block.
pub spec fn Found.most_decoded(self, size: Int, start: Int, end: Int) -> Int {
  min(end - start, @repaired + @unrecoverable + max(end + lanes - 1 - size, 0))
}

// These are exactly the numbers of damaged words in `start..end`.
pub spec fn Found.counts(self, words: Words, start: Int, end: Int) -> Bool {
  @repaired == words.correctable_in(start, end)
    and @unrecoverable == words.unrecoverable_in(start, end)
    and @repaired + @unrecoverable <= end - start
}
