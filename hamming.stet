// The extended Hamming (72, 64) code, for one word at a time.
//
// Each bit has a position from 0 to 127, as in Hamming's (127, 120) code. Check bits 0 to 6 stand
// at the powers of two, and make the xor of the positions of all the set bits zero. Check bit 7
// stands at 0, and makes the number of set bits even.

part proofs/hamming

import cpu/simd512

pub const value_bits = 64
pub const word_bits = 72

// Bits 0 to 63 are the value's, from its lowest. Bits 64 to 71 are the check bits.
pub type Bit = Int where 0 <= it < word_bits

// A value and its check bits, as they're stored. Any of them may have flipped.
pub data Word { value: u64, check: u8 }

// `decode` calls a word unrecoverable if no one flip explains its bits, as when two have flipped. A
// memory also gives that answer for a waiting word, even one whose bits are all right.
pub type Reading =
  | clean(u64)      // No bit had flipped.
  | corrected(u64)  // One bit had flipped, and this is the value from before it did.
  | unrecoverable   // The value is lost.

// Each byte of the value takes eight positions in a row, from one of these. Each has two or more
// bits set, which keeps the value's bits off the check bits' positions.
pub const byte_positions: [u8; 8] = [24, 40, 48, 72, 80, 96, 120, 56]

// The check bits that a value with only this bit set would have: its position, and a top bit that
// makes the count of set bits even.
fn checks_of_bit(byte: Int, bit: Int) -> u8 {
  require 0 <= byte < 8, 0 <= bit < 8

  position = byte_positions[byte] | u8(bit)
  if position.count_ones() % 2 == 0 { position | 0x80 } else { position }
}

// Each check bit is the parity of some of the value's bits. These are the ones in its low half (0)
// or its high half (1).
fn covered_by(check: Int, half: Int) -> u32 {
  require 0 <= check < 8, 0 <= half < 2

  var mask: u32 = 0
  for bit in 0..32 {
    mask |= u32((checks_of_bit(4 * half + bit / 8, bit % 8) >> check) & 1) << bit
  }

  mask
}

// Lane k of a vector works out check bit k. The even lanes hold the value's low half and the odd
// ones its high half, so each lane has a mask for its own half and one for its neighbor's.
const own_masks = make_masks(0)
const neighbor_masks = make_masks(1)

fn make_masks(first_half: Int) -> [u32; 8] {
  require 0 <= first_half < 2

  var masks = [u32(0); 8]
  for k in 0..8 { masks[k] = covered_by(k, (first_half + k) % 2) }
  masks
}

// For each syndrome, the one bit whose flip would cause it, if there is one.
const flipped_bit_of = make_flipped_bit_of()

fn make_flipped_bit_of() -> [Bit?; 256] {
  var bits: [Bit?; 256] = [none; 256]
  for bit in 0..word_bits { bits[encode(0).flipped(bit).syndrome()] = bit }
  bits
}

// This is seven instructions with AVX-512. The fewer there are, the further the processor can run
// ahead of a read that's waiting for memory, and the more reads it overlaps.
inline fn check_bits(value: u64) -> u8 {
  claim result == check_bits_by_table(value)

  simd512.enable()
  halves = spread_halves(value)
  var parities = [u32(0); 8]
  for k in 0..8 {
    invariant every j in 0..k { parities[j] == lane_parity(value, j) }

    covered = (halves[k] & own_masks[k]) ^ (halves[k ^ 1] & neighbor_masks[k])
    parities[k] = u32(covered.count_ones()) <<% 31
  }

  proof lanes_give_check_bits(value, parities)
  top_bits(parities)
}

// The value's low half in each even lane, and its high half in each odd one.
inline fn spread_halves(value: u64) -> [u32; 8] {
  claim every k in 0..8 { result[k] == half_of(value, k) } by bits

  var copies = [u64(0); 4], bytes = [u8(0); 32], halves = [u32(0); 8]
  for k in 0..4 { copies[k] = value }
  for k in 0..4 { bytes.store_le64(8 * k, copies[k]) }
  for k in 0..8 { halves[k] = bytes.load_le32(4 * k) }
  halves
}

// Gathers the top bit of each lane, which takes one instruction.
inline fn top_bits(lanes: [u32; 8]) -> u8 {
  claim every k in 0..8 { u32((result >> k) & 1) == lanes[k] >> 31 } by bits

  var bits: u8 = 0
  for k in 0..8 {
    bits |= if i32.wrap(lanes[k]) < 0 { u8(1) << k } else { 0 }
  }

  bits
}

pub inline fn encode(value: u64) -> Word { Word { value, check: check_bits(value) } }

pub fn Word.flipped(self, bit: Bit) -> Word {
  claim every other: Bit { result.is_set(other) == (@is_set(other) != (other == bit)) } by bits

  mask = flip_masks[bit]
  Word { value: @value ^ mask.value, check: @check ^ mask.check }
}

// For each bit, the word that has only that one set. A shift would do, but in vector code the
// compiler unrolls a loop whose counter ends up in a shift, and that includes a caller's loops.
const flip_masks = make_flip_masks()

fn make_flip_masks() -> [Word; word_bits] {
  var masks = [Word { value: 0, check: 0 }; word_bits]
  for bit in 0..value_bits { masks[bit].value = u64(1) << bit }
  for bit in value_bits..word_bits { masks[bit].check = u8(1) << (bit - value_bits) }
  masks
}

pub spec fn Word.is_set(self, bit: Bit) -> Bool {
  if bit < value_bits {
    ((@value >> bit) & 1) == 1
  } else {
    ((@check >> (bit - value_bits)) & 1) == 1
  }
}

// The check bits that disagree with the value. One flip leaves an odd number of them, and two leave
// an even number that isn't zero.
pub inline fn Word.syndrome(self) -> u8 { check_bits(@value) ^ @check }

pub inline fn Word.decode(self) -> Reading {
  // Calling `syndrome` too would make a peek too long to be inlined in a caller's loop.
  check = check_bits(@value)
  if check == @check { return :clean(@value) }

  bit = flipped_bit_of[check ^ @check] else return :unrecoverable
  :corrected(@flipped(bit).value)
}

// What the code guarantees, for every value and every choice of bits.

pub proof fn no_flip_is_clean(value: u64) { claim encode(value).decode() == :clean(value) }

pub proof fn one_flip_is_corrected(value: u64, bit: Bit) {
  claim encode(value).flipped(bit).decode() == :corrected(value)

  // The flip adds its own syndrome to a clean word's zero, and that syndrome names its bit.
  flip_adds_its_syndrome(encode(value), bit)
  syndrome_names_its_bit(bit)
  prove encode(value).syndrome() == 0
  prove encode(value).flipped(bit).syndrome() == syndrome_of(bit)
}

pub proof fn two_flips_are_detected(value: u64, first: Bit, second: Bit) {
  require first != second

  claim encode(value).flipped(first).flipped(second).decode() == :unrecoverable

  // Each flip adds its own syndrome, and the sum of two is neither zero nor any one bit's.
  flip_adds_its_syndrome(encode(value), first)
  flip_adds_its_syndrome(encode(value).flipped(first), second)
  two_syndromes_name_no_bit(first, second)
  prove encode(value).syndrome() == 0
  prove encode(value).flipped(first).syndrome() == syndrome_of(first)
  prove syndrome_of(first) ^ syndrome_of(second) != 0
  unnamed_syndrome_is_unrecoverable(encode(value).flipped(first).flipped(second))
}
