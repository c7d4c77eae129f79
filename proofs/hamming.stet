// Why the vector code in hamming.stet gets the right check bits, and the lemmas behind the
// guarantees at the end of that file.

part of hamming

// The plain way to get a value's check bits. The code is linear, so they're the xor of those of its
// bytes.
spec fn check_bits_by_table(value: u64) -> u8 {
  checks_of_byte[0][u8.wrap(value)]
    ^ checks_of_byte[1][u8.wrap(value >> 8)]
    ^ checks_of_byte[2][u8.wrap(value >> 16)]
    ^ checks_of_byte[3][u8.wrap(value >> 24)]
    ^ checks_of_byte[4][u8.wrap(value >> 32)]
    ^ checks_of_byte[5][u8.wrap(value >> 40)]
    ^ checks_of_byte[6][u8.wrap(value >> 48)]
    ^ checks_of_byte[7][u8.wrap(value >> 56)]
}

const checks_of_byte = make_checks_of_byte()

fn make_checks_of_byte() -> [[u8; 256]; 8] {
  var checks = [[u8(0); 256]; 8]
  for byte in 0..8 {
    for contents in 0..256 {
      for bit in 0..8 {
        if ((contents >> bit) & 1) == 1 { checks[byte][contents] ^= checks_of_bit(byte, bit) }
      }
    }
  }

  checks
}

type Lane = Int where 0 <= it < 8

spec fn half_of(value: u64, lane: Int) -> u32 {
  if lane % 2 == 0 { u32.wrap(value) } else { u32.wrap(value >> 32) }
}

// A parity, in the top bit.
spec fn parity(bits: u32) -> u32 { u32(bits.count_ones()) <<% 31 }

spec fn own_bits(value: u64, k: Lane) -> u32 { half_of(value, k) & own_masks[k] }
spec fn neighbor_bits(value: u64, k: Lane) -> u32 { half_of(value, k ^ 1) & neighbor_masks[k] }

spec fn lane_parity(value: u64, k: Lane) -> u32 {
  parity(own_bits(value, k) ^ neighbor_bits(value, k))
}

proof fn parity_is_linear(a: u32, b: u32) { claim parity(a ^ b) == parity(a) ^ parity(b) by bits }

proof fn lane_gives_check_bit(value: u64, k: Lane) {
  claim lane_parity(value, k) >> 31 == u32((check_bits_by_table(value) >> k) & 1)

  parity_is_linear(own_bits(value, k), neighbor_bits(value, k))
  halves_give_check_bit(value, k)
}

proof fn halves_give_check_bit(value: u64, k: Lane) {
  claim (parity(own_bits(value, k)) ^ parity(neighbor_bits(value, k))) >> 31
    == u32((check_bits_by_table(value) >> k) & 1) by bits
}

proof fn lanes_give_check_bits(value: u64, parities: [u32; 8]) {
  require every k in 0..8 { parities[k] == lane_parity(value, k) }

  claim top_bits(parities) == check_bits_by_table(value)

  prove every k in 0..8 {
    (top_bits(parities) >> k) & 1 == (check_bits_by_table(value) >> k) & 1
  } by {
    lane_gives_check_bit(value, k)
  }
}

// The syndrome that this bit causes if it's the only one to flip.
spec fn syndrome_of(bit: Bit) -> u8 {
  if bit < value_bits { checks_of_bit(bit / 8, bit % 8) } else { u8(1) << (bit - value_bits) }
}

proof fn flip_adds_its_syndrome(word: Word, bit: Bit) {
  claim word.flipped(bit).syndrome() == word.syndrome() ^ syndrome_of(bit)

  // The code is linear, so a flip adds the syndrome of its mask.
  mask_has_its_syndrome(bit)
}

proof fn mask_has_its_syndrome(bit: Bit) {
  claim check_bits_by_table(flip_masks[bit].value) ^ flip_masks[bit].check
    == syndrome_of(bit) by bits
}

proof fn syndrome_names_its_bit(bit: Bit) {
  claim syndrome_of(bit) != 0 and flipped_bit_of[syndrome_of(bit)] == some(bit)
}

proof fn two_syndromes_name_no_bit(first: Bit, second: Bit) {
  require first != second

  claim syndrome_of(first) != syndrome_of(second) by bits
  claim flipped_bit_of[syndrome_of(first) ^ syndrome_of(second)] is none

  prove (syndrome_of(first) ^ syndrome_of(second)).count_ones() % 2 == 0 by bits

  even_syndrome_names_no_bit(syndrome_of(first) ^ syndrome_of(second))
}

proof fn even_syndrome_names_no_bit(syndrome: u8) {
  claim if syndrome.count_ones() % 2 == 0 { flipped_bit_of[syndrome] is none }
}

proof fn unnamed_syndrome_is_unrecoverable(word: Word) {
  claim if word.syndrome() != 0 and flipped_bit_of[word.syndrome()] is none {
    word.decode() == :unrecoverable
  }
}
