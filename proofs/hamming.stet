// The lemmas behind the guarantees at the end of hamming.stet.

part of hamming

// The syndrome that this bit causes if it's the only one to flip.
spec fn syndrome_of(bit: Bit) -> u8 {
  if bit < value_bits { checks_of_bit(bit / 8, bit % 8) } else { u8(1) << (bit - value_bits) }
}

proof fn flip_adds_its_syndrome(word: Word, bit: Bit) {
  claim word.flipped(bit).syndrome() == word.syndrome() ^ syndrome_of(bit) by bits
}

proof fn syndrome_names_its_bit(bit: Bit) {
  claim syndrome_of(bit) != 0 and flipped_bit_of[syndrome_of(bit)] == some(bit)
}

proof fn two_syndromes_name_no_bit(first: Bit, second: Bit) {
  require first != second

  claim syndrome_of(first) != syndrome_of(second) by bits
  claim flipped_bit_of[syndrome_of(first) ^ syndrome_of(second)] is none

  prove (syndrome_of(first) ^ syndrome_of(second)).count_ones() % 2 == 0 by bits

  even_syndrome_names_no_bit(syndrome_of(first) ^ syndrome_of(second))
}

proof fn even_syndrome_names_no_bit(syndrome: u8) {
  claim if syndrome.count_ones() % 2 == 0 { flipped_bit_of[syndrome] is none }
}

proof fn flip_is_undone(word: Word, bit: Bit) { claim word.flipped(bit).flipped(bit) == word }
