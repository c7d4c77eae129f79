// Lemmas for scan.stet: why its vector code works out the same check bits as `encode`, why it meets
// a block's suspects in order, and why its counts can leave out clean words.

part of scan

type Shift = Int where 0 <= it < 64

spec fn summary_at(value: u64, shift: Shift) -> u64 {
  byte = u8.wrap(value >> shift)
  u64(low_summaries[byte & 15] ^ high_summaries[byte >> 4]) <<% shift
}

spec fn summaries_of(value: u64) -> u64 {
  summary_at(value, 0)
    | summary_at(value, 8)
    | summary_at(value, 16)
    | summary_at(value, 24)
    | summary_at(value, 32)
    | summary_at(value, 40)
    | summary_at(value, 48)
    | summary_at(value, 56)
}

proof fn summaries_give_check_bits(value: u64) {
  claim u8.wrap(check_bits_from(summaries_of(value))) == encode(value).check
}

proof fn summaries_give_syndrome(word: Word) {
  claim (((check_bits_from(summaries_of(word.value)) ^ u64(word.check)) & 0xff) == 0)
    == (word.decode() is :clean(_))

  summaries_give_check_bits(word.value)
  low_bytes_cancel(check_bits_from(summaries_of(word.value)), word.check)
}

proof fn low_bytes_cancel(sum: u64, check: u8) {
  claim (((sum ^ u64(check)) & 0xff) == 0) == (u8.wrap(sum) == check) by bits
}

proof fn lowest_bit_comes_first(mask: u8) {
  require mask != 0

  claim mask.trailing_zeros() < lanes and has_bit(mask, mask.trailing_zeros())
  claim every k in 0..lanes {
    if k < mask.trailing_zeros() { not has_bit(mask, k) }
  }

  claim every k in 0..lanes {
    has_bit(mask & (mask - 1), k) == (k > mask.trailing_zeros() and has_bit(mask, k))
  }
}

proof fn clean_end_adds_nothing(words: Words, start: Int, middle: Int, end: Int) {
  require start <= middle <= end, every at in middle..end { words.is_clean(at) }

  claim words.correctable_in(start, end) == words.correctable_in(start, middle)
  claim words.unrecoverable_in(start, end) == words.unrecoverable_in(start, middle)
}

pub proof fn clean_start_adds_nothing(words: Words, start: Int, middle: Int, end: Int) {
  require start <= middle <= end, every at in start..middle { words.is_clean(at) }

  decreases end - middle

  claim words.correctable_in(start, end) == words.correctable_in(middle, end)
  claim words.unrecoverable_in(start, end) == words.unrecoverable_in(middle, end)

  // By induction on the words after the clean ones.
  if middle == end {
    clean_end_adds_nothing(words, start, start, end)
  } else {
    clean_start_adds_nothing(words, start, middle, end - 1)
  }
}
