// Why the vector code in scan.stet works out the same check bits as `encode`.

part of scan

type Shift = Int where 0 <= it < 64

spec fn summary_at(value: u64, shift: Shift) -> u64 {
  byte = u8.wrap(value >> shift)
  u64(low_summaries[byte & 15] ^ high_summaries[byte >> 4]) <<% shift
}

spec fn summaries_of(value: u64) -> u64 {
  summary_at(value, 0)
    | summary_at(value, 8)
    | summary_at(value, 16)
    | summary_at(value, 24)
    | summary_at(value, 32)
    | summary_at(value, 40)
    | summary_at(value, 48)
    | summary_at(value, 56)
}

pub proof fn summaries_give_check_bits(value: u64) {
  tested claim u8.wrap(check_bits_from(summaries_of(value))) == encode(value).check
}
