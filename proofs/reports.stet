// Why the counts in reports.stet are right.

part of reports

proof fn one_more_bit(fewer: [u8], more: [u8], extra: Int, start: Int, end: Int) {
  require is_set(more, extra) and not is_set(fewer, extra)
  require every at in start..end { at == extra or is_set(more, at) == is_set(fewer, at) }

  decreases max(end - start, 0)

  claim bits_set(more, start, end) == bits_set(fewer, start, end) + Int(start <= extra < end)

  if start < end { one_more_bit(fewer, more, extra, start, end - 1) }
}

proof fn Tally.one_more_in_its_group(self, fewer: [u8], more: [u8], extra: Size) {
  require is_set(more, extra) and not is_set(fewer, extra)
  require every at in 0..@counts.size * span {
    at == extra or is_set(more, at) == is_set(fewer, at)
  }

  claim every group in 0..@counts.size {
    bits_set(more, group * span, (group + 1) * span)
      == bits_set(fewer, group * span, (group + 1) * span) + Int(group == extra / span)
  } by {
    one_more_bit(fewer, more, extra, group * span, (group + 1) * span)
  }
}

proof fn each_bit_is_counted(bytes: [u8], start: Int, end: Int) {
  claim every at in start..end {
    if is_set(bytes, at) { bits_set(bytes, start, end) > 0 }
  }
}

proof fn counts_add(bytes: [u8], start: Int, middle: Int, end: Int) {
  require start <= middle <= end

  decreases end - middle

  claim bits_set(bytes, start, end) == bits_set(bytes, start, middle) + bits_set(bytes, middle, end)

  if middle < end { counts_add(bytes, start, middle, end - 1) }
}

proof fn Tally.groups_add_up(self, bytes: [u8], first: Int, end: Int) {
  require @is_tally_of(bytes), 0 <= first <= end <= @counts.size

  decreases end - first

  claim @total(first, end) == bits_set(bytes, first * span, end * span)
  claim every group in first..end { @counts[group] <= span }

  if first < end {
    @groups_add_up(bytes, first, end - 1)
    counts_add(bytes, first * span, (end - 1) * span, end * span)
  }
}

proof fn Tally.empty_group_has_none(self, bytes: [u8], address: Size) {
  spec group = address / span

  require @is_tally_of(bytes), group < @counts.size

  claim if @counts[group] == 0 {
    every at in group * span..(group + 1) * span { not is_set(bytes, at) }
  }

  each_bit_is_counted(bytes, group * span, (group + 1) * span)
}

proof fn ones_below(bytes: [u8], byte: Size, bit: Size) {
  require byte < bytes.size, bit < 8

  decreases bit

  claim (bytes[byte] & (bit_masks[bit] - 1)).count_ones()
    == bits_set(bytes, 8 * byte, 8 * byte + bit)

  if bit > 0 {
    ones_below(bytes, byte, bit - 1)
    ones_add_up(bytes[byte])
  }
}

proof fn ones_in_byte(bytes: [u8], byte: Size) {
  require byte < bytes.size

  claim bytes[byte].count_ones() == bits_set(bytes, 8 * byte, 8 * byte + 8)
}

proof fn ones_add_up(byte: u8) {
  claim every bit in 1..8 {
    (byte & (bit_masks[bit] - 1)).count_ones()
      == (byte & (bit_masks[bit - 1] - 1)).count_ones() + Int(has_bit(byte, bit - 1))
  } by bits
}
