// Why the counts in reports.stet are right.

part of reports

proof fn one_more_bit(fewer: [u8], more: [u8], extra: Int, start: Int, end: Int) {
  require is_set(more, extra) and not is_set(fewer, extra)
  require every at in start..end { at == extra or is_set(more, at) == is_set(fewer, at) }

  decreases max(end - start, 0)

  claim bits_set(more, start, end) == bits_set(fewer, start, end) + Int(start <= extra < end)

  if start < end { one_more_bit(fewer, more, extra, start, end - 1) }
}

proof fn each_bit_is_counted(bytes: [u8], end: Size) {
  claim every at in 0..end {
    if is_set(bytes, at) { bits_set(bytes, 0, end) > 0 }
  }
}
