// Why the count in reports.stet is right.

part of reports

proof fn one_more_bit(fewer: [u8], more: [u8], extra: Size, end: Size) {
  require is_set(more, extra) and not is_set(fewer, extra)
  require every at in 0..end { at == extra or is_set(more, at) == is_set(fewer, at) }

  decreases end

  claim bits_set(more, end) == bits_set(fewer, end) + Int(extra < end)

  if end > 0 { one_more_bit(fewer, more, extra, end - 1) }
}

proof fn each_bit_is_counted(bytes: [u8], end: Size) {
  claim every at in 0..end {
    if is_set(bytes, at) { bits_set(bytes, end) > 0 }
  }
}
