// Why the count of reports in words.stet is right.

part of words

proof fn one_more_bit(fewer: [u8], more: [u8], extra: Size, end: Size) {
  require is_set(more, extra) and not is_set(fewer, extra)
  require every at in 0..end { at == extra or is_set(more, at) == is_set(fewer, at) }

  decreases end

  claim bits_set(more, end) == bits_set(fewer, end) + Int(extra < end)

  if end > 0 { one_more_bit(fewer, more, extra, end - 1) }
}

pub spec fn Words.reading(self, address: Int) -> Reading {
  if @is_reported(address) { :unrecoverable } else { @stored(address).decode() }
}

pub spec fn Words.is_same_at(self, before: Words, address: Int) -> Bool {
  @stored(address) == before.stored(address)
    and @is_reported(address) == before.is_reported(address)
}

pub spec fn Words.differs_only_at(self, before: Words, address: Int) -> Bool {
  @size() == before.size()
    and every other in 0..@size() { other == address or @is_same_at(before, other) }
}

proof fn each_bit_is_counted(bytes: [u8], end: Size) {
  claim every at in 0..end {
    if is_set(bytes, at) { bits_set(bytes, end) > 0 }
  }
}
