// Definitions for the claims in words.stet.

part of words

pub spec fn Words.reading(self, address: Int) -> Reading {
  if @is_reported(address) { :unrecoverable } else { @stored(address).decode() }
}

pub spec fn Words.is_same_at(self, before: Words, address: Int) -> Bool {
  @stored(address) == before.stored(address)
    and @is_reported(address) == before.is_reported(address)
}

pub spec fn Words.differs_only_at(self, before: Words, address: Int) -> Bool {
  @size() == before.size()
    and every other in 0..@size() { other == address or @is_same_at(before, other) }
}
