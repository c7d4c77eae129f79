import ./hamming { Bit, encode }

fn plain_next_damaged(words: [Word], start: Size, end: Size) -> Size {
  for at in start..end {
    if words[at].decode() is not :clean(_) { return at }
  }

  end
}

// A block that wrongly looked damaged would only be slow, so the search's answers wouldn't show it.
test "a block is clean only with the right check bits, for every byte in every place" {
  for byte in 0..8 {
    for contents in 0..256 {
      word = encode(u64(contents) << (8 * byte))
      lane = contents % lanes
      var values = [u64(0); lanes], checks = [u8(0); lanes]
      (values[lane], checks[lane]) = (word.value, word.check)
      expect block_is_clean(values, checks, 0)
      checks[lane] ^= u8(1) << byte
      expect not block_is_clean(values, checks, 0)
    }
  }
}

test "the same flip in every word of a block doesn't cancel out" (value: u64, bit: Bit) {
  word = encode(value).flipped(bit)
  expect next_damaged([word.value; 8], [word.check; 8], 0, 8) == 0
}

test "it finds what a plain search does" (
  settings: List<u64>,
  flips: List<(u8, Bit)>,
  a: u8,
  b: u8,
) {
  var words = (settings + [0; 9]).map(setting => encode(setting))
  for (pick, bit) in flips {
    at = Int(pick) % words.size
    words[at] = words[at].flipped(bit)
  }

  start = Int(a) % (words.size + 1)
  end = words.size - Int(b) % (words.size - start + 1)
  found = next_damaged(words.map(word => word.value), words.map(word => word.check), start, end)
  expect found == plain_next_damaged(words, start, end)
}
