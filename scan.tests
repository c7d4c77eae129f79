import ./hamming { Bit, encode }

// Decodes every word in turn.
fn plain_repair(edit words: [Word], start: Size, end: Size) -> Found {
  var found = Found {}
  for at in start..end {
    match words[at].decode() {
      :clean(_) => {}
      :corrected(setting) => {
        words[at] = encode(setting)
        found.repaired += 1
      }
      :unrecoverable => found.unrecoverable += 1
    }
  }

  found
}

// A block that wrongly looked damaged would only be slow, so a tick's answers wouldn't show it.
test "a block is clean only with the right check bits, for every byte in every place" {
  for byte in 0..8 {
    for contents in 0..256 {
      word = encode(u64(contents) << (8 * byte))
      lane = contents % lanes
      var values = [u64(0); lanes], checks = [u8(0); lanes]
      (values[lane], checks[lane]) = (word.value, word.check)
      expect damage_in_block(values, checks, 0) == 0
      checks[lane] ^= u8(1) << byte
      expect damage_in_block(values, checks, 0) == u8(1) << lane
    }
  }
}

test "the same flip in every word of a block doesn't cancel out" (value: u64, bit: Bit) {
  word = encode(value).flipped(bit)
  expect damage_in_block([word.value; 8], [word.check; 8], 0) == 0xff
  expect skip_clean_blocks([word.value; 8], [word.check; 8], 0, 8) == 0
}

test "clean blocks are passed over, up to the one that holds the end" {
  word = encode(1500)
  for (start, end, stop) in [(0, 1, 8), (0, 8, 8), (0, 9, 16), (3, 19, 19), (8, 20, 16)] {
    expect skip_clean_blocks([word.value; 20], [word.check; 20], start, end) == stop
  }
}

test "it finds and repairs what a plain loop does" (
  settings: List<u64>,
  flips: List<(u8, Bit)>,
  a: u8,
  b: u8,
) {
  var words = (settings + [0; 9]).map(setting => encode(setting))
  for (pick, bit) in flips {
    at = Int(pick) % words.size
    words[at] = words[at].flipped(bit)
  }

  start = Int(a) % (words.size + 1)
  end = words.size - Int(b) % (words.size - start + 1)
  var values = words.map(word => word.value), checks = words.map(word => word.check)
  suspect = min(skip_clean_blocks(values, checks, start, end), end)
  expect repair(edit values, edit checks, suspect, end) == plain_repair(edit words, start, end)
  expect values == words.map(word => word.value) and checks == words.map(word => word.check)
}
