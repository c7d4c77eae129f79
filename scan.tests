import ./hamming { Bit, encode }

data Cell { word: Word, is_reported: Bool = false }

// Decodes every word in turn.
fn plain_scrub(edit cells: [Cell], start: Size, end: Size) -> Found {
  var found = Found {}
  for edit cell in cells[start..end] {
    match cell.reading() {
      :clean(_) => {}
      :corrected(setting) => {
        cell.word = encode(setting)
        found.repaired += 1
      }
      :unrecoverable => {
        cell.is_reported = true
        found.unrecoverable += 1
      }
    }
  }

  found
}

fn Cell.reading(self) -> hamming.Reading {
  if @is_reported { :unrecoverable } else { @word.decode() }
}

fn words_of(settings: [u64]) -> Words {
  var words = Words.new(settings.size)
  for at, setting in settings { _ = words.write(at, setting) }
  words
}

// A block that wrongly looked damaged would only be slow, so a tick's answers wouldn't show it.
test "a block is clean only with the right check bits, for every byte in every place" {
  for byte in 0..8 {
    for contents in 0..256 {
      lane = contents % lanes
      var words = Words.new(lanes)
      _ = words.write(lane, u64(contents) << (8 * byte))
      expect damage_in_block(words, 0) == 0
      words.flip(lane, 64 + byte)
      expect damage_in_block(words, 0) == u8(1) << lane
    }
  }
}

test "the same flip in every word of a block doesn't cancel out" (value: u64, bit: Bit) {
  var words = words_of([value; 8])
  for at in 0..8 { words.flip(at, bit) }
  expect damage_in_block(words, 0) == 0xff
  expect skip_clean_blocks(words, 0, 8) == 0
}

test "a report shows in just the blocks that hold its word, wherever they start" {
  var words = Words.new(each(8, 23, 24, 25))
  for reported in 0..words.size() {
    _ = words.report(reported)
    for at in 0..=words.size() - lanes {
      expected = if at <= reported < at + lanes { u8(1) << (reported - at) } else { 0 }
      expect damage_in_block(words, at) == expected
    }

    _ = words.write(reported, 0)
  }
}

test "clean blocks are passed over, up to the one that holds the end" {
  words = words_of([u64(1500); 20])
  for (start, end, stop) in [(0, 1, 8), (0, 8, 8), (0, 9, 16), (3, 19, 19), (8, 20, 16)] {
    expect skip_clean_blocks(words, start, end) == stop
  }
}

test "it finds and repairs what a plain loop does" (
  settings: List<u64>,
  flips: List<(u8, Bit)>,
  reports: List<u8>,
  a: u8,
  b: u8,
) {
  var cells = (settings + [0; 9]).map(setting => Cell { word: encode(setting) })
  var words = words_of(settings + [0; 9])
  for (pick, bit) in flips {
    at = Int(pick) % cells.size
    cells[at].word = cells[at].word.flipped(bit)
    words.flip(at, bit)
  }

  for pick in reports {
    at = Int(pick) % cells.size
    cells[at].is_reported = true
    _ = words.report(at)
  }

  start = Int(a) % (cells.size + 1)
  end = cells.size - Int(b) % (cells.size - start + 1)
  suspect = min(skip_clean_blocks(words, start, end), end)
  expect scrub(edit words, suspect, end) == plain_scrub(edit cells, start, end)
  for at, cell in cells {
    expect words.word(at) == cell.word and words.peek(at) == cell.reading()
  }
}
