// The textbook code, a bit at a time. It shares nothing with the masks that it checks.
fn plain_check_bits(value: u64) -> u8 {
  var positions = List<u8>()
  for start in [24, 40, 48, 72, 80, 96, 120, 56] {
    for position in start..start + 8 { positions.push(u8(position)) }
  }

  var check: u8 = 0
  for bit, position in positions {
    if ((value >> bit) & 1) == 1 { check ^= position }
  }

  if (value.count_ones() + check.count_ones()) % 2 == 1 { check | 0x80 } else { check }
}

const samples: [u64; 4] = [0, 0xffff_ffff_ffff_ffff, 0x0123_4567_89ab_cdef, 0x8000_0000_0000_0001]

test "the check bits are those of the textbook code" (value: u64) {
  expect encode(value).check == plain_check_bits(value)
}

test "the check bits are right for every byte in every place" {
  for byte in 0..8 {
    for contents in 0..256 {
      value = u64(contents) << (8 * byte)
      expect encode(value).check == plain_check_bits(value)
    }
  }
}

test "a word with no flip is clean" (value: u64) { expect encode(value).decode() == :clean(value) }

test "each of the 72 single flips is corrected" (value: u64) {
  for bit in 0..72 {
    expect encode(value).flipped(bit).decode() == :corrected(value)
  }
}

test "each of the 2,556 double flips is detected" {
  word = encode(each(samples))
  for first in 0..72 {
    for second in 0..first {
      expect word.flipped(first).flipped(second).decode() == :unrecoverable
    }
  }
}

test "three flips may be misread, but never look clean" {
  word = encode(0x0123_4567_89ab_cdef)
  for first in 0..72 {
    for second in 0..first {
      for third in 0..second {
        expect word.flipped(first).flipped(second).flipped(third).decode() is not :clean(_)
      }
    }
  }
}

test "bits are numbered from the value's lowest, with the check bits last" {
  zero = Word { value: 0, check: 0 }
  expect zero.flipped(0) == Word { value: 1, check: 0 }
  expect zero.flipped(63) == Word { value: 1 << 63, check: 0 }
  expect zero.flipped(64) == Word { value: 0, check: 1 }
  expect zero.flipped(71) == Word { value: 0, check: 0x80 }
}
