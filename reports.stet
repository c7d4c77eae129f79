// The set of addresses whose words have been reported as unrecoverable, and not written since.
//
// It keeps a count for each group of addresses, in groups of three sizes, so that a question about
// a range can take a whole group at a time. A tree that deepened as the memory grew would make a
// tick's work grow too, so a larger memory just has more large groups.

part proofs/reports

// The addresses in a group. Each size divides the next, and the small one is whole bytes of bits.
const small_span = 64
const medium_span = 32 * small_span
const large_span = 32 * medium_span

pub type Reports {
  // The number of addresses, reported or not.
  pub readonly size: Size,
  // A bit for each address, from each byte's lowest. The last byte may be spare, so that any eight
  // addresses' bits can be loaded as two bytes.
  bits: List<u8>,
  // How many are set. It's usually 0, and then the bits needn't be fetched from memory.
  pub readonly count: Size = 0,
  // How many are set in each group. Together these take just over half a bit an address.
  small: Tally<small_span>,
  medium: Tally<medium_span>,
  large: Tally<large_span>,
} where bits.size == size / 8 + 1, small.fits(size), medium.fits(size), large.fits(size)
  claim @count == bits_set(@bits, 0, @size)
  claim @small.is_tally_of(@bits) and @medium.is_tally_of(@bits) and @large.is_tally_of(@bits)

pub fn Reports.new(size: Size) -> Reports {
  claim result.size == size and every at in 0..size { not result.holds(at) }

  Reports {
    size,
    bits: List.filled(size / 8 + 1, u8(0)),
    small: Tally.new(size),
    medium: Tally.new(size),
    large: Tally.new(size),
  }
}

pub inline fn Reports.has(self, address: Size) -> Bool {
  require address < @size

  claim result == @holds(address)
  claim if result { @count > 0 }

  proof each_bit_is_counted(@bits, 0, @size)
  (@bits[address / 8] & bit_masks[address % 8]) != 0
}

// Returns false if the address was already there.
pub inline fn Reports.add(edit self, address: Size) -> Bool {
  require address < @size

  claim @holds(address) and @differs_only_at(old self, address)
  claim result == not (old self).holds(address) and @count == old @count + Int(result)

  if @has(address) { return false }

  @bits[address / 8] |= bit_masks[address % 8]

  // The new bit adds one to the whole count, and to just one group of each size.
  proof one_more_bit(old @bits, @bits, address, 0, @size)
  proof @small.one_more_in_its_group(old @bits, @bits, address)
  proof @medium.one_more_in_its_group(old @bits, @bits, address)
  proof @large.one_more_in_its_group(old @bits, @bits, address)
  @count += 1
  @small.add(address)
  @medium.add(address)
  @large.add(address)
  true
}

// Returns false if the address wasn't there.
pub inline fn Reports.remove(edit self, address: Size) -> Bool {
  require address < @size

  claim not @holds(address) and @differs_only_at(old self, address)
  claim result == (old self).holds(address) and @count == old @count - Int(result)

  proof each_bit_is_counted(@bits, 0, @size)
  if @count == 0 or not @has(address) { return false }

  @bits[address / 8] &= ~bit_masks[address % 8]
  proof one_more_bit(@bits, old @bits, address, 0, @size)
  proof @small.one_more_in_its_group(@bits, old @bits, address)
  proof @medium.one_more_in_its_group(@bits, old @bits, address)
  proof @large.one_more_in_its_group(@bits, old @bits, address)
  @count -= 1
  @small.remove(address)
  @medium.remove(address)
  @large.remove(address)
  true
}

pub fn Reports.count_in(self, start: Size, end: Size) -> Size {
  require start <= end <= @size

  claim result == @held_in(start, end)

  proof counts_add(@bits, 0, start, end)
  proof counts_add(@bits, 0, end, @size)
  if @count == 0 { return 0 }

  // This counts from where `start`'s large group begins, and takes off what lies before `start`.
  proof @large.groups_add_up(@bits, start / large_span, end / large_span)
  proof counts_add(@bits, group_start(start, large_span), start, end)
  @large.between(start, end) + @earlier_in_large_group(end) - @earlier_in_large_group(start)
}

// Counts the reports from the start of an address's large group up to the address.
fn Reports.earlier_in_large_group(self, address: Size) -> Int {
  require address <= @size

  claim result == bits_set(@bits, group_start(address, large_span), address)
  claim 0 <= result < large_span

  large_start = group_start(address, large_span)
  medium_start = group_start(address, medium_span)
  proof @medium.groups_add_up(@bits, large_start / medium_span, address / medium_span)
  proof @small.groups_add_up(@bits, medium_start / small_span, address / small_span)
  @medium.between(large_start, address)
    + @small.between(medium_start, address)
    + @earlier_in_small_group(address)
}

fn Reports.earlier_in_small_group(self, address: Size) -> Int {
  require address <= @size

  claim result == bits_set(@bits, group_start(address, small_span), address)
  claim 0 <= result < small_span

  start = group_start(address, small_span)
  var count = 0
  for byte in start / 8..address / 8 {
    invariant count == bits_set(@bits, start, 8 * byte)

    proof ones_in_byte(@bits, byte)
    count += @bits[byte].count_ones()
  }

  proof ones_below(@bits, address / 8, address % 8)
  proof counts_add(@bits, start, 8 * (address / 8), address)
  count + (@bits[address / 8] & (bit_masks[address % 8] - 1)).count_ones()
}

pub fn Reports.lowest_in(self, start: Size, end: Size) -> Size? {
  require start <= end <= @size

  claim if result is some(address) { start <= address < end and @holds(address) }
  claim every address in start..(result else end) { not @holds(address) }
  claim terminates

  if @count == 0 { return none }

  // Each step passes over the rest of the largest empty group that `at` is in.
  var at: Int = start
  while at < end {
    invariant start <= at and every address in start..at { not @holds(address) }
    decreases max(end - at, 0)

    proof @large.empty_group_has_none(@bits, at)
    proof @medium.empty_group_has_none(@bits, at)
    proof @small.empty_group_has_none(@bits, at)
    if @large.is_empty_at(at) {
      at = group_end(at, large_span)
    } else if @medium.is_empty_at(at) {
      at = group_end(at, medium_span)
    } else if @small.is_empty_at(at) {
      at = group_end(at, small_span)
    } else if @bits[at / 8] == 0 {
      at = group_end(at, 8)
    } else if not @has(at) {
      at += 1
    } else {
      return at
    }
  }

  none
}

// Returns a bit for each of the eight addresses from `at` on, which is set if it has been reported.
pub inline fn Reports.in_block(self, at: Size) -> u8 {
  require at + 8 <= @size

  claim every k in 0..8 { has_bit(result, k) == @holds(at + k) }

  proof each_bit_is_counted(@bits, 0, @size)
  if @count == 0 { return 0 }

  eight_bits_from(@bits.load_le16(at / 8), at % 8)
}

inline fn eight_bits_from(bits: u16, first: Size) -> u8 {
  require first < 8

  claim result == u8.wrap(bits >> first) by bits

  u8.wrap((u32(bits) * bit_masks[7 - first]) >> 7)
}

// These stand in for shifts by an address, which would make the compiler unroll a caller's loops.
const bit_masks: [u8; 8] = [1, 2, 4, 8, 16, 32, 64, 128]

// How many addresses have been reported in each group of `span`.
type Tally<span> { counts: List<u32> }

// The last group may be spare, so that the end of any range is in one.
fn Tally.new(size: Size) -> Tally<span> { Tally { counts: List.filled(size / span + 1, u32(0)) } }

fn Tally.fits(self, size: Size) -> Bool { @counts.size == size / span + 1 }

inline fn Tally.add(edit self, address: Size) { @counts[address / span] += 1 }

inline fn Tally.remove(edit self, address: Size) { @counts[address / span] -= 1 }

inline fn Tally.is_empty_at(self, address: Size) -> Bool { @counts[address / span] == 0 }

// Counts the reports from the start of one address's group to the start of another's.
inline fn Tally.between(self, start: Size, end: Size) -> Int {
  proved require start <= end and end / span < @counts.size
  proved require every group in start / span..end / span { @counts[group] <= span }

  claim result == @total(start / span, end / span)

  var count = 0
  for group in start / span..end / span {
    invariant count == @total(start / span, group)

    count += @counts[group]
  }

  count
}

inline fn group_start(address: Size, span: Size) -> Size {
  require span > 0

  address / span * span
}

inline fn group_end(address: Size, span: Size) -> Int {
  require span > 0

  group_start(address, span) + span
}

spec fn Tally.total(self, first: Int, end: Int) -> Int {
  range_list(first, end).sum(group => Int(@counts.get(group) else 0))
}

spec fn Tally.is_tally_of(self, bytes: [u8]) -> Bool {
  every group in 0..@counts.size {
    @counts[group] == bits_set(bytes, group * span, (group + 1) * span)
  }
}

pub spec fn has_bit(mask: u8, k: Int) -> Bool { 0 <= k < 8 and ((mask >> k) & 1) == 1 }

pub spec fn Reports.holds(self, address: Int) -> Bool { is_set(@bits, address) }

pub spec fn Reports.held_in(self, start: Int, end: Int) -> Int { bits_set(@bits, start, end) }

pub spec fn Reports.differs_only_at(self, before: Reports, address: Int) -> Bool {
  @size == before.size
    and every other in 0..@size { other == address or @holds(other) == before.holds(other) }
}

spec fn is_set(bytes: [u8], at: Int) -> Bool { has_bit(bytes.get(at / 8) else 0, at % 8) }

spec fn bits_set(bytes: [u8], start: Int, end: Int) -> Int {
  claim 0 <= result <= max(end - start, 0)

  range_list(start, end).count(at => is_set(bytes, at))
}
