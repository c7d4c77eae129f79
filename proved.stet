// The package's promises, proved of its real calls over any history. Users can't import this file.
import ./hamming { encode }
import ./magnets { Bit, Memory, Reading, Scrub, Word }
import ./radiation { Radiation }

pub type Event = write(Size, u64) | read(Size) | flip(Size, Bit) | tick | copy_range(Ranges)

// A copy's source, and where its destination starts.
pub data Ranges { start: Size, end: Size, to: Size }

fn Ranges.fit(self, size: Size) -> Bool { @start <= @end <= size and @to + @end - @start <= size }

fn Ranges.reads(self, address: Int) -> Bool { @start <= address < @end }

fn Ranges.writes(self, address: Int) -> Bool { @to <= address < @to + @end - @start }

// What has happened to a word since it was written, as an onlooker who saw every event would know.
pub type Damage =
  | intact
  | one(Bit)
  | two(Bit, Bit)
  | beyond    // A third has flipped unseen, so nothing is promised until it's reported or written.
  | reported  // A read, a tick or a copy reported it, so its flips no longer matter.

fn Damage.after_flip(self, bit: Bit) -> Damage {
  match self {
    :intact => :one(bit)
    :one(first) => if bit == first { :intact } else { :two(first, bit) }
    :two(first, second) if bit == first => :one(second)
    :two(first, second) if bit == second => :one(first)
    :two(_, _) | :beyond => :beyond
    :reported => :reported
  }
}

// A read, a tick or a copy has come to the word, and found this.
fn Damage.after_visit(self, found: Reading) -> Damage {
  if found is :unrecoverable { :reported } else if self is :one(_) { :intact } else { self }
}

fn is_promised(reading: Reading, setting: u64, damage: Damage) -> Bool {
  match damage {
    :intact => reading == :clean(setting)
    :one(_) => reading == :corrected(setting)
    :two(_, _) | :reported => reading == :unrecoverable
    :beyond => true
  }
}

// Watches one word of a new memory through any events, at any addresses. Every read and peek of it
// gives the last setting that was written, unless two bits are flipped, and then it's
// unrecoverable. Once a read or a tick has found it unrecoverable, it stays so until it's written,
// whatever flips. It counts as waiting for just that time. A copy from it is a read, and a copy to
// it is a write of what the source held, or a report if that was lost.
pub fn reads_keep_the_promise(
  size: Size,
  words_per_tick: magnets.WordsPerTick,
  watched: Size,
  events: [Event],
) -> Bool {
  require watched < size

  claim result

  var memory = Memory.new(size, words_per_tick), setting: u64 = 0, damage = Damage.intact
  for event in events {
    invariant memory.size() == size and holds(memory.stored(watched), setting, damage)
    invariant memory.is_reported(watched) == (damage is :reported)

    proof damage_decides(memory.stored(watched), setting, damage)
    peeked = memory.peek(watched)
    if not is_promised(peeked, setting, damage) { return false }
    if memory.waiting_in(watched, watched + 1) != Int(damage is :reported) { return false }

    match event {
      :write(address, fresh) if address < size => {
        memory.write(address, fresh)
        if address == watched { (setting, damage) = (fresh, Damage.intact) }
      }
      :read(address) if address < size => {
        reading = memory.read(address)
        if address == watched {
          if not is_promised(reading, setting, damage) { return false }
          damage = damage.after_visit(reading)
        }
      }
      :flip(address, bit) if address < size => {
        proof flip_is_tracked(memory.stored(watched), setting, damage, bit)
        memory.flip(address, bit)
        if address == watched { damage = damage.after_flip(bit) }
      }
      :tick => {
        spec before = memory
        scrub = memory.tick()
        proof unrecoverable_words_are_counted(before, scrub.start, scrub.end)
        if scrub.start <= watched < scrub.end {
          if peeked is :unrecoverable and scrub.unrecoverable == 0 { return false }
          damage = damage.after_visit(peeked)
        }
      }
      :copy_range(ranges) if ranges.fit(size) => {
        if ranges.writes(watched) {
          match memory.peek(watched - ranges.to + ranges.start) {
            :clean(fresh) | :corrected(fresh) => (setting, damage) = (fresh, Damage.intact)
            :unrecoverable => damage = :reported
          }
        } else if ranges.reads(watched) {
          damage = damage.after_visit(peeked)
        }

        _ = memory.copy_range(ranges.start, ranges.end, ranges.to)
      }
      :write(_, _) | :read(_) | :flip(_, _) | :copy_range(_) => {}  // There's no such address.
    }
  }

  true
}

// While a word is unrecoverable, for whatever reason, only a write, a flip or a copy to it changes
// its bits.
pub fn a_lost_word_is_left_alone(edit memory: Memory, watched: Size, event: Event) {
  require watched < memory.size()

  claim if (old memory).peek(watched) is :unrecoverable and not alters(event, watched) {
    memory.stored(watched) == (old memory).stored(watched)
  }

  _ = apply(edit memory, event)
}

// Counts the times that a walk through a range meets one word. That's once if the word was waiting
// there, and otherwise never, whichever of the words are written as they're found.
pub fn a_walk_meets_each_waiting_word_once(
  take memory: Memory,
  start: Size,
  end: Size,
  watched: Size,
  to_write: [Size],
) -> Int {
  require start <= end <= memory.size()

  claim result == Int(start <= watched < end and (old memory).is_reported(watched))
  claim terminates
  claim never panics

  var next = start, meetings = 0
  loop {
    invariant start <= next <= end <= memory.size()
    invariant meetings == Int(start <= watched < next and (old memory).is_reported(watched))
    invariant if next <= watched < end {
      memory.is_reported(watched) == (old memory).is_reported(watched)
    }

    decreases end - next

    address = memory.lowest_waiting_in(next, end) else return meetings
    if address == watched { meetings += 1 }
    if to_write.has(address) { memory.write(address, 0) }
    next = address + 1
  }
}

// A sector is never called clear just after a read there has found a setting lost, and the loss is
// on the books.
pub fn a_lost_setting_is_never_hidden(
  take memory: Memory,
  start: Size,
  end: Size,
  address: Size,
) -> Bool {
  require start <= address < end <= memory.size()

  claim result

  if memory.read(address) is not :unrecoverable { return true }

  proof a_report_is_counted(memory, start, end, address)
  proof a_report_is_counted(memory, 0, memory.size(), address)
  memory.waiting_in(start, end) > 0
    and memory.lowest_waiting_in(start, end) is not none
    and memory.waiting() > 0
    and memory.stats.losses > memory.stats.restorations
}

// A bank with a lost setting never seems to have loaded: the count is short, the sector isn't
// clear, and that magnet has no number, whatever it held before.
pub fn a_copy_never_hides_a_lost_setting(take memory: Memory, ranges: Ranges, lost: Size) -> Bool {
  require ranges.fit(memory.size()), ranges.reads(lost)

  claim result

  if memory.peek(lost) is not :unrecoverable { return true }

  Ranges { start, end, to } = ranges
  proof unrecoverable_words_are_counted(memory, start, end)
  copied = memory.copy_range(start, end, to)
  proof a_report_is_counted(memory, to, to + end - start, to + lost - start)
  copied < end - start
    and memory.waiting_in(to, to + end - start) > 0
    and memory.peek(to + lost - start) is :unrecoverable
}

// A copy never takes a setting from a word outside its destination, or gives it another.
pub fn a_copy_spares_other_settings(take memory: Memory, ranges: Ranges, watched: Size) -> Bool {
  require ranges.fit(memory.size()), watched < memory.size(), not ranges.writes(watched)

  claim result

  before = memory.peek(watched)
  _ = memory.copy_range(ranges.start, ranges.end, ranges.to)
  after = memory.peek(watched)
  :corrected(setting) = before else return after == before

  after == if ranges.reads(watched) { :clean(setting) } else { before }
}

// Counts the scrubber's visits to one word, starting from any memory at any place in its pass. A
// pass's worth of ticks visits it exactly once, whatever happens between them.
pub fn every_word_has_its_turn(take memory: Memory, watched: Size, events: [Event]) -> Int {
  require watched < memory.size()

  claim if ticks_in(events) >= ticks_per_pass(old memory) { result >= 1 }
  claim if ticks_in(events) <= ticks_per_pass(old memory) { result <= 1 }

  spec pass = ticks_per_pass(memory)
  spec first = ticks_before(memory, watched)
  var visits = 0
  for at, event in events {
    invariant visits >= 0
      and ticks_in(events[..at]) + ticks_before(memory, watched) == first + visits * pass

    spec before = memory
    if apply(edit memory, event) is some(scrub) {
      proof tick_comes_nearer(before, memory, watched)
      if scrub.start <= watched < scrub.end { visits += 1 }
    }
  }

  proof turn_is_within_a_pass(old memory, watched)
  proof turn_is_within_a_pass(memory, watched)
  visits
}

// A single flip never outlasts a pass's worth of ticks, even in a word that nobody reads. This goes
// by the stored bits, and not by what the ticks say that they did.
pub fn no_flip_outlasts_a_pass(
  take memory: Memory,
  watched: Size,
  setting: u64,
  bit: Bit,
  events: [Event],
) -> Reading {
  require watched < memory.size()

  claim if ticks_in(events) >= ticks_per_pass(old memory)
      and not events.any(event => alters(event, watched)) {
    result == :clean(setting)
  }

  memory.write(watched, setting)
  memory.flip(watched, bit)
  proof hamming.no_flip_is_clean(setting)
  proof hamming.one_flip_is_corrected(setting, bit)
  for at, event in events {
    invariant events[..at].any(earlier => alters(earlier, watched))
      or not memory.is_reported(watched)
    invariant events[..at].any(earlier => alters(earlier, watched))
      or memory.stored(watched) == encode(setting)
      or (memory.stored(watched) == encode(setting).flipped(bit)
        and ticks_in(events[..at]) + ticks_before(memory, watched) < ticks_per_pass(old memory))

    spec before = memory
    if apply(edit memory, event) is not none {
      proof tick_comes_nearer(before, memory, watched)
    }
  }

  proof turn_is_within_a_pass(memory, watched)
  memory.peek(watched)
}

// A function's own `never panics` only covers what its types and its `require` let in, and excuses
// the helpers that it lists. So these four say what has to be accepted, as `apply` does below.

pub fn any_memory_can_be_made(size: Size, words_per_tick: Size) -> Memory {
  require words_per_tick >= 1

  claim never panics

  Memory.new(size, words_per_tick)
}

pub fn any_range_can_be_asked_about(memory: Memory, start: Size, end: Size) {
  require start <= end <= memory.size()

  claim never panics

  _ = memory.waiting()
  _ = memory.waiting_in(start, end)
  _ = memory.lowest_waiting_in(start, end)
}

pub fn any_radiation_is_accepted(edit source: Radiation, edit memory: Memory, mean_strikes: F64) {
  require memory.size() > 0, mean_strikes.is_finite(), mean_strikes >= 0.0

  claim never panics except [radiation.one_more]

  _ = source.strike(edit memory)
  _ = source.expose(edit memory, mean_strikes)
}

pub fn any_count_that_fits_is_kept(count: Int, more: Size) {
  require count + more <= Int.max_value()

  claim never panics

  _ = magnets.add_to_count(count, more)
  if more == 1 { _ = radiation.one_more(count) }
}

// Makes an event's call, unless there's no such address. If it's a tick, this returns its result.
inline fn apply(edit memory: Memory, event: Event) -> Scrub? {
  // No call is refused at an address that exists, whatever state its word is in.
  claim never panics except [magnets.add_to_count]

  match event {
    :write(address, setting) => if address < memory.size() { memory.write(address, setting) }
    :read(address) => if address < memory.size() { _ = memory.read(address) }
    :flip(address, bit) => if address < memory.size() { memory.flip(address, bit) }
    :tick => return memory.tick()
    :copy_range(ranges) => if ranges.fit(memory.size()) {
      _ = memory.copy_range(ranges.start, ranges.end, ranges.to)
    }
  }

  none
}

spec fn alters(event: Event, address: Int) -> Bool {
  match event {
    :write(target, _) | :flip(target, _) => target == address
    :copy_range(ranges) => ranges.writes(address)
    :read(_) | :tick => false
  }
}

spec fn ticks_in(events: [Event]) -> Int { events.count(event => event is :tick) }

spec fn ticks_per_pass(memory: Memory) -> Int { memory.size().ceil_div(memory.words_per_tick) }

// How many ticks come before the next one that visits this address.
spec fn ticks_before(memory: Memory, address: Int) -> Int {
  turn = address / memory.words_per_tick
  next = memory.cursor / memory.words_per_tick
  if turn >= next { turn - next } else { turn - next + ticks_per_pass(memory) }
}

proof fn unrecoverable_words_are_counted(memory: Memory, start: Int, end: Int) {
  claim every at in start..end {
    if memory.reading(at) is :unrecoverable { memory.unrecoverable_in(start, end) > 0 }
  }
}

proof fn a_report_is_counted(memory: Memory, start: Int, end: Int, address: Int) {
  require start <= address < end, memory.is_reported(address)

  claim memory.reported_in(start, end) > 0
}

proof fn turn_is_within_a_pass(memory: Memory, address: Size) {
  require address < memory.size()

  claim 0 <= ticks_before(memory, address) < ticks_per_pass(memory)
}

proof fn tick_comes_nearer(before: Memory, after: Memory, address: Size) {
  spec end = min(before.cursor + before.words_per_tick, before.size())

  require address < before.size()
  require after.size() == before.size(), after.words_per_tick == before.words_per_tick
  require after.cursor == if end == before.size() { 0 } else { end }

  claim (ticks_before(before, address) == 0) == (before.cursor <= address < end)
  claim ticks_before(after, address) + 1
    == if before.cursor <= address < end {
      ticks_per_pass(before)
    } else {
      ticks_before(before, address)
    }
}

// The word's bits are exactly those that were written, with this damage.
spec fn holds(word: Word, setting: u64, damage: Damage) -> Bool {
  match damage {
    :intact => word == encode(setting)
    :one(bit) => word == encode(setting).flipped(bit)
    :two(first, second) =>
      first != second and word == encode(setting).flipped(first).flipped(second)
    :beyond | :reported => true
  }
}

proof fn damage_decides(word: Word, setting: u64, damage: Damage) {
  require holds(word, setting, damage)

  claim damage is :reported or is_promised(word.decode(), setting, damage)
  claim holds(magnets.repaired(word), setting, damage.after_visit(word.decode()))

  match damage {
    :intact => hamming.no_flip_is_clean(setting)
    :one(bit) => hamming.one_flip_is_corrected(setting, bit)
    :two(first, second) => hamming.two_flips_are_detected(setting, first, second)
    :beyond | :reported => {}
  }
}

proof fn flip_is_tracked(word: Word, setting: u64, damage: Damage, bit: Bit) {
  require holds(word, setting, damage)

  claim holds(word.flipped(bit), setting, damage.after_flip(bit))

  match damage {
    :one(first) => flips_cancel(encode(setting), first, first)
    :two(first, second) => flips_cancel(encode(setting), first, second)
    :intact | :beyond | :reported => {}
  }
}

proof fn flips_cancel(word: Word, first: Bit, second: Bit) {
  claim word.flipped(first).flipped(first) == word by bits
  claim word.flipped(first).flipped(second).flipped(second) == word.flipped(first) by bits
  claim word.flipped(first).flipped(second).flipped(first) == word.flipped(second) by bits
}
