// The terms in which magnets.stet states its promises. A caller's own claims may use them too.

part of magnets

// A setting and its check bits.
pub type Word = hamming.Word

// The 72 bits at an address.
pub spec fn Memory.stored(self, address: Int) -> Word { @words.stored(address) }

// A read, a tick or a copy has reported the word as unrecoverable since it was last written.
pub spec fn Memory.is_reported(self, address: Int) -> Bool { @words.is_reported(address) }

// What a read or the scrubber would find at an address.
pub spec fn Memory.reading(self, address: Int) -> Reading {
  if @is_reported(address) { :unrecoverable } else { @stored(address).decode() }
}

// A read or the scrubber has come to this word. It reported the word, or else repaired any flip.
pub spec fn Memory.is_visited_at(self, before: Memory, address: Int) -> Bool {
  if before.reading(address) is :unrecoverable {
    @is_reported(address) and @stored(address) == before.stored(address)
  } else {
    not @is_reported(address) and @stored(address) == repaired(before.stored(address))
  }
}

// Neither the word's bits nor its report have changed.
pub spec fn Memory.is_same_at(self, before: Memory, address: Int) -> Bool {
  @stored(address) == before.stored(address)
    and @is_reported(address) == before.is_reported(address)
}

// What a read or the scrubber leaves in place of a word that hasn't been reported.
pub spec fn repaired(word: Word) -> Word {
  if word.decode() is :corrected(setting) { encode(setting) } else { word }
}

// How many of the words in `start..end` would read as corrected.
pub spec fn Memory.correctable_in(self, start: Int, end: Int) -> Int {
  range_list(start, end).count(at => @reading(at) is :corrected(_))
}

// How many of them would read as unrecoverable, whether or not they've been reported.
pub spec fn Memory.unrecoverable_in(self, start: Int, end: Int) -> Int {
  range_list(start, end).count(at => @reading(at) is :unrecoverable)
}

// How many of those haven't been reported.
pub spec fn Memory.unreported_unrecoverable_in(self, start: Int, end: Int) -> Int {
  range_list(start, end).count(at => @reading(at) is :unrecoverable and not @is_reported(at))
}

// How many of the words in `start..end` have been reported, and not written since.
pub spec fn Memory.reported_in(self, start: Int, end: Int) -> Int {
  range_list(start, end).count(at => @is_reported(at))
}

// These are the counts from before, with one more write.
pub spec fn Stats.adds_write(self, before: Stats, was_waiting: Bool) -> Bool {
  self == Stats { ..before, restorations: @restorations }
    and @restorations == before.restorations + Int(was_waiting)
}

// These are the counts from before, with one more read.
pub spec fn Stats.adds_read(self, before: Stats, reading: Reading, was_waiting: Bool) -> Bool {
  @corrected_reads == before.corrected_reads + Int(reading is :corrected(_))
    and @unrecoverable_reads == before.unrecoverable_reads + Int(reading is :unrecoverable)
    and @scrub_repairs == before.scrub_repairs
    and @unrecoverable_visits == before.unrecoverable_visits
    and @passes == before.passes
    and @losses == before.losses + Int(reading is :unrecoverable and not was_waiting)
    and @restorations == before.restorations
}

// These are the counts from before, with one more tick.
pub spec fn Stats.adds_tick(self, before: Stats, scrub: Scrub, ends_pass: Bool) -> Bool {
  @corrected_reads == before.corrected_reads
    and @unrecoverable_reads == before.unrecoverable_reads
    and @scrub_repairs == before.scrub_repairs + scrub.repaired
    and @unrecoverable_visits == before.unrecoverable_visits + scrub.unrecoverable
    and @passes == before.passes + Int(ends_pass)
    and @losses == before.losses + scrub.new
    and @restorations == before.restorations
}

// These are the counts from before, with a read of each source word, and then a loss or a
// restoration for each wait that begins or ends in the destination, as defined below.
pub spec fn Stats.adds_copy(self, before: Memory, start: Int, end: Int, to: Int) -> Bool {
  @corrected_reads == before.stats.corrected_reads + before.correctable_in(start, end)
    and @unrecoverable_reads
      == before.stats.unrecoverable_reads + before.unrecoverable_in(start, end)
    and @scrub_repairs == before.stats.scrub_repairs
    and @unrecoverable_visits == before.stats.unrecoverable_visits
    and @passes == before.stats.passes
    and @losses
      == before.stats.losses
        + before.unreported_unrecoverable_in(start, end)
        + range_list(start, end).count(from => before.copy_begins_wait(start, end, to, from))
    and @restorations
      == before.stats.restorations
        + range_list(start, end).count(from => before.copy_ends_wait(start, end, to, from))
}

// This source word is lost, and goes to a word that isn't waiting.
pub spec fn Memory.copy_begins_wait(self, start: Int, end: Int, to: Int, from: Int) -> Bool {
  @reading(from) is :unrecoverable and not @waits_after_reading(start, end, from - start + to)
}

// This source word has a setting, and goes to a word that's waiting.
pub spec fn Memory.copy_ends_wait(self, start: Int, end: Int, to: Int, from: Int) -> Bool {
  @reading(from) is not :unrecoverable and @waits_after_reading(start, end, from - start + to)
}

// The word would be waiting if all of `start..end` were read.
pub spec fn Memory.waits_after_reading(self, start: Int, end: Int, address: Int) -> Bool {
  @is_reported(address) or (start <= address < end and @reading(address) is :unrecoverable)
}

// The other words are as they were, and so is the scrubber's schedule.
pub spec fn Memory.differs_only_at(self, before: Memory, address: Int) -> Bool {
  @size() == before.size()
    and @words_per_tick == before.words_per_tick
    and @cursor == before.cursor
    and every other in 0..@size() { other == address or @is_same_at(before, other) }
}

// The words in `start..end` have been repaired or reported, and the others are as they were.
pub spec fn Memory.is_scrubbed_from(self, before: Memory, start: Int, end: Int) -> Bool {
  @size() == before.size() and @words_per_tick == before.words_per_tick and every at in 0..@size() {
    if start <= at < end { @is_visited_at(before, at) } else { @is_same_at(before, at) }
  }
}

// The words from `to` on have what `start..end` held before. The rest of that range has been read.
// The other words are as they were, and so is the scrubber's schedule.
pub spec fn Memory.is_copied_from(self, before: Memory, start: Int, end: Int, to: Int) -> Bool {
  @size() == before.size()
    and @words_per_tick == before.words_per_tick
    and @cursor == before.cursor
    and every at in 0..@size() {
      if to <= at < to + end - start {
        @is_copied_at(before, at - to + start, at)
      } else if start <= at < end {
        @is_visited_at(before, at)
      } else {
        @is_same_at(before, at)
      }
    }
}

// One word has been written with the setting that another held, or reported if that was lost. A
// word that was unrecoverable itself then keeps its bits.
pub spec fn Memory.is_copied_at(self, before: Memory, from: Int, to: Int) -> Bool {
  match before.reading(from) {
    :clean(setting) | :corrected(setting) => @stored(to) == encode(setting) and not @is_reported(to)
    :unrecoverable => @is_reported(to)
      and (before.reading(to) is not :unrecoverable or @stored(to) == before.stored(to))
  }
}
