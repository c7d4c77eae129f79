// Memory for magnet settings that corrects a flipped bit, detects two, and scrubs itself.
//
// Each word is a 64-bit setting, stored with the 8 check bits of an extended Hamming code. Three or
// more flips that gather unseen in one word are beyond the guarantee, and may be misread. But once
// a read, a tick or a copy has reported a word as unrecoverable, it stays so until it's written.
// For that time, the word is *waiting*.
//
// This file has the calls and what they promise. Their inner steps are in steps.stet, and the terms
// that their claims use are in definitions.stet.

pub module

must only panic explicitly

part steps, definitions, former_names, proofs/magnets

import cpu/simd512
import ./hamming { encode }
import ./scan
import ./words { Words }

// The number of bits that are stored for each word, any of which may flip.
pub const word_bits = hamming.word_bits

// One of a word's stored bits. 0 to 63 are the setting's, from its lowest, and 64 to 71 are the
// check bits.
pub type Bit = hamming.Bit

// What a read found: `:clean(setting)`, `:corrected(setting)` or `:unrecoverable`. A waiting word
// is unrecoverable whatever its bits are.
pub type Reading = hamming.Reading

pub type WordsPerTick = Size where it >= 1

// What one tick of the scrubber did.
pub data Scrub {
  // It visited the addresses `start..end`.
  start: Size,
  end: Size,
  // How many of those words had one flip, and are now clean.
  repaired: Size,
  // How many are unrecoverable. `lowest_waiting_in` finds them, and each needs a fresh setting.
  unrecoverable: Size,
  // How many of the unrecoverable ones weren't waiting before this tick.
  new: Size = 0,
}

// What has been found since the memory was made.
pub data Stats {
  // Single flips that a read found first, and repaired.
  corrected_reads: Int = 0,
  // Reads that had no setting to give.
  unrecoverable_reads: Int = 0,
  // Single flips that the scrubber found first, and repaired.
  scrub_repairs: Int = 0,
  // Visits by the scrubber to an unrecoverable word. One word counts on each pass until it's
  // written.
  unrecoverable_visits: Int = 0,
  // Times that the scrubber has reached the end of the memory.
  passes: Int = 0,
  // Times that a word began to wait. One that's lost again after a write counts again.
  losses: Int = 0,
  // Writes that ended a wait.
  restorations: Int = 0,
}

pub type Memory {
  words: Words,
  pub readonly words_per_tick: WordsPerTick,
  // Where the next tick starts.
  pub readonly cursor: Size = 0,
  pub readonly stats: Stats = Stats {},
} where cursor == 0 or cursor < words.size()
  // Every pass is cut into the same ticks, so it takes as many wherever it's counted from.
  claim @cursor % @words_per_tick == 0
  // Every loss has either been restored or is still waiting.
  claim @stats.losses - @stats.restorations == @words.reports.count
  // Only a write ends a report. Copying a setting to a word is a write of it.
  claim every pub method except [write, copy_range] {
    every at in 0..@size() {
      if (old self).is_reported(at) { @is_reported(at) }
    }
  }

// Makes a memory of `size` words, each of which holds the setting 0. Nothing else here allocates.
pub fn Memory.new(size: Size, words_per_tick: WordsPerTick = 8) -> Memory {
  claim result.size() == size and result.words_per_tick == words_per_tick and result.cursor == 0
  claim every address in 0..size { result.stored(address) == encode(0) }
  claim every address in 0..size { not result.is_reported(address) }
  claim result.stats == Stats {
    corrected_reads: 0,
    unrecoverable_reads: 0,
    scrub_repairs: 0,
    unrecoverable_visits: 0,
    passes: 0,
    losses: 0,
    restorations: 0,
  }

  claim terminates
  claim never panics

  Memory { words: Words.new(size), words_per_tick }
}

// The number of words. Their addresses start at 0.
pub fn Memory.size(self) -> Size { @words.size() }

// Stores a setting with fresh check bits, whatever had happened to the word before. This ends any
// report of it.
pub inline fn Memory.write(edit self, address: Size, setting: u64) {
  require address < @size()

  claim @stored(address) == encode(setting) and @differs_only_at(old self, address)
  claim not @is_reported(address)
  claim @stats.adds_write(old @stats, was_waiting: (old self).is_reported(address))
  claim terminates
  claim never panics
  claim never allocates

  simd512.enable()
  @write_body(address, setting)
}

// Reads a setting. If one bit had flipped, this also repairs the word, so the next read is clean.
// If it's unrecoverable, this leaves its bits as they are, and it stays so until it's written.
pub inline fn Memory.read(edit self, address: Size) -> Reading {
  require address < @size()

  claim result == (old self).reading(address)
  claim @is_visited_at(old self, address)
  claim @differs_only_at(old self, address)
  claim @stats.adds_read(old @stats, result, was_waiting: (old self).is_reported(address))
  claim terminates
  claim never panics except [add_to_count]
  claim never allocates

  reading = @peek(address)
  @repair_or_report(address, reading)
  reading
}

// Returns what `read` would, but repairs, reports and counts nothing.
pub inline fn Memory.peek(self, address: Size) -> Reading {
  require address < @size()

  claim result == @reading(address)
  claim terminates
  claim never panics
  claim never allocates

  simd512.enable()
  @peek_body(address)
}

// Scrubs the next `words_per_tick` words, or those that are left before the end of the memory,
// after which the next tick starts again at 0. It repairs each word that has one flip, and reports
// each that's unrecoverable, whose bits it leaves as they are.
pub inline fn Memory.tick(edit self) -> Scrub {
  claim result.start == old @cursor and result.end == min(result.start + @words_per_tick, @size())
  claim @cursor == if result.end == @size() { 0 } else { result.end }
  claim @is_scrubbed_from(old self, result.start, result.end)

  claim result.repaired == (old self).correctable_in(result.start, result.end)
  claim result.unrecoverable == (old self).unrecoverable_in(result.start, result.end)
  claim result.new == (old self).unreported_unrecoverable_in(result.start, result.end)
  claim @stats.adds_tick(old @stats, result, ends_pass: result.end == @size())

  // Its work is bounded by what it looks at, and not just by what it changes. It checks blocks of
  // eight that start among its own words, and at most one more than it takes to cover them.
  claim scan.damage_in_block.calls.size <= @words_per_tick.ceil_div(8) + 1
  claim before scan.damage_in_block(_, at) { old @cursor <= at < old @cursor + old @words_per_tick }

  // It only looks at or decodes a word by itself if that's damaged, reported, or among the last
  // seven of the memory.
  claim max(Words.inspect.calls.size, Word.decode.calls.size) <= @words_per_tick
  claim max(Words.inspect.calls.size, Word.decode.calls.size)
    <= result.repaired + result.unrecoverable + max(result.end - (@size() - 7), 0)

  claim terminates
  claim never panics except [add_to_count]
  claim never allocates

  @scrub_next_words()
}

// Copies the settings in `start..end` to the words from `to` on, and returns how many it copied.
// The ranges may overlap: it's as if every source word were read, and then every setting written.
//
// An unrecoverable word has no setting to copy, and isn't counted in the result. Its destination is
// reported too, so that the old setting there can't pass for the one that was lost.
pub simd fn Memory.copy_range(edit self, start: Size, end: Size, to: Size) -> Size {
  require start <= end <= @size(), to + (end - start) <= @size()

  claim result == end - start - (old self).unrecoverable_in(start, end)
  claim @is_copied_from(old self, start, end, to)
  claim @stats.adds_copy(old self, start, end, to)
  claim Memory.read.calls.size == end - start and Memory.write.calls.size == result
  claim terminates
  claim never panics except [add_to_count]
  claim never allocates

  @copy_words(start, end, to)
}

// How many words are waiting: a read, a tick or a copy has reported them, and they haven't been
// written since. A damaged word that nothing has reported isn't waiting, whatever a peek says.
pub fn Memory.waiting(self) -> Size {
  claim result == @reported_in(0, @size())
  claim result == @stats.losses - @stats.restorations
  claim terminates
  claim never panics
  claim never allocates

  @words.reports.count
}

// How many of the words in `start..end` are waiting.
pub fn Memory.waiting_in(self, start: Size, end: Size) -> Size {
  require start <= end <= @size()

  claim result == @reported_in(start, end)
  claim terminates
  claim never panics
  claim never allocates

  proof counts_agree(self, start, end)
  @words.reports.count_in(start, end)
}

// The lowest waiting address in `start..end`, if there is one. Asking again from just past each
// answer walks through them all in rising order, even if each is written as it's found.
pub fn Memory.lowest_waiting_in(self, start: Size, end: Size) -> Size? {
  require start <= end <= @size()

  claim if result is some(address) { start <= address < end and @is_reported(address) }
  claim every address in start..(result else end) { not @is_reported(address) }
  claim terminates
  claim never panics
  claim never allocates

  @words.reports.lowest_in(start, end)
}

// Flips one stored bit, as radiation would. Flipping the same bit again puts it back, but no flip
// ends a report.
pub fn Memory.flip(edit self, address: Size, bit: Bit) {
  require address < @size()

  claim @stored(address) == (old self).stored(address).flipped(bit)
  claim @is_reported(address) == (old self).is_reported(address)
  claim @differs_only_at(old self, address) and @stats == old @stats
  claim terminates
  claim never panics
  claim never allocates

  @words.flip(address, bit)
}
