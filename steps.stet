// The inner steps of the calls in magnets.stet.

part of magnets

// `write`, `read`, `peek` and `tick` are inline so that their caller becomes vector code, and tests
// the processor once and not on every call. But an inline function's guards are proved again at
// each call, which takes minutes for a thousand. So `write` does no more than call this, which
// isn't inline, and is short enough for the compiler to inline in a loop anyway.
simd fn Memory.write_body(edit self, address: Size, setting: u64) {
  require address < @size()

  // This needs no `add_to_count`. Each restoration has had its loss, so the count can't overflow.
  if @words.write(address, setting) { @stats.restorations += 1 }
}

// Like `write_body`, this is only a function of its own to keep a caller's build quick.
simd fn Memory.peek_body(self, address: Size) -> Reading {
  require address < @size()

  @words.peek(address)
}

// A read is a peek and then this. In one piece, it would be too long for the compiler to inline.
simd fn Memory.repair_or_report(edit self, address: Size, reading: Reading) {
  require address < @size()

  match reading {
    :clean(_) => {}
    :corrected(setting) => {
      @words.store_setting(address, setting)
      @stats.corrected_reads = add_to_count(@stats.corrected_reads, 1)
    }
    :unrecoverable => {
      @report(address)
      @stats.unrecoverable_reads = add_to_count(@stats.unrecoverable_reads, 1)
    }
  }
}

// Reports a word as unrecoverable, which is a loss unless it's waiting already.
inline fn Memory.report(edit self, address: Size) {
  require address < @size()

  if @words.report(address) { @stats.losses = add_to_count(@stats.losses, 1) }
}

// This has to be inline, since the compiler finds it too long to inline by itself, and a call would
// slow every tick.
inline fn Memory.scrub_next_words(edit self) -> Scrub {
  start = @cursor
  end = min(start + @words_per_tick, @size())

  // Most ticks find nothing, so they only run this first, short loop.
  var found = scan.Found {}, new: Size = 0
  suspect = scan.skip_clean_blocks(@words, start, end)
  proof skipped_words_add_nothing(self, start, min(suspect, end), end)
  if suspect < end {
    waiting_before = @words.reports.count
    found = scan.scrub(edit @words, suspect, end)
    proof new_reports_are_counted(old self, @words, start, end, @words.size())
    new = @words.reports.count - waiting_before
    @stats.losses = add_to_count(@stats.losses, new)
    @stats.scrub_repairs = add_to_count(@stats.scrub_repairs, found.repaired)
    @stats.unrecoverable_visits = add_to_count(@stats.unrecoverable_visits, found.unrecoverable)
  }

  if end == @size() {
    @cursor = 0
    @stats.passes = add_to_count(@stats.passes, 1)
  } else {
    @cursor = end
  }

  Scrub { start, end, repaired: found.repaired, unrecoverable: found.unrecoverable, new }
}

inline fn Memory.copy_words(edit self, start: Size, end: Size, to: Size) -> Size {
  require start <= end <= @size(), to + (end - start) <= @size()

  length = end - start
  var copied: Size = 0
  for done in 0..length {
    // The source words that have been copied are `first..first + done`.
    spec first = if to <= start { start } else { end - done }

    invariant copied == done - (old self).unrecoverable_in(first, first + done)
    invariant @is_copied_from(old self, first, first + done, first + to - start)
    invariant @stats.adds_copy(old self, first, first + done, first + to - start)
    invariant Memory.read.calls.size == done and Memory.write.calls.size == copied

    // In this order, no source word is overwritten before it's read.
    offset = if to <= start { done } else { length - 1 - done }
    prove @is_same_at(old self, start + offset)
    spec between = self
    if @copy_word(start + offset, to + offset) { copied += 1 }
    proof copies_add_up(old self, between, @stats, first, first + done, shift: to - start)
  }

  copied
}

// Returns false if there was no setting to copy.
inline fn Memory.copy_word(edit self, from: Size, to: Size) -> Bool {
  require from < @size(), to < @size()

  claim result == ((old self).reading(from) is not :unrecoverable)
  claim @is_copied_from(old self, from, from + 1, to)
  claim @stats.adds_copy(old self, from, from + 1, to)

  match @read(from) {
    :clean(setting) | :corrected(setting) => {
      @write(to, setting)
      true
    }
    :unrecoverable => {
      @report(to)
      false
    }
  }
}

// Each statistic that could overflow grows through this, so that a `never panics` claim, here or in
// a caller, can excuse just that by name. At one for each word that's visited, it takes centuries.
internal fn add_to_count(count: Int, more: Size) -> Int {
  count.checked_add(more) else panic("a count overflowed")
}
