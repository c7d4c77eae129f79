// Lemmas for the claims in magnets.stet.

part of magnets

// What the scanner counts after the clean words is all that there is to count.
proof fn skipped_words_add_nothing(memory: Memory, start: Int, suspect: Int, end: Int) {
  require start <= suspect <= end
  require every at in start..suspect { memory.words.is_clean(at) }

  claim memory.correctable_in(start, end) == memory.words.correctable_in(suspect, end)
  claim memory.unrecoverable_in(start, end) == memory.words.unrecoverable_in(suspect, end)
  claim if suspect == end { memory.unreported_unrecoverable_in(start, end) == 0 }

  // The memory and the scanner count alike, and the scanner's counts can leave out clean words.
  counts_agree(memory, start, end)
  scan.clean_start_adds_nothing(memory.words, start, suspect, end)
}

proof fn counts_agree(memory: Memory, start: Int, end: Int) {
  decreases max(end - start, 0)

  claim memory.correctable_in(start, end) == memory.words.correctable_in(start, end)
  claim memory.unrecoverable_in(start, end) == memory.words.unrecoverable_in(start, end)
  claim memory.reported_in(start, end) == memory.words.reports.held_in(start, end)
  claim memory.unreported_unrecoverable_in(start, end) <= memory.unrecoverable_in(start, end)

  // By induction, which is much quicker than the search that finds this unaided.
  if start < end { counts_agree(memory, start, end - 1) }
}

// Below any address, the reports grow by just the lost words in `start..end` that had none.
proof fn new_reports_are_counted(
  before: Memory,
  after: Words,
  start: Size,
  end: Size,
  below: Size,
) {
  require start <= end
  require every at in 0..below {
    after.is_reported(at)
      == if start <= at < end {
        before.reading(at) is :unrecoverable
      } else {
        before.is_reported(at)
      }
  }

  decreases below

  claim after.reports.held_in(0, below)
    == before.words.reports.held_in(0, below)
      + before.unreported_unrecoverable_in(start, min(below, end))

  if below > 0 {
    new_reports_are_counted(before, after, start, end, below - 1)
  }
}

// A copy of `first..last` and then one of the next word count as one copy of them all. Each word
// moves by `shift`, and the next is above the others if they move down, and otherwise below.
proof fn copies_add_up(
  before: Memory,
  between: Memory,
  after: Stats,
  first: Int,
  last: Int,
  shift: Int,
) {
  spec next = if shift <= 0 { last } else { first - 1 }
  spec start = min(first, next)
  spec end = max(last, next + 1)

  require first <= last, 0 <= min(start, start + shift), max(end, end + shift) <= before.size()
  require between.is_copied_from(before, first, last, first + shift)
  require between.stats.adds_copy(before, first, last, first + shift)
  require after.adds_copy(between, next, next + 1, next + shift)

  claim after.adds_copy(before, start, end, start + shift)

  // The first copy left the next word alone, and left its destination as a read of them all would.
  prove between.is_same_at(before, next)
  prove between.waits_after_reading(next, next + 1, next + shift)
    == before.waits_after_reading(start, end, next + shift)

  // No other word goes to the next one's address, so reading that doesn't alter their counts.
  count_same(
    range_list(first, last),
    from => before.copy_begins_wait(start, end, start + shift, from),
    from => before.copy_begins_wait(first, last, first + shift, from),
  )
  count_same(
    range_list(first, last),
    from => before.copy_ends_wait(start, end, start + shift, from),
    from => before.copy_ends_wait(first, last, first + shift, from),
  )

  if shift <= 0 {
    prove range_list(start, end) == range_list(first, last) + [next]
    prove after.adds_copy(before, start, end, start + shift)
  } else {
    prove range_list(start, end) == [next] + range_list(first, last)
    prove after.adds_copy(before, start, end, start + shift)
  }
}
