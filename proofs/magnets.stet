// Lemmas for the claims in magnets.stet.

part of magnets

// What the scanner counts after the clean words is all that there is to count.
proof fn skipped_words_add_nothing(memory: Memory, start: Int, suspect: Int, end: Int) {
  require start <= suspect <= end
  require every at in start..suspect { memory.words.is_clean(at) }

  claim memory.correctable_in(start, end) == memory.words.correctable_in(suspect, end)
  claim memory.unrecoverable_in(start, end) == memory.words.unrecoverable_in(suspect, end)
  claim if suspect == end { memory.unreported_unrecoverable_in(start, end) == 0 }

  // The memory and the scanner count alike, and the scanner's counts can leave out clean words.
  counts_agree(memory, start, end)
  scan.clean_start_adds_nothing(memory.words, start, suspect, end)
}

proof fn counts_agree(memory: Memory, start: Int, end: Int) {
  decreases max(end - start, 0)

  claim memory.correctable_in(start, end) == memory.words.correctable_in(start, end)
  claim memory.unrecoverable_in(start, end) == memory.words.unrecoverable_in(start, end)
  claim memory.reported_in(start, end) == memory.words.reports.held_in(start, end)
  claim memory.unreported_unrecoverable_in(start, end) <= memory.unrecoverable_in(start, end)

  // By induction, which is much quicker than the search that finds this unaided.
  if start < end { counts_agree(memory, start, end - 1) }
}

// Below any address, the reports grow by just the lost words in `start..end` that had none.
proof fn new_reports_are_counted(
  before: Memory,
  after: Words,
  start: Size,
  end: Size,
  below: Size,
) {
  require start <= end
  require every at in 0..below {
    after.is_reported(at)
      == if start <= at < end {
        before.reading(at) is :unrecoverable
      } else {
        before.is_reported(at)
      }
  }

  decreases below

  claim after.reports.held_in(0, below)
    == before.words.reports.held_in(0, below)
      + before.unreported_unrecoverable_in(start, min(below, end))

  if below > 0 {
    new_reports_are_counted(before, after, start, end, below - 1)
  }
}

// A copy's counts take in one more source word, at either end of the part that's done.
proof fn one_more_word_is_counted(
  before: Memory,
  start: Int,
  end: Int,
  to: Int,
  first: Int,
  last: Int,
  from: Int,
  earlier: Stats,
  later: Stats,
) {
  require first <= last, from == first - 1 or from == last
  require earlier.adds_part_of_copy(before, start, end, to, first, last)
  require later.adds_copied_word(
    earlier,
    before.reading(from),
    before.is_reported(from),
    before.waits_after_reading(start, end, from - start + to),
  )

  claim later.adds_part_of_copy(before, start, end, to, min(first, from), max(last, from + 1))

  if from < first {
    prove range_list(from, last) == [from] + range_list(first, last)
    prove later.adds_part_of_copy(before, start, end, to, from, last)
  } else {
    prove later.adds_part_of_copy(before, start, end, to, first, last + 1)
  }
}

// These are the counts from before, with a read of one word and what that does to its destination.
spec fn Stats.adds_copied_word(
  self,
  before: Stats,
  reading: Reading,
  source_waits: Bool,
  destination_waits: Bool,
) -> Bool {
  is_lost = reading is :unrecoverable
  @corrected_reads == before.corrected_reads + Int(reading is :corrected(_))
    and @unrecoverable_reads == before.unrecoverable_reads + Int(is_lost)
    and @scrub_repairs == before.scrub_repairs
    and @unrecoverable_visits == before.unrecoverable_visits
    and @passes == before.passes
    and @losses
      == before.losses + Int(is_lost and not source_waits) + Int(is_lost and not destination_waits)
    and @restorations == before.restorations + Int(not is_lost and destination_waits)
}
