// Lemmas for the claims in magnets.stet.

part of magnets

// What the scanner counts after the clean words is all that there is to count.
proof fn skipped_words_add_nothing(memory: Memory, start: Int, suspect: Int, end: Int) {
  require start <= suspect <= end
  require every at in start..suspect { scan.is_clean(memory.words, at) }

  claim memory.correctable_in(start, end) == scan.correctable_in(memory.words, suspect, end)
  claim memory.lost_in(start, end) == scan.lost_in(memory.words, suspect, end)
  claim if suspect == end { memory.unreported_lost_in(start, end) == 0 }

  // The memory and the scanner count alike, and the scanner's counts can leave out clean words.
  counts_agree(memory, start, end)
  scan.clean_start_adds_nothing(memory.words, start, suspect, end)
}

proof fn counts_agree(memory: Memory, start: Int, end: Int) {
  decreases max(end - start, 0)

  claim memory.correctable_in(start, end) == scan.correctable_in(memory.words, start, end)
  claim memory.lost_in(start, end) == scan.lost_in(memory.words, start, end)
  claim memory.reported_in(start, end) == memory.words.reports.held_in(start, end)
  claim memory.unreported_lost_in(start, end) <= memory.lost_in(start, end)

  // By induction, which is much quicker than the search that finds this unaided.
  if start < end { counts_agree(memory, start, end - 1) }
}

proof fn lost_words_are_counted(memory: Memory, start: Int, end: Int) {
  claim every at in start..end {
    if memory.reading(at) is :unrecoverable { memory.lost_in(start, end) > 0 }
  }
}

// Below any address, the reports grow by just the lost words in `start..end` that had none.
proof fn new_reports_are_counted(
  before: Memory,
  after: Words,
  start: Size,
  end: Size,
  below: Size,
) {
  require start <= end
  require every at in 0..below {
    after.is_reported(at)
      == if start <= at < end {
        before.reading(at) is :unrecoverable
      } else {
        before.is_reported(at)
      }
  }

  decreases below

  claim after.reports.held_in(0, below)
    == before.words.reports.held_in(0, below) + before.unreported_lost_in(start, min(below, end))

  if below > 0 {
    new_reports_are_counted(before, after, start, end, below - 1)
  }
}
