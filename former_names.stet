// Definitions that the package no longer uses. They stay since a caller's claims may name them.

part of magnets

pub spec fn Memory.lost_in(self, start: Int, end: Int) -> Int { @unrecoverable_in(start, end) }

pub spec fn Memory.unreported_lost_in(self, start: Int, end: Int) -> Int {
  @unreported_unrecoverable_in(start, end)
}

// What `adds_copy` says, for just the source words in `first..last`.
pub spec fn Stats.adds_part_of_copy(
  self,
  before: Memory,
  start: Int,
  end: Int,
  to: Int,
  first: Int,
  last: Int,
) -> Bool {
  @corrected_reads == before.stats.corrected_reads + before.correctable_in(first, last)
    and @unrecoverable_reads
      == before.stats.unrecoverable_reads + before.unrecoverable_in(first, last)
    and @scrub_repairs == before.stats.scrub_repairs
    and @unrecoverable_visits == before.stats.unrecoverable_visits
    and @passes == before.stats.passes
    and @losses
      == before.stats.losses
        + before.unreported_unrecoverable_in(first, last)
        + range_list(first, last).count(from => before.copy_begins_wait(start, end, to, from))
    and @restorations
      == before.stats.restorations
        + range_list(first, last).count(from => before.copy_ends_wait(start, end, to, from))
}
