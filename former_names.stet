// Definitions that the package no longer uses. They stay since a caller's claims may name them.

part of magnets

pub spec fn Memory.lost_in(self, start: Int, end: Int) -> Int { @unrecoverable_in(start, end) }

pub spec fn Memory.unreported_lost_in(self, start: Int, end: Int) -> Int {
  @unreported_unrecoverable_in(start, end)
}
