#!/bin/sh
# Runs five optimized programs that each use a million words, and checks their answers. All but the
# control program check their own. Each takes a few seconds at most, so the limits leave room for a
# slow machine.
set -e
mkdir -p tmp/full_size

# run SECONDS SOURCE
run() {
  program=tmp/full_size/$(basename "$2" .stet)
  stet build "$2" -o "$program" >&2
  timeout "$1" "$program"
}

# Fifty passes of the scrubber take seconds, at several tick sizes.
run 30 bench/main.stet

# The control program gives the answers that it gave before the package was tuned.
run 60 bench/control.stet > tmp/full_size/control.out
diff tests/control.out tmp/full_size/control.out

# No word that was reported comes back, however many are left unwritten.
run 60 tests/unattended.stet

# The questions about waiting words are answered rightly, with up to a million waiting.
run 60 bench/waiting.stet

# A copy moves up to a million words at once.
run 60 bench/copy.stet
