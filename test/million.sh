#!/bin/sh
# Scrubs a million words 50 times over in an optimized build, at several tick sizes. The benchmark
# checks its own answers, and takes about a second, so the limit leaves room for a slow machine.
set -e
stet build bench/main.stet -o tmp/bench
timeout 30 tmp/bench

# The control program has to give the answers that it gave before the package was tuned.
stet build bench/control.stet -o tmp/control
timeout 60 tmp/control > tmp/control.out
diff tests/control.out tmp/control.out

# No word that was reported comes back, however many are left unwritten. This checks itself too.
stet build tests/unattended.stet -o tmp/unattended
timeout 60 tmp/unattended

# So does the benchmark of the questions about waiting words, with up to a million waiting.
stet build bench/waiting.stet -o tmp/waiting
timeout 60 tmp/waiting

# And the benchmark of copies, which moves up to a million words at once.
stet build bench/copy.stet -o tmp/copy
timeout 60 tmp/copy
