#!/bin/sh
# Scrubs a million words 50 times over in an optimized build, at several tick sizes. The benchmark
# checks its own answers, and takes about a second, so the limit leaves room for a slow machine.
set -e
stet build bench/main.stet -o tmp/bench
timeout 30 tmp/bench

# The control program has to give the answers that it gave before the package was tuned.
stet build bench/control.stet -o tmp/control
timeout 60 tmp/control > tmp/control.out
diff - tmp/control.out <<'END'
8 words a tick: 375130 strikes, 194 rewrites, sum 479421639123697527
Stats { corrected_reads: 59732, unrecoverable_reads: 21, scrub_repairs: 294397, unrecoverable_visits: 173, passes: 300 }
64 words a tick: 374979 strikes, 248 rewrites, sum 14718710990289061812
Stats { corrected_reads: 8550, unrecoverable_reads: 2, scrub_repairs: 362368, unrecoverable_visits: 246, passes: 300 }
END
