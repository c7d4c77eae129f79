#!/bin/sh
# Scrubs a million words 50 times over in an optimized build, at several tick sizes. The benchmark
# checks its own answers, and takes about a second, so the limit leaves room for a slow machine.
set -e
stet build bench/main.stet -o tmp/bench
timeout 30 tmp/bench
