#!/bin/sh
# A program that flips bits in nested loops has to build without the compiler giving up on it. That
# takes about a second, so the limit leaves room for a slow machine.
set -e
if ! report=$(timeout 60 stet build tests/three_flips.stet -o tmp/three_flips 2>&1); then
  echo "The build failed or ran out of time: $report"
  exit 1
fi

if echo "$report" | grep "took too long"; then exit 1; fi

# Three flips are misread when the xor of their positions is another bit's position.
[ "$(tmp/three_flips)" = "20116 unrecoverable, 39524 misread" ]
