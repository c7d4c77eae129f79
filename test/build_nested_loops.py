#!/usr/bin/env python3
# Checks that no call makes the compiler copy out its caller's loops, which can take it minutes.
#
# The calls are inlined, and turn the calling function into vector code. There the compiler unrolls
# any loop of a fixed length whose counter ends up in a shift. So this passes loop counters for
# every argument, and builds each caller twice: with a fixed length, and with one that's only known
# at run time. The two programs should be about the same size.
import sys
from pathlib import Path

from builds import calls, expect_output, run_stet, write_caller

# Each build takes about a second, so this leaves room for a slow machine.
limit = 60

caller = """\
import magnets { Memory }
import ../../radiation { Radiation }

fn main() {
  var memory = Memory.new(72 + Env.args().size), radiation = Radiation.new(1), total = 0
  for a in 0..LENGTH {
    for b in 0..a {
      CALL
    }
  }

  total += radiation.expose(edit memory, 1.0)
  Console.print("{total} {memory.read(0)} {memory.tick()}")
}
"""


def built_size(name, body, length):
    text = caller.replace("CALL", body).replace("LENGTH", length)
    source = write_caller("nested_loops", name, text)
    program = source.with_suffix("")
    run_stet(["build", source, "-o", program], limit)
    return program.stat().st_size


copied = []
for name, call in calls.items():
    fixed = built_size(f"{name}_fixed", call.in_loops, "72")
    varying = built_size(f"{name}_varying", call.in_loops, "memory.size()")
    print(f"{name}: {fixed:,} bytes with a fixed length, and {varying:,} without")
    if fixed > 1.25 * varying:
        copied.append(name)

if copied:
    sys.exit(f"The compiler copied out the loops around: {', '.join(copied)}")

# This program has three such loops. Three flips are misread when the xor of their positions is
# another bit's position.
three_flips = Path("tmp/nested_loops/three_flips")
run_stet(["build", "tests/three_flips.stet", "-o", three_flips], limit)
expect_output(three_flips, ["20116 unrecoverable, 39524 misread"])
