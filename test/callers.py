#!/usr/bin/env python3
# Checks that no call makes the compiler copy out its caller's loops, which can take it minutes.
#
# The calls are inlined, and turn the calling function into vector code. There the compiler unrolls
# any loop of a fixed length whose counter ends up in a shift. So this passes loop counters for
# every argument, and builds each caller twice: with a fixed length, and with one that's only known
# at run time. The two programs should be about the same size.
import subprocess
import sys
from pathlib import Path

folder = Path("tmp/callers")

calls = {
    "new": "memory = Memory.new(a + 1, b + 1)",
    "write": "memory.write(a, u64(b))",
    "read": "total += Int(memory.read(a) == memory.read(b))",
    "peek": "total += Int(memory.peek(a) == memory.peek(b))",
    "tick": "total += memory.tick().repaired * (a + b)",
    "copy_range": "total += memory.tick().new + memory.copy_range(b, a, 1)",
    "waiting_in": "total += memory.tick().new + memory.waiting_in(b, a)",
    "lowest_waiting_in": "memory.write(memory.lowest_waiting_in(b, a) else 0, 1500)",
    "flip": "memory.flip(b, a)\n      memory.flip(a, b)",
    "seed": "radiation = Radiation.new(u64(a + b))",
    "strike": "total += radiation.strike(edit memory).bit * (a + b)",
    "expose": "total += radiation.expose(edit memory, F64(a + b))",
}

caller = """\
import magnets { Memory }
import ../../radiation { Radiation }

fn main() {
  var memory = Memory.new(72 + Env.args().size), radiation = Radiation.new(1), total = 0
  for a in 0..LENGTH {
    for b in 0..a {
      CALL
    }
  }

  total += radiation.expose(edit memory, 1.0)
  Console.print("{total} {memory.read(0)} {memory.tick()}")
}
"""


def built_size(name, call, length):
    source = folder / f"{name}.stet"
    source.write_text(caller.replace("CALL", call).replace("LENGTH", length))
    command = ["stet", "build", source, "-o", folder / name]
    build = subprocess.run(command, capture_output=True, text=True)
    report = build.stdout + build.stderr

    # If the compiler gives up on a function, the program is small, but slow.
    if build.returncode != 0 or "took too long" in report:
        sys.exit(f"{source} didn't build as it should:\n{report}")
    return (folder / name).stat().st_size


folder.mkdir(parents=True, exist_ok=True)
copied = []
for name, call in calls.items():
    fixed = built_size(f"{name}_fixed", call, "72")
    varying = built_size(f"{name}_varying", call, "memory.size()")
    print(f"{name}: {fixed:,} bytes with a fixed length, and {varying:,} without")
    if fixed > 1.25 * varying:
        copied.append(name)

if copied:
    sys.exit(f"The compiler copied out the loops around: {', '.join(copied)}")
