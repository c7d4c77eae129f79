#!/usr/bin/env python3
# Checks that a program with a thousand calls in a row, as a spreadsheet might generate, checks and
# builds in seconds, and gives the right answers.
import re
import subprocess
import sys
import time
from pathlib import Path

folder = Path("tmp/long_callers")
size = 1024

# A line for each of the package's calls. AT stands for an address.
calls = {
    "Memory.new": 'Console.print("{Memory.new(AT).size()}")',
    "Memory.size": 'Console.print("{memory.size()}")',
    "Memory.write": "memory.write(AT, 1500)",
    "Memory.read": 'Console.print("{memory.read(AT)}")',
    "Memory.peek": 'Console.print("{memory.peek(AT)}")',
    "Memory.copy_range": "_ = memory.copy_range(AT, AT + 1, to: 0)",
    "Memory.waiting": 'Console.print("{memory.waiting()}")',
    "Memory.waiting_in": 'Console.print("{memory.waiting_in(0, AT)}")',
    "Memory.lowest_waiting_in": 'Console.print("{memory.lowest_waiting_in(0, AT) else -1}")',
    "Memory.flip": "memory.flip(AT, 3)",
    "Radiation.new": "radiation = Radiation.new(AT)",
    "Radiation.strike": "_ = radiation.strike(edit memory)",
    "Radiation.expose": "_ = radiation.expose(edit memory, 0.1)",
}

caller = """\
import magnets { Memory }
import ../../radiation { Radiation }

fn main() {
  var memory = Memory.new(1024), radiation = Radiation.new(1)
  _ = radiation.expose(edit memory, 0.0)
  LINES
}
"""


def build(name, lines, limit):
    """Checks and builds a program, each within `limit` seconds. Returns the longer time."""
    source = folder / f"{name}.stet"
    source.write_text(caller.replace("LINES", "\n  ".join(lines)))
    times = []
    for command in [["check", source], ["build", source, "-o", folder / name]]:
        start = time.monotonic()
        limited = ["timeout", f"{limit}", "stet", *command]
        ran = subprocess.run(limited, capture_output=True, text=True)
        times.append(time.monotonic() - start)
        report = ran.stdout + ran.stderr
        if ran.returncode == 124:
            sys.exit(f"{source} took over {limit:.0f} s to {command[0]}")

        # If the compiler gives up on a function, the build is quick, but the program is slow.
        if ran.returncode != 0 or "took too long" in report:
            sys.exit(f"{source} didn't {command[0]} as it should:\n{report}")

    print(f"{name}: {times[0]:.1f} s to check, and {times[1]:.1f} s to build")
    return max(times)


def expect(name, lines, output):
    build(name, lines, limit)
    printed = subprocess.check_output([folder / name], text=True, timeout=60).splitlines()
    if printed != output:
        sys.exit(f"{name} printed {printed}, and not {output}")


def show(*expressions):
    return ['Console.print("{' + expression + '}")' for expression in expressions]


def in_a_row(call):
    return [calls[call].replace("AT", f"{address}") for address in range(size)]


# A tick is the one call that's tested in a loop, below.
package = Path("magnets.stet").read_text() + Path("radiation.stet").read_text()
public = set(re.findall(r"^pub (?:inline |simd )?fn ([\w.]+)", package, re.MULTILINE))
if untested := public - set(calls) - {"Memory.tick"}:
    sys.exit(f"These calls need a line in {__file__}: {', '.join(sorted(untested))}")

folder.mkdir(parents=True, exist_ok=True)

# The limit is 20 s where this takes 5 s, and more on a machine that's slower or busy.
flips = in_a_row("Memory.flip")
limit = max(20, 4 * build("flips", flips + show("memory.read(7)"), limit=120))

for call in calls:
    build(call.replace(".", "_").lower(), in_a_row(call) + show("memory.read(7)"), limit)

writes = [f"memory.write({address}, {2000 + address})" for address in range(size)]
two_reads = show("memory.read(7)", "memory.read(1023)")
expect("settings", writes + two_reads, ["clean(2007)", "clean(3023)"])

edited = writes[:7] + ["memory.write(7, 1999)"] + writes[8:]
expect("settings", edited + two_reads, ["clean(1999)", "clean(3023)"])

mixed = [line for at in range(250) for line in [writes[at], flips[at], *show(f"memory.read({at})")]]
corrected = [f"corrected({2000 + address})" for address in range(250)]
expect("mixed", mixed + show("memory.stats.corrected_reads"), corrected + ["250"])

# Ticks in a row are slow to build, and README.md says to put them in a loop.
ticks = ["for _ in 0..1024 { _ = memory.tick() }"]
counts = show("memory.stats.scrub_repairs", "memory.stats.passes")
expect("ticks", writes + flips + ticks + counts, ["1024", "8"])
