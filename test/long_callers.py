#!/usr/bin/env python3
# Checks that a program with a thousand calls in a row, as a spreadsheet might generate, checks and
# builds in seconds, and gives the right answers.
import subprocess
import sys
import time
from pathlib import Path

folder = Path("tmp/long_callers")
size = 1024

caller = """\
import magnets { Memory }

fn main() {
  var memory = Memory.new(1024)
  LINES
}
"""


def build(name, lines, limit):
    """Checks and builds a program, each within `limit` seconds. Returns the longer time."""
    source = folder / f"{name}.stet"
    source.write_text(caller.replace("LINES", "\n  ".join(lines)))
    times = []
    for command in [["check", source], ["build", source, "-o", folder / name]]:
        start = time.monotonic()
        ran = subprocess.run(["timeout", f"{limit}", "stet", *command], capture_output=True, text=True)
        times.append(time.monotonic() - start)
        report = ran.stdout + ran.stderr
        if ran.returncode == 124:
            sys.exit(f"{source} took over {limit:.0f} s to {command[0]}")

        # If the compiler gives up on a function, the build is quick, but the program is slow.
        if ran.returncode != 0 or "took too long" in report:
            sys.exit(f"{source} didn't {command[0]} as it should:\n{report}")

    print(f"{name}: {times[0]:.1f} s to check, and {times[1]:.1f} s to build")
    return max(times)


def expect(name, lines, output):
    build(name, lines, limit)
    printed = subprocess.check_output([folder / name], text=True, timeout=60).splitlines()
    if printed != output:
        sys.exit(f"{name} printed {printed}, and not {output}")


def show(*expressions):
    return ['Console.print("{' + expression + '}")' for expression in expressions]


folder.mkdir(parents=True, exist_ok=True)

# The limit is 20 s where this takes 5 s, and more on a machine that's slower or busy.
flips = [f"memory.flip({address}, 3)" for address in range(size)]
limit = max(20, 4 * build("flip", flips + show("memory.read(7)"), limit=120))

writes = [f"memory.write({address}, {2000 + address})" for address in range(size)]
two_reads = show("memory.read(7)", "memory.read(1023)")
expect("settings", writes + two_reads, ["clean(2007)", "clean(3023)"])

edited = writes[:7] + ["memory.write(7, 1999)"] + writes[8:]
expect("settings", edited + two_reads, ["clean(1999)", "clean(3023)"])

mixed = [line for at in range(250) for line in [writes[at], flips[at], *show(f"memory.read({at})")]]
corrected = [f"corrected({2000 + address})" for address in range(250)]
expect("mixed", mixed + show("memory.stats.corrected_reads"), corrected + ["250"])
