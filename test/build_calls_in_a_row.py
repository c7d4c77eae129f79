#!/usr/bin/env python3
# Checks that a program with a thousand calls in a row, as a spreadsheet might generate, checks and
# builds in seconds, and gives the right answers.
from builds import calls, expect_output, run_stet, write_caller

size = 1024

caller = """\
import magnets { Memory }
import ../../radiation { Radiation }

fn main() {
  var memory = Memory.new(1024), radiation = Radiation.new(1)
  _ = radiation.expose(edit memory, 0.0)
  LINES
}
"""


def build(name, lines, limit):
    """Checks and builds a program, each within `limit` seconds. Returns it and the longer time."""
    source = write_caller("calls_in_a_row", name, caller.replace("LINES", "\n  ".join(lines)))
    program = source.with_suffix("")
    to_check = run_stet(["check", source], limit)
    to_build = run_stet(["build", source, "-o", program], limit)
    print(f"{name}: {to_check:.1f} s to check, and {to_build:.1f} s to build")
    return program, max(to_check, to_build)


def expect(name, lines, output):
    program, _ = build(name, lines, limit)
    expect_output(program, output)


def show(*expressions):
    return ['Console.print("{' + expression + '}")' for expression in expressions]


def in_a_row(call):
    return [call.in_a_row.replace("AT", f"{address}") for address in range(size)]


# The limit is 20 s where this takes 5 s, and more on a machine that's slower or busy.
flips = in_a_row(calls["Memory.flip"])
_, time_for_flips = build("flips", flips + show("memory.read(7)"), limit=120)
limit = max(20, 4 * time_for_flips)

for name, call in calls.items():
    if call.in_a_row:
        build(name, in_a_row(call) + show("memory.read(7)"), limit)

writes = [f"memory.write({address}, {2000 + address})" for address in range(size)]
two_reads = show("memory.read(7)", "memory.read(1023)")
expect("settings", writes + two_reads, ["clean(2007)", "clean(3023)"])

edited = writes[:7] + ["memory.write(7, 1999)"] + writes[8:]
expect("settings", edited + two_reads, ["clean(1999)", "clean(3023)"])

mixed = [line for at in range(250) for line in [writes[at], flips[at], *show(f"memory.read({at})")]]
corrected = [f"corrected({2000 + address})" for address in range(250)]
expect("mixed", mixed + show("memory.stats.corrected_reads"), corrected + ["250"])

# A tick is the one call that's tested in a loop instead.
ticks = ["for _ in 0..1024 { _ = memory.tick() }"]
counts = show("memory.stats.scrub_repairs", "memory.stats.passes")
expect("ticks", writes + flips + ticks + counts, ["1024", "8"])
