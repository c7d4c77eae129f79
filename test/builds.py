# What the build_*.py scripts share: a list of the package's calls, and a way to build a caller.
import re
import subprocess
import sys
import time
from collections import namedtuple
from pathlib import Path

# Each call has two ways to be written. `in_a_row` is a line in which AT stands for an address.
# `in_loops` is the body of two nested loops, whose counters are a and b.
Call = namedtuple("Call", "in_a_row in_loops")

calls = {
    "Memory.new": Call(
        'Console.print("{Memory.new(AT).size()}")',
        "memory = Memory.new(a + 1, b + 1)",
    ),
    "Memory.size": Call(
        'Console.print("{memory.size()}")',
        "total += memory.tick().new + memory.size() * (a + b)",
    ),
    "Memory.write": Call(
        "memory.write(AT, 1500)",
        "memory.write(a, u64(b))",
    ),
    "Memory.read": Call(
        'Console.print("{memory.read(AT)}")',
        "total += Int(memory.read(a) == memory.read(b))",
    ),
    "Memory.peek": Call(
        'Console.print("{memory.peek(AT)}")',
        "total += Int(memory.peek(a) == memory.peek(b))",
    ),
    "Memory.tick": Call(
        None,  # Ticks in a row are slow to build, and README.md says to put them in a loop.
        "total += memory.tick().repaired * (a + b)",
    ),
    "Memory.copy_range": Call(
        "_ = memory.copy_range(AT, AT + 1, to: 0)",
        "total += memory.tick().new + memory.copy_range(b, a, 1)",
    ),
    "Memory.waiting": Call(
        'Console.print("{memory.waiting()}")',
        "total += memory.tick().new + memory.waiting() * (a + b)",
    ),
    "Memory.waiting_in": Call(
        'Console.print("{memory.waiting_in(0, AT)}")',
        "total += memory.tick().new + memory.waiting_in(b, a)",
    ),
    "Memory.lowest_waiting_in": Call(
        'Console.print("{memory.lowest_waiting_in(0, AT) else -1}")',
        "memory.write(memory.lowest_waiting_in(b, a) else 0, 1500)",
    ),
    "Memory.flip": Call(
        "memory.flip(AT, 3)",
        "memory.flip(b, a)\n      memory.flip(a, b)",
    ),
    "Radiation.new": Call(
        "radiation = Radiation.new(AT)",
        "radiation = Radiation.new(u64(a + b))",
    ),
    "Radiation.strike": Call(
        "_ = radiation.strike(edit memory)",
        "total += radiation.strike(edit memory).bit * (a + b)",
    ),
    "Radiation.expose": Call(
        "_ = radiation.expose(edit memory, 0.1)",
        "total += radiation.expose(edit memory, F64(a + b))",
    ),
}

# A call that's added later has to be added above too, whichever file of a public module it's in.
public_files = [
    text
    for text in (path.read_text() for path in Path().glob("*.stet"))
    if re.search(r"^(pub module|part of (magnets|radiation))$", text, re.MULTILINE)
]
public = re.findall(r"^pub (?:inline |simd )?fn ([\w.]+)", "".join(public_files), re.MULTILINE)
if unmatched := set(public) ^ set(calls):
    sys.exit(f"The package and the list in {__file__} differ in: {', '.join(sorted(unmatched))}")


def write_caller(folder, name, text):
    """Saves a program in a folder of tmp/, and returns its path."""
    source = Path("tmp", folder, f"{name.replace('.', '_').lower()}.stet")
    source.parent.mkdir(parents=True, exist_ok=True)
    source.write_text(text)
    return source


def run_stet(arguments, limit):
    """Fails unless stet finishes its job within `limit` seconds. Returns the time that it took."""
    command = ["stet", *map(str, arguments)]
    start = time.monotonic()
    ran = subprocess.run(["timeout", f"{limit}", *command], capture_output=True, text=True)
    if ran.returncode == 124:
        sys.exit(f"`{' '.join(command)}` took over {limit:.0f} s")

    # If the compiler gives up on a function, the build is quick and small, but the program is slow.
    report = ran.stdout + ran.stderr
    if ran.returncode != 0 or "took too long" in report:
        sys.exit(f"`{' '.join(command)}` didn't go as it should:\n{report}")
    return time.monotonic() - start


def expect_output(program, lines):
    printed = subprocess.check_output([program], text=True, timeout=60).splitlines()
    if printed != lines:
        sys.exit(f"{program} printed {printed}, and not {lines}")
