#!/usr/bin/env python3
# An x86-64 build holds three versions of the tuned code, and picks one as it starts. This checks
# the answers of each, by running copies of one build that believe they're on older processors.
#
# A program asks which vector registers it may use with the instruction xgetbv, so a copy has that
# replaced by a fixed answer. The instructions that the older processor lacks are replaced too, by
# one that stops the program, so a copy can't pass by running a newer version.
import os
import platform
import re
import shutil
import signal
import subprocess
import sys
from pathlib import Path

folder = Path("tmp/processors")

# The first bytes of each kind of instruction.
avx512 = {0x62}
avx = {0xC4, 0xC5}

# Answers for xgetbv. Its bits stand for the x87, SSE and AVX registers.
up_to_avx = 0b111
up_to_sse = 0b011

# Each program panics at a wrong answer, or has to print the right one.
programs = [
    ("tests/every_flip.stet", ""),
    ("bench/control.stet", Path("tests/control.out").read_text()),
]


def skip(reason):
    print(reason)
    if "SKIP_FILE" in os.environ:
        Path(os.environ["SKIP_FILE"]).write_text(reason)
    sys.exit(0)


def instructions(program):
    """Yields each instruction's offset in the file, and its name."""
    listing = subprocess.check_output(["objdump", "-dF", "--no-show-raw-insn", program], text=True)
    for line in listing.splitlines():
        if label := re.fullmatch(r"(\w+) <.*> \(File Offset: (\w+)\):", line):
            shift = int(label[2], 16) - int(label[1], 16)
        elif instruction := re.match(r" *(\w+):\t(\S+)", line):
            yield int(instruction[1], 16) + shift, instruction[2]


def copy_of(program, name, lacks, registers=None):
    code = bytearray(program.read_bytes())
    for offset, instruction in instructions(program):
        if code[offset] in lacks:
            code[offset : offset + 2] = [0x0F, 0x0B]  # ud2
        elif instruction == "xgetbv" and registers is not None:
            code[offset : offset + 3] = [0x6A, registers, 0x58]  # push registers; pop rax

    copy = folder / f"{program.name}-{name}"
    copy.write_bytes(code)
    copy.chmod(0o755)
    return copy


def run(program):
    command = [program.resolve()]
    return subprocess.run(command, cwd=folder, capture_output=True, text=True, timeout=120)


def check(program, expected):
    ran = run(program)
    if ran.returncode != 0 or ran.stdout != expected:
        sys.exit(f"{program} ended with {ran.returncode}, and printed:\n{ran.stdout}{ran.stderr}")
    print(f"{program.name} passed")


def is_stopped(program):
    return run(program).returncode == -signal.SIGILL


can_pretend = sys.platform == "linux" and platform.machine() == "x86_64" and shutil.which("objdump")
folder.mkdir(parents=True, exist_ok=True)
untried = set()
for source, expected in programs:
    program = folder / Path(source).stem
    subprocess.run(["stet", "build", source, "-o", program], check=True)
    check(program, expected)
    if not can_pretend:
        continue

    check(copy_of(program, "avx2", avx512, up_to_avx), expected)
    check(copy_of(program, "neither", avx512 | avx, up_to_sse), expected)

    # If a copy still runs without a version's instructions, this machine didn't pick that version.
    if not is_stopped(copy_of(program, "probe-avx512", avx512)):
        untried.add("AVX-512")
    if not is_stopped(copy_of(program, "probe-avx2", avx512 | avx, up_to_avx)):
        untried.add("AVX2")

if not can_pretend:
    skip("Only this machine's version was checked. The others need x86-64 Linux and objdump.")
if untried:
    skip(f"This machine didn't run the code for {' or '.join(sorted(untried))}. The rest passed.")
