#!/usr/bin/env python3
# Runs README.md's example, since callers copy it, as it stands and with damage put in.
import re
import subprocess
import sys
from pathlib import Path

folder = Path("tmp/example")

readme = Path("README.md").read_text()
shown_output = re.search(r"```text\n(.*?)```", readme, re.DOTALL)[1].splitlines()
example = re.search(r"```stet\n(.*?)```", readme, re.DOTALL)[1]
example = example.replace("lab/magnets/radiation", "../../radiation").replace("lab/", "")

# The places where lines are put in.
before_copy = "  // Save the first sector's settings"
before_loop = "  for _ in 0..1000 {"
before_exposure = "    _ = radiation.expose("
before_last_read = "  match memory.read(7) {"


def changed(source, old, new):
    if source.count(old) != 1:
        sys.exit(f"README.md's example should have {old!r} once")
    return source.replace(old, new)


def with_lines(source, place, lines):
    indent = place[: -len(place.lstrip())]
    return changed(source, place, "".join(f"{indent}{line}\n" for line in lines) + place)


def build(name, source):
    (folder / f"{name}.stet").write_text(source)
    subprocess.run(["stet", "build", folder / f"{name}.stet", "-o", folder / name], check=True)


def run(name, *args):
    return subprocess.check_output([folder / name, *args], text=True, timeout=60).splitlines()


def expect(name, source, output):
    build(name, source)
    if (printed := run(name)) != output:
        sys.exit(f"{name} printed {printed}, and not {output}")


def spoil(address):
    return [f"helpers.spoil(edit memory, {address})"]


folder.mkdir(parents=True, exist_ok=True)

output = [
    "alarm: 1 more lost, 1 waiting",
    "magnet 7 is set to 1500",
    "the scrubber repaired 113 flips",
    "1 settings were lost, and 1 restored",
]
expect("as_it_stands", example, output)
if shown_output != output:
    sys.exit(f"README.md should say that its example prints {output}")

with_helpers = "import ../../tests/helpers\n" + example

# This has no radiation, and marks where its first two ticks begin.
quiet = changed(with_helpers, "memory, 0.1)", "memory, 0.0)")
marks = ['if memory.stats.passes == 0 and memory.cursor <= 8 { Console.print("tick") }']
quiet = with_lines(quiet, before_exposure, marks)

expect("lost_by_read", with_lines(quiet, before_loop, spoil(500) + ["_ = memory.read(500)"]), [
    "tick",
    "alarm: 1 more lost, 1 waiting",
    "tick",
    "magnet 7 is set to 1500",
    "the scrubber repaired 0 flips",
    "1 settings were lost, and 1 restored",
])

expect("lost_by_copy", with_lines(quiet, before_copy, spoil(7)), [
    "the bank lacks a lost setting",
    "tick",
    "alarm: 2 more lost, 2 waiting",
    "hold the beam out of the first sector",
    "tick",
    "magnet 7 is set to 1500",
    "the scrubber repaired 0 flips",
    "2 settings were lost, and 2 restored",
])

# Whatever finds a loss, and whenever, the alarm tells of it once, by the next tick.
disturbed = "import random\n" + with_helpers + """
// Now and then this gives a word two flips, which a read or a copy may find before a tick does.
fn disturb(edit memory: Memory, edit rng: random.Rng) {
  while rng.chance(0.3) {
    address = if rng.chance(0.3) { 7 } else { rng.below(memory.size()) }
    helpers.spoil(edit memory, address)
    match rng.below(3) {
      0 => _ = memory.read(address)
      1 => _ = memory.copy_range(address, address + 1, to: rng.below(memory.size()))
      else => {}
    }
  }
}
"""
new_rng = 'var rng = random.new(Env.args()[0].to_u64() else panic("the seed isn\'t a number"))'
disturb = "disturb(edit memory, edit rng)"
count = 'Console.print("{memory.stats.losses} settings were lost so far")'
disturbed = with_lines(disturbed, before_copy, [new_rng, disturb])
disturbed = with_lines(disturbed, before_loop, [disturb])
disturbed = with_lines(disturbed, before_exposure, [count, disturb])
disturbed = with_lines(disturbed, before_last_read, [count, disturb])
build("disturbed", disturbed)

for seed in range(100):
    told, counts = 0, []
    for line in run("disturbed", f"{seed}"):
        if alarm := re.match(r"alarm: ([1-9]\d*) more lost", line):
            told += int(alarm[1])
        elif lost := re.match(r"(\d+) settings were lost", line):
            counts.append((told, int(lost[1])))
        elif line.startswith("alarm"):
            sys.exit(f"With seed {seed}, the alarm sounded for no loss: {line}")

    # There's a count before the first tick, one after each, and one at the end.
    if len(counts) != 1002:
        sys.exit(f"With seed {seed}, the example printed {len(counts)} counts")
    for step, (told, lost) in enumerate(counts[1:], start=1):
        if told != lost:
            sys.exit(f"With seed {seed}, alarms had told of {told} of {lost} losses at step {step}")
