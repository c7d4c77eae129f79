// Times the questions about waiting words in a memory of a million, and checks their answers.
import magnets { Memory }
import random
import ../tests/helpers { spoil }

const size = 1_000_000
const range_count = 10_000
const rounds = 20
const cold_rounds = 300

data Range { start: Size, end: Size }

fn memory_with(waiting: [Size]) -> Memory {
  var memory = Memory.new(size)
  for address in waiting { spoil(edit memory, address) }
  while memory.stats.passes == 0 { _ = memory.tick() }
  memory
}

// Returns the nanoseconds for one question. Its answers for the ranges have to add up to `total`.
fn time_question(ranges: [Range], total: Int, ask: fn(Range) -> Int) -> Text {
  var sum = 0
  start = Clock.monotonic()
  for _ in 0..rounds {
    for range in ranges { sum += ask(range) }
  }

  took = Clock.monotonic() - start
  if sum != rounds * total { panic("a question got a wrong answer") }
  (took.float_seconds() * 1e9 / F64(rounds * ranges.size)).to_fixed(0)
}

// The same, when other work has passed 32 MB through the processor's caches before each question.
// This includes the time to read the clock.
fn time_when_cold(ranges: [Range], expected: Int, ask: fn(Range) -> Int) -> Text {
  var other_data = List.filled(4 << 20, u64(0)), took = 0s
  for range in ranges[..cold_rounds] {
    for edit item in other_data { item +%= 1 }
    start = Clock.monotonic()
    if ask(range) != expected { panic("a question got a wrong answer") }
    took += Clock.monotonic() - start
  }

  if other_data.any(item => item != cold_rounds) { panic("the other work was left out") }
  (took.float_seconds() * 1e9 / F64(cold_rounds)).to_fixed(0)
}

// `waiting` is in rising order.
fn time_case(name: Str, waiting: [Size], ranges: [Range]) {
  memory = memory_with(waiting)
  if memory.waiting() != waiting.size { panic("the whole count is wrong") }

  var counts = 0, lowests = 0
  for range in ranges {
    first = waiting.partition_point(address => address < range.start)
    inside = waiting[first..waiting.partition_point(address => address < range.end)]
    counts += inside.size
    lowests += inside.first() else size
  }

  print_row(
    name,
    time_question(ranges, counts, range => memory.waiting_in(range.start, range.end)),
    time_question(
      ranges,
      lowests,
      range => memory.lowest_waiting_in(range.start, range.end) else size,
    ),
  )
}

fn print_row(name: Str, count: Str, lowest: Str) {
  Console.print("{name.pad_end(48)}{count.pad_start(8)}{lowest.pad_start(8)}")
}

fn main() {
  var rng = random.new(2027)
  scattered = List.filled_by(range_count, _ => {
    (a, b) = (rng.below(size + 1), rng.below(size + 1))
    Range { start: min(a, b), end: max(a, b) }
  })

  print_row("nanoseconds a question, for {size.with_commas()} words", "count", "lowest")
  time_case("random ranges, none waiting", [], scattered)
  for spacing in [100_000, 4000, 50, 1] {
    waiting = List.filled_by(size / spacing, k => Size(k * spacing + rng.below(spacing)))
    time_case("random ranges, {waiting.size.with_commas()} waiting", waiting, scattered)
  }

  // The largest groups have 65,536 words. A count adds up the most when both its ends are last in
  // theirs, and a search goes furthest from just past the first word of one to the last of another.
  last = size / 65_536 * 65_536 - 1
  counts = List.filled(range_count, Range { start: 65_535, end: last })
  searches = List.filled(range_count, Range { start: 1, end: size })
  time_case("the longest count", [0, last], counts)
  time_case("the longest search", [0, last], searches)

  memory = memory_with([0, last])
  print_row(
    "the longest of each, from a cold cache",
    time_when_cold(counts, 0, range => memory.waiting_in(range.start, range.end)),
    time_when_cold(
      searches,
      last,
      range => memory.lowest_waiting_in(range.start, range.end) else size,
    ),
  )
}
