import sim
import tasks

fn hits_from(seed: u64) -> List<Hit> {
  var radiation = Radiation.new(seed), memory = Memory.new(1000)
  List.filled_by(3, _ => radiation.strike(edit memory))
}

test "a seed gives the same strikes in every release" {
  expect hits_from(7)
    == [Hit { address: 700, bit: 20 }, Hit { address: 839, bit: 70 }, Hit { address: 990, bit: 62 }]
  expect hits_from(8) != hits_from(7)
}

test "a seed repeats an exposure" (seed: u64) {
  var first = Memory.new(50), second = Memory.new(50)
  var one = Radiation.new(seed), other = Radiation.new(seed)
  expect one.expose(edit first, 20.0) == other.expose(edit second, 20.0)
  for address in 0..50 { expect first.peek(address) == second.peek(address) }
}

test "what a memory holds, and how it's scrubbed, doesn't change where it's struck" (seed: u64) {
  var idle = Memory.new(20), busy = Memory.new(20, words_per_tick: 3)
  var one = Radiation.new(seed), other = Radiation.new(seed)
  for address in 0..20 {
    busy.write(address, seed)
    _ = busy.read(19 - address)
    _ = busy.tick()
    expect one.expose(edit idle, 3.0) == other.expose(edit busy, 3.0)
    expect one.strike(edit idle) == other.strike(edit busy)
  }
}

test "a strike flips the bit that it names, and no other" (seed: u64) {
  var radiation = Radiation.new(seed), memory = Memory.new(5)
  hit = radiation.strike(edit memory)
  expect memory.peek(hit.address) == :corrected(0)
  memory.flip(hit.address, hit.bit)
  for address in 0..5 { expect memory.peek(address) == :clean(0) }
}

test "strikes fall evenly on every stored bit" {
  var radiation = Radiation.new(1), memory = Memory.new(3), counts = [0; 3 * 72]
  for _ in 0..400 * counts.size {
    hit = radiation.strike(edit memory)
    counts[hit.address * 72 + hit.bit] += 1
  }

  // The standard deviation is 20.
  expect counts.all(count => 320 <= count <= 480)
}

test "an exposure's count has the mean and the variance of a Poisson distribution" {
  mean = each(0.25, 4.0)
  var radiation = Radiation.new(2), memory = Memory.new(10)
  counts = List.filled_by(40_000, _ => F64(radiation.expose(edit memory, mean)))
  var sum = 0.0, squares = 0.0
  for count in counts {
    sum += count
    squares += (count - mean) * (count - mean)
  }

  expect (sum / 40_000.0 / mean - 1.0).abs() < 0.05
  expect (squares / 40_000.0 / mean - 1.0).abs() < 0.05
}

test "an exposure makes as many flips as it says" {
  var radiation = Radiation.new(3), memory = Memory.new(100_000, words_per_tick: 100_000)
  expect radiation.expose(edit memory, 0.0) == 0
  strikes = radiation.expose(edit memory, 20.0)
  expect strikes > 0 and memory.tick().repaired == strikes
}

test "a gap is never less than its draw" (bits: u64) {
  for shift in 11..64 {
    draw = F64(bits >> shift) / F64(1 << 53)
    expect gap_for(draw) >= draw
  }
}

test "radiation on an empty memory is refused" {
  sim.allow_panics(1)
  is_exposure = each(false, true)
  expect tasks.isolated(() => {
    var radiation = Radiation.new(1), memory = Memory.new(0)
    if is_exposure {
      _ = radiation.expose(edit memory, 0.0)
    } else {
      _ = radiation.strike(edit memory)
    }
  }) fails tasks.StopReport { .. }
}

test "a mean that's negative or not finite is refused" {
  sim.allow_panics(1)
  mean = each(-5e-324, -1.0, F64.infinity(), -F64.infinity(), 0.0 / 0.0)
  expect tasks.isolated(() => {
    var radiation = Radiation.new(1), memory = Memory.new(4)
    _ = radiation.expose(edit memory, mean)
  }) fails tasks.StopReport { .. }
}
